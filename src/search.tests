import ./fixtures {
  adapter, brake, diameter_up_to, fork, front_end, rotor, searched, shelf, the_fork, the_rotor,
  the_wheel, wheel, with_part, with_stack,
}
import ./model
import ./parts { Adapter, Mount, Shelf }
import ./rules
import ./samples
import ./worlds { Shape }

// Returns a line for each way to replace the component, with its group and what it takes from
// stock.
fn ways(
  bike: Bike,
  broken: Size,
  spares: [(Part, Shelf)],
  adapters: [(Adapter, Shelf)] = [],
) -> List<Text> {
  described(searched(bike, Stock.of(spares, adapters), Job.new(bike, [broken])))
}

fn described(findings: Findings) -> List<Text> {
  findings.replacements.flat_map(found => found.ways.map(way => {
    names = rules.picks(way.build).map(pick => pick.name)
    "{found.group.name} {way.cost().price}: {names.join(", ")}"
  }))
}

test "spares are grouped by what they need, and the cheapest comes first" {
  spares = [
    (rotor(160, "centerlock"), shelf(20)),
    (rotor(180, "6-bolt"), shelf(30)),
    (rotor(160, "6-bolt"), shelf(25)),
    (wheel("boost", "centerlock"), shelf(200)),
  ]
  expect ways(front_end(), the_rotor, spares, [(adapter("brake", "PM160", "PM180"), shelf(12))])
    == [
      "direct 25.00: 160 6-bolt rotor",
      "with_adapters 42.00: 180 6-bolt rotor, PM160 to PM180",
      "forces_change 220.00: boost centerlock wheel, 160 centerlock rotor",
    ]
}

test "a second part isn't offered if an adapter will do, even a dear one" {
  spares = [(rotor(180, "6-bolt"), shelf(30)), (fork("boost", "PM180"), shelf(1))]
  expect ways(front_end(), the_rotor, spares, [(adapter("brake", "PM160", "PM180"), shelf(99))])
    == ["with_adapters 129.00: 180 6-bolt rotor, PM160 to PM180"]
}

test "each second part that works is a way, with any adapters that it needs" {
  spares = [
    (rotor(180, "6-bolt"), shelf(30)),
    (fork("boost", "PM180"), shelf(500)),
    (fork("20mm", "PM180"), shelf(300)),
    (fork("QR", "PM180"), shelf(100)),
  ]
  expect ways(front_end(), the_rotor, spares, [(adapter("axle", "20mm", "boost"), shelf(9))]) == [
    "forces_change 339.00: 20mm PM180 fork, 180 6-bolt rotor, 20mm to boost",
    "forces_change 530.00: boost PM180 fork, 180 6-bolt rotor",
  ]
}

test "a third part is never changed" {
  spares = [
    (rotor(180, "centerlock"), shelf(30)),
    (fork("boost", "PM180"), shelf(500)),
    (wheel("boost", "centerlock"), shelf(200)),
  ]
  expect ways(front_end(), the_rotor, spares) == []
}

test "changing a part lifts its own limit, but never the bike's" {
  var light_fork = fork("boost", "PM160")
  light_fork.offers["brake"] = Mount { standards: ["PM160"], limits: [diameter_up_to(160)] }
  spares = [
    (rotor(203, "6-bolt"), shelf(30)),
    (rotor(220, "6-bolt"), shelf(30)),
    (fork("boost", "PM160"), shelf(500)),
  ]
  adapters = [
    (adapter("brake", "PM160", "PM203"), shelf(10)),
    (adapter("brake", "PM160", "PM220"), shelf(10)),
  ]
  expect ways(with_part(front_end(), the_fork, light_fork), the_rotor, spares, adapters)
    == ["forces_change 540.00: boost PM160 fork, 203 6-bolt rotor, PM160 to PM203"]
}

test "reusing the rider's adapter is a direct fit" {
  bike = with_stack(front_end(), brake, [adapter("brake", "PM160", "PM180")])
  expect ways(bike, the_rotor, [(rotor(180, "6-bolt"), shelf(30))])
    == ["direct 30.00: 180 6-bolt rotor"]
}

test "a fault that the bike came with has to be put right too" {
  oversized = with_part(front_end(), the_rotor, rotor(220, "6-bolt"))
  spare_wheel = (wheel("boost", "6-bolt"), shelf(200))
  expect ways(oversized, the_wheel, [spare_wheel]) == []
  expect ways(oversized, the_wheel, [spare_wheel, (rotor(160, "6-bolt"), shelf(25))])
    == ["forces_change 225.00: boost 6-bolt wheel, 160 6-bolt rotor"]
}

test "a part that stays is changed if it doesn't state what a new adapter adds to" {
  var measured = wheel("boost", "6-bolt")
  measured.measures["width"] = 110
  spares = [(fork("20mm", "PM160"), shelf(300)), (measured, shelf(200))]
  kit = Adapter { ..adapter("axle", "20mm", "boost"), adds: Map.of_pairs([("width", 0)]) }
  expect ways(front_end(), the_fork, spares, [(kit, shelf(9))])
    == ["forces_change 509.00: 20mm PM160 fork, boost 6-bolt wheel, 20mm to boost"]
}

test "a spare that's sold out is ruled out, as a replacement and as a second part" {
  spares = [
    (rotor(160, "6-bolt"), shelf(25, quantity: 0)),
    (rotor(160, "centerlock"), shelf(20)),
    (wheel("boost", "centerlock"), shelf(200, quantity: 0)),
  ]
  findings = searched(front_end(), Stock.of(spares, []), Job.new(front_end(), [the_rotor]))
  expect findings.replacements.is_empty()
  expect findings.ruled_out.map(each => each.reason)
    is [:sold_out, :faulty(Refusal { fault: :mismatch(fixtures.hub), .. })]
}

// Returns the last list for a broken wheel and rotor, once the first of the spares is chosen.
fn after_first(spares: [(Part, Shelf)], adapters: [(Adapter, Shelf)] = []) -> List<Text> {
  stock = Stock.of(spares, adapters)
  job = Job.new(front_end(), [the_wheel, the_rotor]).choosing(stock.parts[0])
  described(searched(front_end(), stock, job))
}

test "the last spare is judged and priced with the earlier choice in place" {
  spares = [
    (wheel("boost", "centerlock"), shelf(200)),
    (rotor(160, "6-bolt"), shelf(25)),
    (rotor(160, "centerlock"), shelf(20)),
    (rotor(180, "centerlock"), shelf(30)),
    (fork("boost", "PM180"), shelf(500)),
  ]
  expect after_first(spares, [(adapter("hub", "centerlock", "6-bolt"), shelf(15))]) == [
    "direct 220.00: boost centerlock wheel, 160 centerlock rotor",
    "with_adapters 240.00: boost centerlock wheel, 160 6-bolt rotor, centerlock to 6-bolt",
    "forces_change 730.00: boost PM180 fork, boost centerlock wheel, 180 centerlock rotor",
  ]
}

test "an earlier choice is never the part that's forced to change" {
  spares = [
    (wheel("boost", "centerlock"), shelf(200)),
    (wheel("boost", "6-bolt"), shelf(100)),
    (rotor(160, "6-bolt"), shelf(25)),
  ]
  expect after_first(spares) == []
}

// Compares the search with the model for each component, and counts the kinds of answer.
fn compare_with_model(shape: Shape, seed: u64, edit met: Map<Text, Int>) {
  (bike, stock) = worlds.workshop(shape, seed)
  expect (rules.first_fault(bike, bike.fitted) is none) == model.is_sound(bike, bike.fitted)

  for broken, fitted in bike.fitted.parts {
    findings = searched(bike, stock, Job.new(bike, [broken]))
    spares = stock.parts.filter(part => part.kind == fitted.kind)
    expect findings.replacements.size + findings.ruled_out.size == spares.size

    for spare in spares {
      expected = model.verdict(bike, stock, [broken], [spare])
      found = findings.replacements.first_where(each => each.part.name == spare.name) else {
        expect expected is none
        met.increment("ruled out")
        continue
      }

      costs = found.ways.map(way => (way.cost().price, way.cost().items))
      expect expected == ("{found.group.name}", costs)
      met.increment(found.group.name)
      for way in found.ways {
        expect model.is_sound(bike, way.build) and way.build.parts[broken].name == spare.name
        expect not model.disturbs_for_nothing(bike, way.build)
        expect not model.takes_off_for_nothing(bike, way.build)
        if way.build.stacks.any(stack => stack.size > 1) { met.increment("stacked") }
      }
    }
  }
}

test "the search agrees with trying everything" (shape: Shape, seed: u64) {
  var met = Map<Text, Int>()
  compare_with_model(shape, seed, edit met)
}

test "the same holds in a thousand fixed workshops of each shape, which have every kind of answer" {
  set_time_limit(120s)
  var met = Map<Text, Int>()
  shape = each(Shape.all)
  for seed in 0..1000 { compare_with_model(shape, u64(seed), edit met) }
  expect met.size == 5 and met.all((_, count) => count >= 100)
}

// This doesn't ask how a slip is dealt with, only that the rider comes to no harm by it.
test "whatever is misspelled in adds, each offer is sound by what was meant" (seed: u64) {
  (bike, stock) = worlds.workshop(each(:branching, :tight), seed)
  (typed_bike, typed_stock) = worlds.with_slips(bike, stock, seed, parts_too: false)
  for broken in 0..bike.components.size {
    for found in searched(typed_bike, typed_stock, Job.new(typed_bike, [broken])).replacements {
      for way in found.ways {
        var meant = copy way.build
        for at, stack in way.build.stacks {
          typed = typed_bike.fitted.stacks[at] + typed_stock.adapters
          correct = bike.fitted.stacks[at] + stock.adapters
          meant.stacks[at] = stack.map(each => correct[typed.find(each) else panic("it's unknown")])
        }

        expect model.is_sound(bike, meant)
      }
    }
  }
}

test "the sample bikes are sound, and so is all that they're offered" {
  bike = Bike.read(each(samples.trail_file, samples.downhill_file))
  stock = Stock.read(samples.stock_file)
  expect model.is_sound(bike, bike.fitted)
  for broken in 0..bike.components.size {
    for found in searched(bike, stock, Job.new(bike, [broken])).replacements {
      expect found.ways.all(way => model.is_sound(bike, way.build))
    }
  }
}
