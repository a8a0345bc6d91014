import random
import ./bike { BikeLimit }
import ./fixtures {
  adapter, brake, diameter_up_to, front_end, hub, rotor, shelf, the_fork, the_rotor, with_part,
  with_stack,
}
import ./parts { Adapter, Shelf }

// Returns the names of the adapters on each connection, once the bike has this rotor.
fn adapters_for(bike: Bike, spare: Part, adapters: [(Adapter, Shelf)]) -> List<List<Text>> {
  assembler = Assembler.new(Frozen.of(bike), Stock.of([], adapters))
  offer = assembler.assemble(with_part(bike, the_rotor, spare).fitted.parts).offer
  offer.build.stacks.map(stack => stack.map(each => "{each.name}"))
}

fn adding(amount: Int, plain: Adapter) -> Adapter {
  Adapter { ..plain, adds: Map.of_pairs([("diameter", parts.Addition.units(amount * 1000))]) }
}

test "each connection gets the adapter that it needs" {
  lockring = (adapter("hub", "6-bolt", "centerlock"), shelf(15))
  plus_20 = (adapter("brake", "PM160", "PM180"), shelf(12))
  expect adapters_for(front_end(), rotor(160, "6-bolt"), [lockring, plus_20]) == [[], [], []]
  expect adapters_for(front_end(), rotor(180, "centerlock"), [lockring, plus_20])
    == [[], ["6-bolt to centerlock"], ["PM160 to PM180"]]
}

test "a refusal says what's wrong, and which components might cure it" {
  expect adapters_for(front_end(), rotor(180, "6-bolt"), []) fails Refusal {
    fault: :mismatch(brake),
    suspects: Set.of([the_fork, the_rotor]),
    ..,
  }
}

test "the rider's own adapter is kept, taken off or stacked on, as needed" {
  bike = with_stack(front_end(), brake, [adapter("brake", "PM160", "PM180")])
  plus_23 = (adapter("brake", "PM180", "PM203", stacks_on: ["PM160 to PM180"]), shelf(12))
  expect adapters_for(bike, rotor(180, "6-bolt"), [plus_23])[brake] == ["PM160 to PM180"]
  expect adapters_for(bike, rotor(160, "6-bolt"), [plus_23])[brake] == []
  expect adapters_for(bike, rotor(203, "6-bolt"), [plus_23])[brake]
    == ["PM160 to PM180", "PM180 to PM203"]
}

test "a rider's adapter that's meant for another point comes off, and hides no other" {
  bike = with_stack(front_end(), brake, [
    Adapter { ..adapter("hub", "PM160", "PM180"), name: "misused" },
  ])
  plus_20 = (adapter("brake", "PM160", "PM180"), shelf(12))
  expect adapters_for(bike, rotor(180, "6-bolt"), [plus_20])[brake] == ["PM160 to PM180"]
  expect adapters_for(bike, rotor(180, "6-bolt"), []) fails Refusal { .. }
}

test "a spacer stays on, unless it breaks a limit" {
  bike = with_stack(front_end(), hub, [adding(30, adapter("hub", "6-bolt", "6-bolt"))])
  plus_20 = (adapter("brake", "PM160", "PM180"), shelf(12))
  expect adapters_for(bike, rotor(160, "6-bolt"), [plus_20])[hub] == ["6-bolt to 6-bolt"]
  expect adapters_for(bike, rotor(180, "6-bolt"), [plus_20])[hub] == []
}

test "a spacer stays on if an adapter of the same price leaves room for it" {
  bike = with_stack(front_end(), hub, [adding(1, adapter("hub", "6-bolt", "6-bolt"))])
  plus_20 = adapter("brake", "PM160", "PM180")
  adapters = [(adding(23, plus_20), shelf(9)), (Adapter { ..plus_20, name: "slim" }, shelf(9))]
  expect adapters_for(bike, rotor(180, "6-bolt"), adapters) == [[], ["6-bolt to 6-bolt"], ["slim"]]
}

test "only as many spacers come off as have to" {
  spacer = adding(10, adapter("hub", "6-bolt", "6-bolt", stacks_on: ["6-bolt to 6-bolt"]))
  bike = with_stack(front_end(), hub, [spacer, spacer, spacer, spacer])
  plus_20 = (adapter("brake", "PM160", "PM180"), shelf(12))
  expect adapters_for(bike, rotor(180, "6-bolt"), [plus_20])[hub].size == 2
}

test "a washer stays under the rider's adapter when another goes on top" {
  washer = Adapter { ..adapter("brake", "PM160", "PM160"), name: "washer" }
  bike = with_stack(front_end(), brake, [washer, adapter("brake", "PM160", "PM180", ["washer"])])
  plus_23 = (adapter("brake", "PM180", "PM203", stacks_on: ["PM160 to PM180"]), shelf(12))
  expect adapters_for(bike, rotor(203, "6-bolt"), [plus_23])[brake]
    == ["washer", "PM160 to PM180", "PM180 to PM203"]
}

test "washers that only stack as a pair both stay" {
  washer = adapter("brake", "PM180", "PM180")
  bike = with_stack(front_end(), brake, [
    adapter("brake", "PM160", "PM180"),
    Adapter { ..washer, name: "cup", stacks_on: ["PM160 to PM180"] },
    Adapter { ..washer, name: "cone", stacks_on: ["cup"] },
  ])
  plus_23 = (adapter("brake", "PM180", "PM203", ["PM160 to PM180", "cone"]), shelf(12))
  expect adapters_for(bike, rotor(203, "6-bolt"), [plus_23])[brake]
    == ["PM160 to PM180", "cup", "cone", "PM180 to PM203"]
}

test "the spacers that stay keep their order, even in a tall stack" {
  names: List<Text> = List.filled_by(20, n => "{n}")
  spacer = adapter("hub", "6-bolt", "6-bolt", stacks_on: names)
  spacers = names.map(name => adding(if name == "7" { 24 } else { 1 }, Adapter { ..spacer, name }))
  bike = with_stack(front_end(), hub, spacers)
  plus_20 = (adapter("brake", "PM160", "PM180"), shelf(12))
  expect adapters_for(bike, rotor(180, "6-bolt"), [plus_20])[hub] == names[..7] + names[8..]
}

test "each spacer stays if there's room for it after those nearer the host" (seed: u64) {
  var rng = random.new(seed)
  names: List<Text> = List.filled_by(Size(rng.between(2, 8)), n => "{n}")
  spacer = adapter("hub", "6-bolt", "6-bolt", stacks_on: names)
  sizes = names.map(_ => rng.below(16))
  spacers = List.filled_by(names.size, n => adding(sizes[n], Adapter { ..spacer, name: names[n] }))

  var room = 203 - 180, staying = List<Text>()
  for at, size in sizes {
    if size > room { continue }
    room -= size
    staying.push(names[at])
  }

  bike = with_stack(front_end(), hub, spacers)
  plus_20 = (adapter("brake", "PM160", "PM180"), shelf(12))
  expect adapters_for(bike, rotor(180, "6-bolt"), [plus_20])[hub] == staying
}

test "of two of the rider's adapters that would do, the one that's nearer the host stays" {
  washer = adapter("brake", "PM160", "PM160")
  near = Adapter { ..adapter("brake", "PM160", "PM180"), name: "near" }
  bike = with_stack(front_end(), brake, [washer, washer, near, Adapter { ..near, name: "far" }])
  expect adapters_for(bike, rotor(180, "6-bolt"), [])[brake] == ["near"]
}

test "for each step that's needed, the rider's nearest adapter that makes it stays" (seed: u64) {
  var rng = random.new(seed)
  steps = [("PM160", "PM180"), ("PM180", "PM203")]
  var drawn = steps.map(step => step) + List.filled_by(Size(rng.below(9)), _ => steps[rng.below(2)])
  rng.shuffle(edit drawn)
  names: List<Text> = List.filled_by(drawn.size, n => "{n}")
  own = List.filled_by(drawn.size, n => Adapter {
    ..adapter("brake", drawn[n].0, drawn[n].1, stacks_on: names),
    name: names[n],
  })

  expect adapters_for(with_stack(front_end(), brake, own), rotor(203, "6-bolt"), [])[brake]
    == steps.map(step => names[drawn.find(step) else panic("each step is there")])
}

test "a dearer adapter stands in for one that's sold out, too weak or too long" {
  plain = adapter("brake", "PM160", "PM180")
  cheap = each(
    (plain, shelf(5, quantity: 0)),
    (Adapter { ..plain, limits: [diameter_up_to(170)] }, shelf(5)),
    (adding(24, plain), shelf(5)),
  )
  dear = (Adapter { ..plain, name: "dear" }, shelf(50))
  expect adapters_for(front_end(), rotor(180, "6-bolt"), [cheap, dear])[brake] == ["dear"]
  expect adapters_for(front_end(), rotor(180, "6-bolt"), [cheap]) fails Refusal { .. }
}

test "when two adapters add too much between them, the cheaper one to swap is swapped" {
  lockring = adapter("hub", "6-bolt", "centerlock")
  plus_20 = adapter("brake", "PM160", "PM180")
  adapters = [
    (adding(15, lockring), shelf(1)),
    (adding(15, plus_20), shelf(1)),
    (Adapter { ..lockring, name: "slim lockring" }, shelf(9)),
    (Adapter { ..plus_20, name: "slim +20" }, shelf(8)),
  ]
  expect adapters_for(front_end(), rotor(180, "centerlock"), adapters)
    == [[], ["6-bolt to centerlock"], ["slim +20"]]
}

test "two connections can't share the last adapter" {
  twin = fixtures.twin_brakes()
  plus_20 = adapter("brake", "PM160", "PM180")
  dear = (Adapter { ..plus_20, name: "dear" }, shelf(50))
  large = rotor(180, "6-bolt")
  expect adapters_for(twin, large, [(plus_20, shelf(5))]) fails Refusal {
    fault: :too_few("PM160 to PM180"),
    ..,
  }

  expect adapters_for(twin, large, [(plus_20, shelf(5)), dear])[brake..].sorted()
    == [["PM160 to PM180"], ["dear"]]
  expect adapters_for(twin, large, [(plus_20, shelf(5, quantity: 2)), dear])[brake..]
    == [["PM160 to PM180"], ["PM160 to PM180"]]
}

test "when it takes three connections to cause a fault, any one of them may give way" {
  // Only the brake that's on the wheel can use the dear adapter.
  odd_one = each(0..3)
  var wheel = fixtures.wheel("boost", "6-bolt")
  wheel.offers["brake"] = parts.Mount { standards: ["PM160", "IS"] }
  triple = with_part(fixtures.with_brakes(3), fixtures.the_wheel, wheel)
  var connections = copy triple.connections
  connections[brake + odd_one].host = fixtures.the_wheel

  plus_20 = adapter("brake", "PM160", "PM180")
  only_two = each((plus_20, shelf(5, quantity: 2)), (adding(10, plus_20), shelf(5, quantity: 9)))
  dear = (adapter("brake", "IS", "PM180"), shelf(50))
  found = adapters_for(Bike { ..triple, connections }, rotor(180, "6-bolt"), [only_two, dear])
  for at, names in found[brake..] {
    expect names == [if at == odd_one { "IS to PM180" } else { "PM160 to PM180" }]
  }
}

test "an adapter has to keep within the limits on two measures at once" {
  single = front_end()
  bike = Bike {
    ..single,
    limits: single.limits
      + [BikeLimit { component: the_rotor, limit: parts.Limit { measure: "offset", max: 0 } }],
  }

  var large = rotor(180, "6-bolt")
  large.measures["offset"] = 0
  plain = adapter("brake", "PM160", "PM180")
  too_tall = Adapter { ..adding(24, plain), name: "too tall" }
  too_wide = Adapter { ..plain, name: "too wide", adds: Map.of_pairs([("offset", 1)]) }
  adapters = [(too_tall, shelf(1)), (too_wide, shelf(2)), (plain, shelf(3))]
  arrived = each(bike, with_stack(bike, brake, [too_tall]), with_stack(bike, brake, [too_wide]))
  expect adapters_for(arrived, large, adapters)[brake] == ["PM160 to PM180"]
}

test "adapters that are sold out aren't tried in every combination" {
  plus_20 = adapter("brake", "PM160", "PM180")
  sold_out = List.filled_by(10, n => (Adapter { ..plus_20, name: "{n}" }, shelf(5, quantity: 0)))
  expect adapters_for(fixtures.with_brakes(7), rotor(180, "6-bolt"), sold_out) fails Refusal {
    fault: :too_few("0"),
    ..,
  }
}

test "nor are scarce ones with a misspelled measure" {
  plus_20 = Adapter { ..adapter("brake", "PM160", "PM180"), adds: Map.of_pairs([("Diameter", 1)]) }
  scarce = List.filled_by(10, n => (Adapter { ..plus_20, name: "{n}" }, shelf(5)))
  expect adapters_for(fixtures.with_brakes(9), rotor(180, "6-bolt"), scarce) fails Refusal {
    fault: :too_few("0"),
    ..,
  }
}

type Flaw = sold_out | too_weak | too_long | misspelled | misspelled_and_scarce

// A flaw that rules an adapter out by itself does so whatever is on the other connections, so
// there's nothing to try in combination. If that's tried anyway, this runs out of time.
test "adapters that are no use change nothing, however many connections they fit" (seed: u64) {
  var rng = random.new(seed)
  count = rng.between(1, 9)
  bike = fixtures.with_brakes(Size(count))
  plus_20 = adapter("brake", "PM160", "PM180")
  flaws = List.filled_by(Size(rng.between(1, 3)), _ => Flaw.all[rng.below(Flaw.all.size)])
  useless = List.filled_by(12, n => {
    named = Adapter { ..plus_20, name: "useless {n}" }
    mistyped = Adapter { ..named, adds: Map.of_pairs([("Diameter", 1)]) }
    plenty = shelf(parts.Price.units(n), quantity: 99)
    match flaws[rng.below(flaws.size)] {
      :sold_out => (named, Shelf { ..plenty, quantity: 0 })
      :too_weak => (Adapter { ..named, limits: [diameter_up_to(170)] }, plenty)
      :too_long => (adding(40 - n, named), plenty)
      :misspelled => (mistyped, plenty)
      :misspelled_and_scarce => (mistyped, Shelf { ..plenty, quantity: 1 })
    }
  })

  large = rotor(180, "6-bolt")
  good = (adding(rng.below(3), plus_20), shelf(50, quantity: 99))
  expect adapters_for(bike, large, useless) fails Refusal { .. }
  expect adapters_for(bike, large, useless + [good])[brake..]
    == List.filled(Size(count), ["PM160 to PM180"])
}
