// These go through the search, since what matters is the lists that the lookahead leads to.
import ./bike { BikeLimit }
import ./explain
import ./fixtures { fork, front_end, rotor, searched, shelf, the_fork, the_rotor, the_wheel, wheel }
import ./model
import ./parts { Limit, Money, Shelf }
import ./reading
import ./samples { front_rotor, front_wheel, rear_rotor }
import ./search { Findings }
import ./worlds { Shape }

// A group's position, a price and a count of items.
type Score = (Int, Money, Int)

// A spare for each broken component, and how good the model says that the repair with those is.
data Verdict { spares: List<Frozen<Part>>, score: Score, ways: List<(Money, Int)> }

// Asks the model about every choice of spares.
fn every_verdict(bike: Bike, stock: Stock, broken: [Size]) -> List<Verdict> {
  var choices: List<List<Frozen<Part>>> = [[]]
  for component in broken {
    spares = stock.parts.filter(part => part.kind == bike.fitted.parts[component].kind)
    choices = choices.flat_map(earlier => spares.map(spare => earlier + [spare]))
  }

  choices.filter_map(spares => {
    (name, ways) = try model.verdict(bike, stock, broken, spares)
    group = Group.from_name(name) else panic("it's a group")
    Verdict { spares, score: (Int(group), ways[0].0, ways[0].1), ways }
  })
}

// Checks the job's list and every list that it leads to, against the verdicts that have its
// choices. Returns the best score on the list.
fn check_lists(
  bike: Bike,
  stock: Stock,
  job: Job,
  verdicts: [Verdict],
  edit met: Map<Text, Int>,
) -> Score? {
  step = job.broken.size - job.later().size - 1
  findings = searched(bike, stock, job)
  spares = stock.parts.filter(part => part.kind == bike.fitted.parts[job.current].kind)
  expect findings.replacements.size + findings.ruled_out.size == spares.size

  var scores = List<Score>()
  for spare in spares {
    with_it = verdicts.filter(each => each.spares[step] == spare)
    found = findings.replacements.first_where(each => each.part == spare) else {
      expect with_it.is_empty()
      continue
    }

    score = (Int(found.group), found.ways[0].cost().price, found.ways[0].cost().items)
    expect with_it.map(each => each.score).min() == score
    scores.push(score)

    costs = found.ways.map(way => (way.cost().price, way.cost().items))
    for way in found.ways {
      taken = job.broken.map(component => way.build.parts[component])
      expect with_it.any(each => each.spares == taken and each.ways == costs)
      expect model.is_sound(bike, way.build) and not model.takes_off_for_nothing(bike, way.build)
    }

    if not job.is_last() {
      met.increment(found.group.name)
      expect check_lists(bike, stock, job.choosing(spare), with_it, edit met) == score
    }
  }

  check_reasons(bike, stock, job, findings, edit met)
  scores.min()
}

fn check_reasons(bike: Bike, stock: Stock, job: Job, findings: Findings, edit met: Map<Text, Int>) {
  for spare in findings.ruled_out {
    reason = explain.reason(spare, bike, job.current)
    parts = swapped(job.parts, job.current, spare.part)
    has_no_fault = model.has_sound_rest(bike, stock, parts, job.later())
    expect (reason == "Nothing in stock completes the repair with it.") == has_no_fault
    expect (reason == "Sold out.") == (spare.part.shelf?.quantity == 0)
    expect not job.later().any(component => reason.contains(bike.components[component]))
    if spare.part.shelf?.quantity != 0
        and reading.broken_limits(bike, job.current, spare.part) is [first, ..] {
      expect reason == first
    }

    if not job.is_last() {
      met.increment(if has_no_fault { "incomplete" } else { "faulty" })
    }
  }
}

// Takes a bike, a stock and the broken components.
fn compare_with_model(crash: (Bike, Stock, List<Size>), edit met: Map<Text, Int>) {
  (bike, stock, broken) = crash
  _ = check_lists(bike, stock, Job.new(bike, broken), every_verdict(bike, stock, broken), edit met)
}

test "every list after every choice agrees with trying everything" (shape: Shape, seed: u64) {
  set_time_limit(120s)
  var met = Map<Text, Int>()
  compare_with_model(worlds.crash(shape, seed), edit met)
}

test "the same holds in fixed crashes of each shape, which have every kind of answer" {
  set_time_limit(120s)
  var met = Map<Text, Int>()
  shape = each(Shape.all)
  for seed in 0..500 { compare_with_model(worlds.crash(shape, u64(seed)), edit met) }
  expect met.size == 5 and met.all((_, count) => count >= 50)
}

test "the lists agree too if spares differ only in measures and limits" (shape: Shape, seed: u64) {
  set_time_limit(120s)
  var met = Map<Text, Int>()
  compare_with_model(worlds.measured_crash(shape, seed), edit met)
}

test "the same holds in fixed crashes with such spares, which have every kind of answer" {
  set_time_limit(120s)
  var met = Map<Text, Int>()
  shape = each(Shape.all)
  for seed in 0..500 {
    compare_with_model(worlds.measured_crash(shape, u64(seed)), edit met)
  }

  expect met.size == 5 and met.all((_, count) => count >= 30)
}

test "a later spare can call for a change that an earlier one's adapter then isn't needed with" {
  stock = Stock.of(
    [
      (wheel("20mm", "6-bolt"), shelf(100)),
      (rotor(180, "6-bolt"), shelf(30)),
      (fork("boost", "PM180"), shelf(300)),
      (fork("20mm", "PM180"), shelf(310)),
    ],
    [(fixtures.adapter("axle", "boost", "20mm"), shelf(900))],
  )
  job = Job.new(front_end(), [the_wheel, the_rotor])
  found = searched(front_end(), stock, job).replacements[0]
  expect found.group is :forces_change and found.ways[0].cost().price == 440
  expect found.ways[0].build.parts[the_fork].name == "20mm PM180 fork"
}

test "a dearer version stands in once the cheapest has run out" {
  trail = Bike.read(samples.trail_file)
  like_front = trail.fitted.parts[front_rotor].value
  spares: List<(Part, Shelf)> = [
    (Part { ..like_front, name: "dear" }, shelf(50)),
    (Part { ..like_front, name: "gone" }, shelf(1, quantity: 0)),
    (Part { ..like_front, name: "cheap" }, shelf(10)),
    (Part { ..like_front, name: "middling" }, shelf(20)),
  ]
  stock = Stock.of(spares, [(fixtures.adapter("brake mount", "PM 160", "PM 180"), shelf(5))])
  findings = searched(trail, stock, Job.new(trail, [front_rotor, rear_rotor]))
  pairs = findings.replacements.map(
    found => "{found.part.name}, then {found.ways[0].build.parts[rear_rotor].name}"
  )
  expect pairs.sorted() == ["cheap, then middling", "dear, then cheap", "middling, then cheap"]
}

test "the last of the cheapest version is left for a later component that can use no other" {
  trail = Bike.read(samples.trail_file)
  light_only = BikeLimit { component: rear_rotor, limit: Limit { measure: "weight", max: 0 } }
  bike = Bike { ..trail, limits: trail.limits + [light_only] }
  var light = Part { ..bike.fitted.parts[front_rotor].value, name: "light" }
  light.measures["weight"] = 0
  var heavy = Part { ..light, name: "heavy" }
  heavy.measures["weight"] = 1
  stock = Stock.of(
    [(bike.fitted.parts[front_wheel].value, shelf(100)), (light, shelf(10)), (heavy, shelf(20))],
    [(fixtures.adapter("brake mount", "PM 160", "PM 180"), shelf(5))],
  )
  job = Job.new(bike, [front_wheel, front_rotor, rear_rotor])
  parts = searched(bike, stock, job).replacements[0].ways[0].build.parts
  expect parts[front_rotor].name == "heavy" and parts[rear_rotor].name == "light"
}

test "of two repairs at the same price, the one with fewer items is shown" {
  stock = Stock.of(
    [
      (fork("boost", "PM160"), shelf(300)),
      (wheel("QR", "6-bolt"), shelf(100)),
      (wheel("20mm", "6-bolt"), shelf(105)),
      (rotor(160, "6-bolt"), shelf(25)),
    ],
    [
      (fixtures.adapter("axle", "boost", "20mm"), shelf(9)),
      (fixtures.adapter("axle", "20mm", "QR", stacks_on: ["boost to 20mm"]), shelf(5)),
    ],
  )
  job = Job.new(front_end(), [the_fork, the_wheel, the_rotor])
  found = searched(front_end(), stock, job).replacements[0]
  expect found.ways[0].cost() == Cost { price: 439, items: 4 }
}
