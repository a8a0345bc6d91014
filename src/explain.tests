import random
import ./fixtures {
  adapter, brake, diameter_up_to, fork, front_end, refitted, restacked, rotor, shelf, the_fork,
  the_rotor, the_wheel, wheel, with_part, with_stack,
}
import ./parts { Adapter, Part }
import ./reading

fn spare(part: Part) -> Part { Part { ..part, shelf: shelf(1) } }

fn drawn(before: Bike, after: Build) -> List<Text> {
  chains(Offer.check(Frozen.of(before), after)).map(chain => {
    links = chain.links.map(link => " [{link.standard}] {link.piece.name}")
    "{chain.point}: {chain.host.name}{links.join("")}"
  })
}

fn first_fault(bike: Bike) -> Text {
  fault(bike, bike.fitted, rules.first_fault(bike, bike.fitted) else panic("it's sound"))
}

test "a chain runs from host to guest, for each connection that's touched" {
  stack = [
    adapter("brake", "PM160", "PM180"),
    adapter("brake", "PM180", "PM203", ["PM160 to PM180"]),
  ]
  after =
    restacked(refitted(front_end().fitted, the_rotor, spare(rotor(203, "6-bolt"))), brake, stack)
  expect drawn(front_end(), after) == [
    "hub: wheel [6-bolt] rotor",
    "brake: fork [PM160] PM160 to PM180 [PM180] PM180 to PM203 [PM203] rotor",
  ]
}

test "a connection has a chain if only its adapters change" {
  plain = front_end()
  washer = adapter("axle", "boost", "boost")
  with_own = with_stack(plain, fixtures.axle, [washer])
  with_new = restacked(plain.fitted, fixtures.axle, [Adapter { ..washer, shelf: shelf(1) }])
  expect drawn(each(plain, with_own), with_new)
    == ["axle: fork [boost] boost to boost [boost] wheel"]
  expect drawn(with_own, plain.fitted) == ["axle: fork [boost] wheel"]
  expect drawn(with_own, with_own.fitted) == []
}

test "the other work is the second part, and the adapters that come off and go on" {
  before = with_stack(front_end(), brake, [adapter("brake", "PM160", "PM180")])
  plus_43 = Adapter { ..adapter("brake", "PM160", "PM203"), shelf: shelf(1) }
  new_rotor = refitted(before.fitted, the_rotor, spare(rotor(203, "centerlock")))
  new_wheel = refitted(new_rotor, the_wheel, spare(wheel("boost", "centerlock")))
  offer = Offer.check(Frozen.of(before), restacked(new_wheel, brake, [plus_43]))
  expect other_work(offer, [the_rotor]) == [
    "Change the wheel to boost centerlock wheel.",
    "Take off PM160 to PM180.",
    "Add PM160 to PM203.",
  ]
}

test "each of several spares is fitted as its component, and none is other work" {
  new_rotor = refitted(front_end().fitted, the_rotor, spare(rotor(180, "centerlock")))
  new_wheel = refitted(new_rotor, the_wheel, spare(wheel("boost", "centerlock")))
  new_fork = refitted(new_wheel, the_fork, spare(fork("boost", "PM180")))
  offer = Offer.check(Frozen.of(front_end()), new_fork)
  expect fitting(offer, [the_wheel, the_rotor])
    == ["Fit boost centerlock wheel as the wheel.", "Fit 180 centerlock rotor as the rotor."]
  expect other_work(offer, [the_wheel, the_rotor]) == ["Change the fork to boost PM180 fork."]
}

test "a connection's fault names both ends" {
  expect first_fault(with_part(front_end(), the_wheel, wheel("QR", "6-bolt")))
    == "At the axle, the fork has boost and the wheel has QR."
  expect first_fault(with_part(front_end(), the_rotor, wheel("QR", "6-bolt")))
    == "The rotor has nothing to mount on at its axle."
  expect first_fault(with_part(front_end(), the_fork, Part {
    ..fork("boost", "PM160"),
    offers: Map(),
  })) == "At the axle, the fork has none and the wheel has boost."

  expect first_fault(with_stack(front_end(), brake, [adapter("brake", "PM160", "PM180")]))
    == "At the brake, the fork has PM160 and the rotor has PM160, and the adapters don't join them."
}

test "a limit's fault gives the measure, the range and who states it" {
  washer = adapter("brake", "PM160", "PM160")
  thick = Adapter { ..washer, adds: Map.of_pairs([("diameter", 43.5)]) }
  weak = Adapter { ..washer, limits: [diameter_up_to(140)] }
  unmeasured = Part { ..rotor(160, "6-bolt"), measures: Map() }
  expect first_fault(with_stack(front_end(), brake, [thick]))
    == "The rotor's diameter is 203.5 with adapters, and the bike allows up to 203."
  expect first_fault(with_stack(front_end(), brake, [weak]))
    == "The rotor's diameter is 160, and PM160 to PM160 allows up to 140."
  expect first_fault(with_part(front_end(), the_rotor, unmeasured))
    == "The rotor's diameter isn't stated, and the bike allows up to 203."
}

test "an unstated measure is put down to the adapter that adds to it, if nothing else is wrong" {
  washer = adapter("brake", "PM160", "PM160")
  wide = Adapter {
    ..washer,
    name: "shim",
    stacks_on: [washer.name],
    adds: Map.of_pairs([("Q", 1)]),
  }

  bike = with_stack(front_end(), brake, [washer, wide])
  expect first_fault(bike) == "The rotor's Q isn't stated, and shim adds to it."
  expect first_fault(with_part(bike, the_rotor, Part { ..rotor(160, "6-bolt"), measures: Map() }))
    == "The rotor's diameter isn't stated, and the bike allows up to 203."
}

test "a part's own limit is put down to that part, and a shortage names the item" {
  var strict = fork("boost", "PM160")
  strict.offers["brake"] = Mount {
    standards: ["PM160"],
    limits: [Limit { measure: "diameter", min: 180 }],
  }

  bike = front_end()
  expect first_fault(with_part(bike, the_fork, strict))
    == "The rotor's diameter is 160, and the fork allows no less than 180."
  expect fault(bike, bike.fitted, :too_few("shim")) == "Not enough in stock: shim."
}

test "the work says so if the rider's adapters have to change places" {
  plus_20 = adapter("brake", "PM160", "PM180")
  plus_23 = adapter("brake", "PM180", "PM203", ["PM160 to PM180"])
  before = with_stack(front_end(), brake, [plus_23, plus_20])
  new_rotor = refitted(before.fitted, the_rotor, spare(rotor(203, "6-bolt")))
  offer = Offer.check(Frozen.of(before), restacked(new_rotor, brake, [plus_20, plus_23]))
  expect other_work(offer, [the_rotor]) == ["Change the order of the adapters at the brake."]
}

test "the work has every step from one stack to another, and no more" (seed: u64) {
  var rng = random.new(seed)
  names: List<Text> = ["a", "b", "c"]
  washers = names.map(name => Adapter { ..adapter("brake", "PM160", "PM160", names), name })
  own = List.filled_by(Size(rng.below(6)), _ => washers[rng.below(3)])
  bought = Adapter { ..washers[rng.below(3)], shelf: shelf(1) }
  var stack = (own + [bought]).filter(_ => rng.chance(0.7))
  if rng.chance(0.5) { rng.shuffle(edit stack) }

  before = with_stack(front_end(), brake, own)
  new_rotor = refitted(before.fitted, the_rotor, spare(rotor(160, "6-bolt")))
  after = restacked(new_rotor, brake, stack)
  work = other_work(Offer.check(Frozen.of(before), after), [the_rotor]) + ["Fit 160 6-bolt rotor."]
  expect work.sorted() == reading.work(before, after, [the_rotor]).sorted()
}
