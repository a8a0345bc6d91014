import ./bike { BikeLimit }
import ./fixtures {
  adapter, axle, brake, diameter_up_to, fork, front_end, hub, refitted, restacked, rotor, shelf,
  the_fork, the_rotor, the_wheel, wheel, with_part, with_stack,
}

fn fault(bike: Bike) -> Fault? { first_fault(bike, bike.fitted) }

fn with_rotor(diameter: Int, stack: [Adapter]) -> Bike {
  with_stack(with_part(front_end(), the_rotor, rotor(diameter, "6-bolt")), brake, stack)
}

test "a bike whose parts all match is sound" { expect fault(front_end()) is none }

test "the ends of a connection have to share a standard" {
  expect fault(with_part(front_end(), the_wheel, wheel("QR", "6-bolt"))) == :mismatch(axle)

  var either = wheel("QR", "6-bolt")
  either.fits["axle"] = Mount { standards: ["QR", "boost"] }
  expect fault(with_part(front_end(), the_wheel, either)) is none
}

test "a part has to have each point that the bike connects" {
  no_rotor_mount = Part { ..wheel("boost", "6-bolt"), offers: Map() }
  expect fault(with_part(front_end(), the_wheel, no_rotor_mount)) == :mismatch(hub)
}

test "a part may offer more than is used, but can't need more than the bike has" {
  var fancy = fork("boost", "PM160")
  fancy.offers["mudguard"] = Mount { standards: ["bolt-on"] }
  expect fault(with_part(front_end(), the_fork, fancy)) is none

  fancy.fits["lockout"] = Mount { standards: ["remote"] }
  expect fault(with_part(front_end(), the_fork, fancy)) == :unmounted(the_fork, "lockout")
}

test "an adapter has to match at both ends, the right way up, and at its own point" {
  expect fault(with_rotor(180, [adapter("brake", "PM160", "PM180")])) is none
  wrong = each(
    adapter("brake", "PM140", "PM180"),
    adapter("brake", "PM160", "PM203"),
    adapter("brake", "PM180", "PM160"),
    adapter("hub", "PM160", "PM180"),
  )
  expect fault(with_rotor(180, [wrong])) == :mismatch(brake)
}

test "adapters stack only if they match and the upper one names the lower" {
  lower = adapter("brake", "PM160", "PM180", stacks_on: ["PM180 to PM203"])
  expect fault(with_rotor(203, [lower, adapter("brake", "PM180", "PM203")])) == :mismatch(brake)
  expect fault(with_rotor(203, [lower, adapter("brake", "PM180", "PM203", [lower.name])])) is none
  expect fault(with_rotor(203, [lower, adapter("brake", "PM183", "PM203", [lower.name])]))
    == :mismatch(brake)
}

test "an adapter that reaches a larger rotor doesn't lift the bike's limit" {
  expect fault(with_rotor(203, [adapter("brake", "PM160", "PM203")])) is none
  expect fault(with_rotor(204, [adapter("brake", "PM160", "PM204")]))
    == :beyond_limit(Breach { component: the_rotor, limit: diameter_up_to(203), stated_by: :bike })
}

test "what adapters add counts against a maximum, and doesn't make up a minimum" {
  spacer = Adapter { ..adapter("hub", "6-bolt", "6-bolt"), adds: Map.of_pairs([("diameter", 20)]) }
  reach = Adapter {
    ..adapter("brake", "PM160", "PM180"),
    adds: Map.of_pairs([("diameter", 3.001)]),
  }

  expect fault(with_rotor(180, [reach])) is none
  expect fault(with_stack(with_rotor(180, [reach]), hub, [spacer])) is some(:beyond_limit(_))

  at_least = BikeLimit { component: the_rotor, limit: Limit { measure: "diameter", min: 180 } }
  expect fault(Bike { ..with_rotor(180, [reach]), limits: [at_least] }) is none
  expect fault(Bike { ..with_stack(front_end(), hub, [spacer]), limits: [at_least] })
    is some(:beyond_limit(_))
}

test "a part that doesn't state a limited measure isn't trusted" {
  unmeasured = Part { ..rotor(160, "6-bolt"), measures: Map() }
  expect fault(with_part(front_end(), the_rotor, unmeasured)) is some(:beyond_limit(_))
}

test "each adapter in a stack needs its guest to state all that it adds to" {
  washer = adapter("brake", "PM160", "PM160", stacks_on: ["PM160 to PM160"])
  wide = Adapter { ..washer, adds: Map.of_pairs([("diameter", 1), ("offset", 0)]) }
  level = each(0..3)
  var stack = List.filled(3, washer)
  stack[level] = wide
  bike = with_rotor(160, stack)
  expect fault(bike) == :unstated(brake, level, "offset")

  var measured_fork = fork("boost", "PM160"), measured_rotor = rotor(160, "6-bolt")
  measured_fork.measures["offset"] = 0
  measured_rotor.measures["offset"] = 0
  expect fault(with_part(bike, the_fork, measured_fork)) == :unstated(brake, level, "offset")
  expect fault(with_part(bike, the_rotor, measured_rotor)) is none
}

test "a host limits its guest, a guest its host, and an adapter the part that it carries" {
  limit = diameter_up_to(140)
  var light_fork = fork("boost", "PM160"), fussy_rotor = rotor(160, "6-bolt")
  light_fork.offers["brake"] = Mount { standards: ["PM160"], limits: [limit] }
  expect fault(with_part(front_end(), the_fork, light_fork))
    == :beyond_limit(Breach { component: the_rotor, limit, stated_by: :part(the_fork) })

  fussy_rotor.fits["hub"] = Mount { standards: ["6-bolt"], limits: [limit] }
  expect fault(with_part(front_end(), the_rotor, fussy_rotor))
    == :beyond_limit(Breach { component: the_wheel, limit, stated_by: :part(the_rotor) })

  expect fault(with_rotor(180, [Adapter { ..adapter("brake", "PM160", "PM180"), limits: [limit] }]))
    == :beyond_limit(Breach { component: the_rotor, limit, stated_by: :adapter(brake, 0) })
}

test "a build can't take more than a bin holds" {
  bike = front_end()
  sold_out = Part { ..rotor(160, "6-bolt"), shelf: shelf(30, quantity: 0) }
  expect first_fault(bike, refitted(bike.fitted, the_rotor, sold_out)) == :too_few(sold_out.name)

  washer = adapter("brake", "PM160", "PM160", stacks_on: ["PM160 to PM160"])
  last_one = Adapter { ..washer, shelf: shelf(1) }
  one_of_two = Adapter { ..washer, shelf: shelf(1, quantity: 2) }
  expect first_fault(bike, restacked(bike.fitted, brake, [last_one, last_one]))
    == :too_few(washer.name)
  expect first_fault(bike, restacked(bike.fitted, brake, [one_of_two, one_of_two])) is none

  // The rider brought the first.
  expect first_fault(bike, restacked(bike.fitted, brake, [washer, last_one])) is none
}
