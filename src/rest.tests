import random
import ./assembly { Refusal }
import ./fixtures {
  adapter, brake, fork, front_end, rotor, shelf, the_fork, the_rotor, the_wheel, wheel, with_part,
}
import ./job { swapped }
import ./worlds { Shape }

fn estimated(bike: Bike, absent: [Size], stock: Stock = Stock.of([], [])) -> Estimate {
  Rest.new(bike, stock, absent).estimate(bike.fitted.parts)
}

test "an absent part has no fault, and needs no adapter" {
  bike = with_part(front_end(), the_rotor, each(rotor(220, "centerlock"), wheel("QR", "6-bolt")))
  expect estimated(bike, [the_rotor]).cost.items == 0
}

test "a part isn't short of a mount because its host is absent" {
  expect estimated(front_end(), each([the_fork], [the_wheel])).cost.items == 0
}

test "a part is short of a mount that the whole bike doesn't have" {
  var heavy = wheel("boost", "6-bolt")
  heavy.fits["stand"] = heavy.fits["axle"]
  expect estimated(with_part(front_end(), the_wheel, heavy), [the_fork]) fails Refusal {
    fault: :unmounted(the_wheel, "stand"),
    ..,
  }
}

test "a point that has two hosts still has to match the one that's there" {
  var twin = fixtures.twin_brakes().connections
  twin[brake].host = the_wheel
  bike = Bike { ..fixtures.twin_brakes(), connections: twin }
  expect estimated(bike, [the_wheel]).cost.items == 0
  expect estimated(with_part(bike, the_rotor, rotor(180, "6-bolt")), [the_wheel]) fails Refusal {
    fault: :mismatch(_),
    ..,
  }
}

test "the rest gets the adapters that it needs, or has its own fault" {
  bike = with_part(front_end(), the_fork, fork("20mm", "PM203"))
  stock = Stock.of([], [(adapter("axle", "20mm", "boost"), shelf(9))])
  expect estimated(bike, [the_rotor], stock).cost.price == 9
  expect estimated(bike, [the_rotor]) fails Refusal { fault: :mismatch(fixtures.axle), .. }
}

test "the rest of a sound bike is sound, and costs no more" (shape: Shape, seed: u64) {
  var rng = random.new(seed)
  (bike, stock) = worlds.workshop(shape, seed)
  whole = Assembler.new(Frozen.of(bike), stock)
  for component, fitted in bike.fitted.parts {
    for spare in stock.parts.filter(part => part.kind == fitted.kind) {
      parts = swapped(bike.fitted.parts, component, spare)
      offer = whole.assemble(parts).offer catch _ { continue }
      absent = List.filled_by(parts.size, at => Size(at)).filter(_ => rng.chance(0.4))
      expect Rest.new(bike, stock, absent).estimate(parts).cost <= offer.cost()
    }
  }
}
