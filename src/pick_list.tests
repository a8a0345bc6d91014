import ./fixtures {
  adapter, brake, front_end, hub, refitted, restacked, rotor, the_rotor, with_stack,
}
import ./parts { Adapter, Part, Shelf }

test "the list has what's taken from stock, counted and in the order of the bins" {
  spare = Part { ..rotor(180, "6-bolt"), shelf: Shelf { bin: "A10", price: 30, quantity: 1 } }
  washer = Adapter {
    ..adapter("hub", "6-bolt", "6-bolt", stacks_on: ["6-bolt to 6-bolt"]),
    shelf: Shelf { bin: "A2", price: 0.35, quantity: 9 },
  }

  bike = with_stack(front_end(), brake, [adapter("brake", "PM160", "PM180")])
  build = restacked(refitted(bike.fitted, the_rotor, spare), hub, [washer, washer])
  offer = Offer.check(Frozen.of(bike), build)

  expect lines(offer).map(line => "{line.pick.shelf.bin} {line.count} {line.price()}")
    == ["A2 2 0.70", "A10 1 30.00"]
  expect offer.cost().price == 30.70
  expected = """
    Front end: rotor

    Bin  Qty  Item              Price
    A2     2  6-bolt to 6-bolt   0.70
    A10    1  180 6-bolt rotor  30.00
              Total             30.70

    """
  expect repair_slip(offer, [the_rotor]) == expected
  expect repair_slip(offer, [fixtures.the_wheel, the_rotor]).lines()[0] == "Front end: wheel, rotor"
}

test "bins are ordered as a person would count them" {
  bins = [
    "9", "10", "A", "a1", "A02", "A2-3", "A2-11", "A10", "A99999999999999999999", "B1", "Étagère 1",
  ]
  expect bins.reversed().sorted_by(bin => walking_order(bin)) == bins
}
