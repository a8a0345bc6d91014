// What p prints.
import ../samples { derailleur, front_rotor, rear_rotor, seatpost, shifter }
import ./mechanic { downhill, trail, two_bikes }

test "two bikes that take the same item have one line for it on the last slip" {
  var mechanic = two_bikes()
  _ = mechanic.keep(trail, [front_rotor], ["180 mm 6-bolt rotor"])
  expect mechanic.keep(downhill, [rear_rotor], ["180 mm 6-bolt rotor"])
    == ["Ana's trail bike kept 28.00", "Hire bike 7, downhill kept 28.00"]
  last = """
    All bikes

    Bin  Qty  Item                 Price
    B1     2  180 mm 6-bolt rotor  56.00
              Total                56.00

    """
  expect mechanic.print().ends_with(last)
}

test "the slips are in the order of the bikes, and the last is in the order of the bins" {
  var mechanic = two_bikes()
  _ = mechanic.keep(downhill, [seatpost], ["Rigid post, 27.2"])
  mechanic.open_repair(
    trail,
    [derailleur, shifter],
    ["Ridge 12-speed derailleur", "Ridge 12-speed shifter"],
  )
  slips = """
    Ana's trail bike: derailleur, shifter

    Bin  Qty  Item                        Price
    D3     1  Ridge 12-speed derailleur   74.00
    D5     1  Ridge 12-speed shifter      32.00
              Total                      106.00

    Hire bike 7, downhill: seatpost

    Bin  Qty  Item               Price
    A12    1  30.9 to 27.2 shim   7.50
    S2     1  Rigid post, 27.2   25.00
              Total              32.50

    All bikes

    Bin  Qty  Item                        Price
    A12    1  30.9 to 27.2 shim            7.50
    D3     1  Ridge 12-speed derailleur   74.00
    D5     1  Ridge 12-speed shifter      32.00
    S2     1  Rigid post, 27.2            25.00
              Total                      138.50

    """
  expect mechanic.print() == slips
}
