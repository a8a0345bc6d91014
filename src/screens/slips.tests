// What p prints.
import ../bike { Bike }
import ../keys { down, enter }
import ../samples {
  bike_fork, derailleur, downhill_file, edited, front_rotor, rear_rotor, seatpost, shifter,
  stock_file, trail_file,
}
import ../stock { Stock }
import ./mechanic { Mechanic, downhill, one_bike, trail, two_bikes }

test "two bikes that take the same item have one line for it on the last slip" {
  var mechanic = two_bikes()
  _ = mechanic.keep(trail, [front_rotor], ["180 mm 6-bolt rotor"])
  expect mechanic.keep(downhill, [rear_rotor], ["180 mm 6-bolt rotor"])
    == ["Ana's trail bike kept 28.00", "Hire bike 7, downhill kept 28.00"]
  last = """
    All bikes

    Bin  Qty  Item                 Price
    B1     2  180 mm 6-bolt rotor  56.00
              Total                56.00

    """
  expect mechanic.print().ends_with(last)
}

test "the slips are in the order of the bikes, and the last is in the order of the bins" {
  var mechanic = two_bikes()
  _ = mechanic.keep(downhill, [seatpost], ["Rigid post, 27.2"])
  mechanic.open_repair(
    trail,
    [derailleur, shifter],
    ["Ridge 12-speed derailleur", "Ridge 12-speed shifter"],
  )
  slips = """
    Ana's trail bike: derailleur, shifter

    Bin  Qty  Item                        Price
    D3     1  Ridge 12-speed derailleur   74.00
    D5     1  Ridge 12-speed shifter      32.00
              Total                      106.00

    Hire bike 7, downhill: seatpost

    Bin  Qty  Item               Price
    A12    1  30.9 to 27.2 shim   7.50
    S2     1  Rigid post, 27.2   25.00
              Total              32.50

    All bikes

    Bin  Qty  Item                        Price
    A12    1  30.9 to 27.2 shim            7.50
    D3     1  Ridge 12-speed derailleur   74.00
    D5     1  Ridge 12-speed shifter      32.00
    S2     1  Rigid post, 27.2            25.00
              Total                      138.50

    """
  expect mechanic.print() == slips
}

test "on the last slip, the items of one bin are in the order of the bikes" {
  (smaller, larger) = ("160 mm 6-bolt rotor", "180 mm 6-bolt rotor")
  var mechanic = two_bikes()
  _ = mechanic.keep(downhill, [rear_rotor], [larger])
  mechanic.open_repair(trail, [rear_rotor], [smaller])
  expect mechanic.would_print().last_items(6) == [
    "All bikes",
    "",
    "Bin Qty Item Price",
    "B1 1 {smaller} 24.00",
    "B1 1 {larger} 28.00",
    "Total 52.00",
  ]

  mechanic = Mechanic.new(Stock.read(stock_file), [Bike.read(downhill_file), Bike.read(trail_file)])
  _ = mechanic.keep(1, [rear_rotor], [smaller])
  mechanic.open_repair(0, [rear_rotor], [larger])
  expect mechanic.would_print().last_items(6) == [
    "All bikes",
    "",
    "Bin Qty Item Price",
    "B1 1 {larger} 28.00",
    "B1 1 {smaller} 24.00",
    "Total 52.00",
  ]
}

test "a price over a thousand has a comma, from the list of spares to the slip" {
  var mechanic = one_bike(edited(stock_file, "549.00", "1549"))
  expect mechanic.press("{down.repeat(bike_fork)}{enter}").has("Trail fork, 150 mm 1,549.00")
  expect mechanic.choose("Trail fork, 150 mm")[0] == "Total price 1,549.00"
  expect mechanic.press("k") == ["Ana's trail bike kept 1,549.00"]
  expect mechanic.would_print().last_items(2)
    == ["F1 1 Trail fork, 150 mm 1,549.00", "Total 1,549.00"]
}
