// The lists of spares, while repairs are kept for other bikes.
import ../bike { Bike }
import ../fixtures { adapter, fork, front_end, rotor, shelf, the_rotor }
import ../keys { up }
import ../samples {
  cassette, derailleur, downhill_file, emptied, front_rotor, rear_rotor, shifter, stock_file,
  trail_file, with_quantity,
}
import ../stock { Stock }
import ./checks { check_sold_out }
import ./mechanic { Mechanic, downhill, reason_for, trail, two_bikes, under }

test "the last of a spare isn't offered while it's kept for another bike, and isn't sold out" {
  var mechanic = two_bikes(with_quantity(stock_file, "180 mm 6-bolt rotor", 1))
  _ = mechanic.keep(trail, [front_rotor], ["180 mm 6-bolt rotor"])
  shown = mechanic.open_spares(downhill, [rear_rotor])
  expect under(shown, "Direct fits").is_empty()
  expect under(shown, "Ruled out")[2..4]
    == ["180 mm 6-bolt rotor", "Not enough in stock: 180 mm 6-bolt rotor."]
  check_sold_out(shown, mechanic.app.stock, "rotor")
}

test "the last of a spare is still offered to the bike that it's kept for, and to all once it's free" {
  var mechanic = two_bikes(with_quantity(stock_file, "180 mm 6-bolt rotor", 1))
  offered: List<Text> = ["180 mm 6-bolt rotor 28.00"]
  _ = mechanic.keep(trail, [front_rotor], ["180 mm 6-bolt rotor"])
  expect under(mechanic.open_spares(trail, [front_rotor]), "Direct fits") == offered
  _ = mechanic.leave()

  is_dropped = each(true, false)
  _ = if is_dropped {
    mechanic.press("d")
  } else {
    mechanic.keep(trail, [shifter], ["Summit 12-speed shifter"])
  }

  expect under(mechanic.open_spares(downhill, [rear_rotor]), "Direct fits") == offered
}

test "if the last adapter is kept, another bike gets a second part, which stays as it was kept" {
  stock = Stock.of(
    [(rotor(180, "6-bolt"), shelf(30, quantity: 2)), (fork("boost", "PM180"), shelf(500))],
    [(adapter("brake", "PM160", "PM180"), shelf(12))],
  )
  var mechanic = Mechanic.new(stock, [front_end(), front_end()])
  for bike in 0..2 { _ = mechanic.keep(bike, [the_rotor], ["180 6-bolt rotor"]) }
  expect mechanic.lines() == ["Front end kept 42.00", "Front end kept 530.00"]
  expect mechanic.press("{up}d") == ["Front end", "Front end kept 530.00"]
  expect mechanic.keep(1, [the_rotor], ["180 6-bolt rotor"])
    == ["Front end", "Front end kept 42.00"]
}

test "a second part that's kept is no other bike's spare, second part or later choice" {
  var mechanic = Mechanic.new(
    Stock.read(stock_file),
    [trail_file, trail_file, downhill_file].map(file => Bike.read(file)),
  )
  expect mechanic.keep(0, [shifter], ["Ridge 12-speed shifter"])[0]
    == "Ana's trail bike kept 106.00"
  ridge = "Ridge 12-speed derailleur"
  expect under(mechanic.open_spares(1, [derailleur, shifter]), "Ruled out")[..2]
    == [ridge, "Not enough in stock: {ridge}."]
  _ = mechanic.leave()
  expect under(mechanic.open_spares(1, [shifter]), "Ruled out")[0] == "Ridge 12-speed shifter"
  _ = mechanic.leave()
  expect under(
    mechanic.open_spares(2, [cassette, derailleur]),
    "Fits that force another change",
  )[..2]
    == ["12-speed 11-50 cassette, HG 229.00", "Then Summit 12-speed derailleur for the derailleur."]
}

test "a spare that's all kept says there isn't enough, and not that it needs another wheel" {
  var mechanic = two_bikes(with_quantity(stock_file, "180 mm Center Lock rotor", 1))
  name = "180 mm Center Lock rotor"
  _ = mechanic.keep(trail, [front_rotor], [name])
  expect mechanic.open_spares(downhill, [rear_rotor]).last_items(4)
    == [name, "Not enough in stock: {name}.", "203 mm Center Lock rotor", "Sold out."]
}

test "a spare that's all kept says so, even if it breaks a limit of the bike" {
  var mechanic = two_bikes(with_quantity(stock_file, "180 mm 6-bolt rotor", 1))
  name = "180 mm 6-bolt rotor"
  _ = mechanic.keep(trail, [front_rotor], [name])
  expect reason_for(mechanic.open_spares(downhill, [front_rotor]), name)
    == "Not enough in stock: {name}."
}

test "a marked kind that's all kept for another bike still opens its list" {
  var mechanic = Mechanic.new(Stock.read(emptied(stock_file, "Ridge 12-speed shifter")), [
    Bike.read(trail_file),
    Bike.read(trail_file),
  ])
  _ = mechanic.keep(0, [shifter], ["Summit 12-speed shifter"])
  expect under(mechanic.open_spares(1, [derailleur, shifter]), "Ruled out")[..2]
    == ["Summit 12-speed derailleur", "Nothing in stock completes the repair with it."]
}
