// A bike's components, the warning above them, and marking those that are broken.
import ../bike { Bike }
import ../keys { down, end, enter, escape, up }
import ../samples {
  bike_fork, bike_frame, edited, front_rotor, front_wheel, rear_rotor, seatpost, shifter,
  stock_file, trail_file, with_own_race,
}
import ../stock { Stock }
import ./mechanic { Mechanic, marked_rows, one_bike, small, spares_for, trail_spares, two_bikes }

test "a bike that arrives beyond its limits is flagged" {
  overforked = edited(trail_file, "551", "581")
  warning = "The fork's axle to crown is 581"
  expect one_bike(bike: overforked, size: small).lines()[0].contains(warning)
  expect not two_bikes(size: small).press(enter).join(" ").contains("put this right")

  both = [Bike.read(trail_file), Bike.read(overforked)]
  var mechanic = Mechanic.new(Stock.read(stock_file), both, small)
  expect not mechanic.press(enter).join(" ").contains("put this right")
  expect mechanic.press_each([escape, down, enter])[0].contains(warning)
}

test "a bike is flagged if it arrives beyond a limit by what the stock says of its adapter" {
  var mechanic = one_bike(bike: edited(with_own_race(`{}`), "551", "571"))
  expect mechanic.lines()[0]
    == "Any repair also has to put this right. "
      + "The fork's axle to crown is 574 with adapters, and the bike allows 541 to 571."
}

test "going back keeps the place" {
  var mechanic = trail_spares(rear_rotor)
  mechanic.type_keys(escape)
  expect mechanic.highlighted().contains("rear rotor")
}

test "Space marks and unmarks the selected component, and the key help says so" {
  var mechanic = one_bike()
  expect one_bike(size: small).key_help().contains("mark or unmark")
  expect marked_rows(mechanic.mark([shifter, bike_fork]))
    == ["fork Trail fork, 140 mm broken", "shifter Summit 12-speed shifter broken"]
  expect marked_rows(mechanic.mark([bike_fork])) == ["shifter Summit 12-speed shifter broken"]
}

test "one mark opens that component as if it were selected, whichever row is" {
  component = each(bike_frame, bike_fork, front_rotor)
  var marking = two_bikes(size: small), selecting = trail_spares(component)
  marking.type_keys("{enter}{down.repeat(component)} {end}{enter}")
  expect marking.text() == selecting.text()

  marking.type_keys(enter)
  selecting.type_keys(enter)
  expect marking.text() == selecting.text()
}

test "a fifth mark is refused, and the message goes when the selection or the marks change" {
  var mechanic = one_bike()
  four = mechanic.mark([bike_fork, front_wheel, front_rotor, seatpost])
  expect mechanic.mark([shifter]) == ["Four at most."] + four
  expect mechanic.press(down) == four
  expect marked_rows(mechanic.press(" ")).size == 3
  expect marked_rows(mechanic.press("{up} ")).has("shifter Summit 12-speed shifter broken")
}

test "a kind that's unlisted opens no list, and leaving the bike clears its marks" {
  var mechanic = two_bikes()
  unmarked = mechanic.press(enter)
  marked = mechanic.mark([bike_frame, bike_fork])
  expect marked_rows(marked).size == 2
  expect mechanic.press(enter) == ["The stock has no frame."] + marked

  _ = mechanic.mark([bike_frame])
  expect mechanic.press(enter)[1..] == spares_for(bike_fork)
  _ = mechanic.press(escape)
  expect mechanic.press(" {enter}")[0] == "The stock has no frame."
  _ = mechanic.press(escape)
  expect mechanic.press(enter) == unmarked
}

test "a bike with no components opens, and only Esc does anything there" {
  var mechanic = one_bike(bike: `{"name": "Bare", "components": {}, "connections": []}`)
  opened = mechanic.text()
  expect mechanic.title().contains("Bare: what's broken?")
  for key in [" ", enter, down] {
    mechanic.type_keys(key)
    expect mechanic.text() == opened
  }

  expect mechanic.press(escape) == ["Bare"] and mechanic.title().contains("Which bike?")
}
