// The list of bikes, and the repairs that are kept on it.
import ../bike { Bike }
import ../keys { down, enter, escape, right, up }
import ../samples { cassette, front_rotor, rear_rotor, shifter, stock_file, trail_file }
import ../stock { Stock }
import ./mechanic { Mechanic, downhill, marked_rows, one_bike, small, trail, two_bikes }

test "a bike opens to its components, and Esc goes back" {
  var mechanic = two_bikes(size: small)
  expect mechanic.text().contains("Hire bike 7")
  expect mechanic.press_each([down, enter]).has("fork Dual crown fork, 200 mm")
  _ = mechanic.press_each([escape, escape])
  expect mechanic.title().contains("Which bike?")
}

test "a single bike opens by itself" {
  expect one_bike(size: small).title().contains("Ana's trail bike: what's broken?")
}

test "k goes to the list of bikes, where that bike is selected and has its total" {
  var mechanic = two_bikes()
  expect mechanic.keep(downhill, [front_rotor], ["203 mm 6-bolt rotor"])
    == ["Ana's trail bike", "Hire bike 7, downhill kept 34.00"]
  expect mechanic.highlighted().contains("Hire bike 7")
  expect mechanic.keep(trail, [rear_rotor], ["180 mm 6-bolt rotor"])
    == ["Ana's trail bike kept 40.00", "Hire bike 7, downhill kept 34.00"]
  expect mechanic.highlighted().contains("Ana's trail bike")
}

test "k keeps the way that's shown, and goes to the list even of one bike" {
  var mechanic = one_bike()
  _ = mechanic.press("{down.repeat(front_rotor)}{enter}")
  _ = mechanic.choose("180 mm Center Lock rotor")
  expect mechanic.press("{right}k") == ["Ana's trail bike kept 190.50"]
  slip = """
    Ana's trail bike: front rotor

    Bin  Qty  Item                               Price
    B3     1  180 mm Center Lock rotor           31.50
    W1     1  Front wheel, 15x110, Center Lock  159.00
              Total                             190.50

    """
  expect mechanic.print() == slip
}

test "keeping clears the marks, and a kept repair stays until another replaces it" {
  var mechanic = two_bikes()
  rows =
    mechanic.keep(trail, [front_rotor, rear_rotor], ["180 mm 6-bolt rotor", "160 mm 6-bolt rotor"])
  expect rows == ["Ana's trail bike kept 52.00", "Hire bike 7, downhill"]
  expect marked_rows(mechanic.press(enter)).is_empty()

  _ = mechanic.press("{down.repeat(shifter)}{enter}")
  expect mechanic.choose("Summit 12-speed shifter")[0] == "Total price 41.00"
  for _ in 0..2 { _ = mechanic.press(escape) }
  expect mechanic.press(escape) == rows

  mechanic.open_repair(trail, [shifter], ["Summit 12-speed shifter"])
  if each(false, true) {
    expect mechanic.press("k") == ["Ana's trail bike kept 41.00", "Hire bike 7, downhill"]
  }

  slip = """
    Ana's trail bike: shifter

    Bin  Qty  Item                     Price
    D5     1  Summit 12-speed shifter  41.00
              Total                    41.00

    """
  expect mechanic.print() == slip
}

test "d drops the selected bike's repair, and no other" {
  var mechanic = two_bikes()
  expect mechanic.press("pd") == ["Ana's trail bike", "Hire bike 7, downhill"]
  expect not mechanic.has_quit() and mechanic.app.printout is none
  _ = mechanic.keep(trail, [rear_rotor], ["160 mm 6-bolt rotor"])
  _ = mechanic.keep(downhill, [cassette], ["7-speed 11-25 cassette, HG"])
  rows = mechanic.press("{up}d")
  expect rows == ["Ana's trail bike", "Hire bike 7, downhill kept 32.00"]
  expect mechanic.press("d") == rows
  slip = """
    Hire bike 7, downhill: cassette

    Bin  Qty  Item                        Price
    D2     1  7-speed 11-25 cassette, HG  32.00
              Total                       32.00

    """
  expect mechanic.print() == slip
}

test "a long name leaves room for what's kept" {
  bike = Bike { ..Bike.read(trail_file), name: "long ".repeat(30) }
  var mechanic = Mechanic.new(Stock.read(stock_file), [bike], small)
  expect mechanic.press("{down.repeat(rear_rotor)}{enter}{enter}k")[0].ends_with("… kept 24.00")
}
