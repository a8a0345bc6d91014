// The list of spares for one broken component, and the reasons for ruling them out.
import ../bike { Bike }
import ../fixtures { twin_brakes }
import ../keys { down, end, enter, escape, up }
import ../samples {
  bike_frame, downhill_file, edited, emptied, front_rotor, rear_rotor, shifter, stock_file,
  trail_file,
}
import ../stock { Stock }
import ./mechanic { Mechanic, one_bike, reason_for, small, spares_for, trail_spares, two_bikes }

test "spares are listed under their groups" {
  expect trail_spares(front_rotor).lines()[..14] == [
    "Replacing 180 mm 6-bolt rotor",
    "Direct fits (1)",
    "180 mm 6-bolt rotor 28.00",
    "Fits with adapters (1)",
    "203 mm 6-bolt rotor 48.00",
    "Add +23 mm brake adapter.",
    "Fits that force another change (1)",
    "180 mm Center Lock rotor 174.50",
    "Change the front wheel to Front wheel, 15x100, Center Lock. Add",
    "Front Boost spacer kit.",
    "Ruled out (3)",
    "160 mm 6-bolt rotor",
    "The front rotor's diameter is 160, and the bike allows 180 to 203.",
    "220 mm 6-bolt rotor",
  ]
}

test "the selection steps over headings, and stays on a spare at either end" {
  (keys, selected): (List<Text>, Str) = each(
    ([], "160 mm 6-bolt rotor"),
    ([up], "160 mm 6-bolt rotor"),
    ([down], "180 mm 6-bolt rotor"),
    ([down, up], "160 mm 6-bolt rotor"),
    ([end, down], "203 mm Center Lock"),
  )
  var mechanic = trail_spares(rear_rotor)
  _ = mechanic.press_each(keys)
  expect mechanic.highlighted().contains(selected)
  expect mechanic.press_each([end, up.repeat(20)]).has("Direct fits (1)")
}

test "a spare that's ruled out can't be opened" {
  expect not trail_spares(front_rotor).press_each([end, enter]).join(" ").contains("Total price")
}

test "it says so if the stock has nothing of the kind" {
  expect trail_spares(bike_frame).press_each([down, enter]).has("The stock has no frame.")
}

test "the spares are those for the bike that was opened, even after another's" {
  open_rotor = "{enter}{down.repeat(front_rotor)}{enter}"
  before: List<Text> = each([], [open_rotor, escape, escape])
  expect two_bikes(size: small).press_each(before + [down, open_rotor])[..6] == [
    "Replacing 203 mm 6-bolt rotor",
    "Direct fits (1)",
    "203 mm 6-bolt rotor 34.00",
    "Fits with adapters (1)",
    "220 mm 6-bolt rotor 59.00",
    "Add +17 mm brake adapter.",
  ]
}

test "a reason for ruling a spare out is in the words of the bike that was opened" {
  bikes = [twin_brakes(), Bike.read(downhill_file)]
  var mechanic = Mechanic.new(Stock.read(stock_file), bikes, small)
  _ = mechanic.open_spares(1, [front_rotor])
  expect mechanic.press(end)
    .join(" ")
    .contains("The front rotor's diameter is 180, and the bike allows no less than 203.")
}

test "a spare that's sold out says so, and not that it needs another wheel" {
  expect spares_for(front_rotor).last_items(2) == ["203 mm Center Lock rotor", "Sold out."]
}

test "spares that are sold out keep their places, and an adapter's shortage is still named" {
  fewer_rotors = emptied(emptied(stock_file, "180 mm 6-bolt rotor"), "220 mm 6-bolt rotor")
  stock = emptied(fewer_rotors, "+23 mm brake adapter")
  expect spares_for(front_rotor, stock).last_items(11) == [
    "Ruled out (5)",
    "160 mm 6-bolt rotor",
    "The front rotor's diameter is 160, and the bike allows 180 to 203.",
    "180 mm 6-bolt rotor",
    "Sold out.",
    "203 mm 6-bolt rotor",
    "Not enough in stock: +23 mm brake adapter.",
    "220 mm 6-bolt rotor",
    "Sold out.",
    "203 mm Center Lock rotor",
    "Sold out.",
  ]
}

test "Sold out comes before a limit of the bike, and the limit before a mismatch" {
  shown = spares_for(front_rotor, emptied(stock_file, "160 mm 6-bolt rotor"), downhill_file)
  expect reason_for(shown, "160 mm 6-bolt rotor") == "Sold out."
  expect reason_for(shown, each("180 mm 6-bolt rotor", "180 mm Center Lock rotor"))
    == "The front rotor's diameter is 180, and the bike allows no less than 203."
}

test "if the bike has two other faults, only a spare that cures one of them is offered" {
  wrong_cable = edited(
    trail_file,
    `"fits": {"cable": {"standards": ["Summit 12"]}}`,
    `"fits": {"cable": {"standards": ["Ridge 12"]}}`,
  )
  bike = edited(wrong_cable, `"insertion": 225`, `"insertion": 300`)
  expect one_bike(bike: bike).lines()[0]
    == "Any repair also has to put this right. "
      + "At the cable, the derailleur has Summit 12 and the shifter has Ridge 12."
  expect spares_for(front_rotor, bike: bike)[..4] == [
    "Direct fits (0)",
    "Fits with adapters (0)",
    "Fits that force another change (0)",
    "Ruled out (6)",
  ]
  expect spares_for(shifter, bike: bike)[..6] == [
    "Direct fits (0)",
    "Fits with adapters (0)",
    "Fits that force another change (1)",
    "Summit 12-speed shifter 187.50",
    "Change the seatpost to Dropper post, 30.9, 125 mm. Add 31.6 to 30.9 shim.",
    "Ruled out (1)",
  ]
}
