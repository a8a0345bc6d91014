// The lists of spares for several marked components, one after another.
import ../bike { Bike }
import ../keys { down, enter, escape, home }
import ../parts { Measure, Part, Price, Shelf }
import ../samples {
  bike_fork, bike_frame, cassette, derailleur, downhill_file, edited, emptied, front_rotor,
  front_wheel, rear_rotor, seatpost, shifter, stock_file, trail_file, with_quantity,
}
import ../stock { Stock }
import ../worlds
import ./mechanic { Mechanic, marked_rows, one_bike, reason_for, under }

// Has this many versions of each sample part. Version n costs n more, and weighs n.
fn weighed_stock(versions: Size) -> Stock {
  sample = Stock.read(stock_file)
  var spares = List<(Part, Shelf)>()
  for n in 0..versions {
    for part in sample.parts {
      var version = Part { ..part.value, name: "{part.name} v{n}" }
      version.measures["weight"] = Measure.units(n * 1000)
      listed = worlds.shelved(part.shelf)
      spares.push((version, Shelf { ..listed, price: listed.price + Price.units(n * 100) }))
    }
  }

  Stock.of(spares, sample.adapters.map(each => (each.value, worlds.shelved(each.shelf))))
}

test "a derailleur and a shifter are chosen in turn, and Esc undoes a choice" {
  var mechanic = one_bike()
  _ = mechanic.mark([shifter, derailleur])
  derailleurs = mechanic.press("{home}{down}{enter}")
  expect derailleurs == [
    "Part 1 of 2",
    "Replacing Summit 12-speed derailleur, 2022",
    "Direct fits (2)",
    "Ridge 12-speed derailleur 106.00",
    "Then Ridge 12-speed shifter for the shifter.",
    "Summit 12-speed derailleur 150.00",
    "Then Summit 12-speed shifter for the shifter.",
    "Fits with adapters (0)",
    "Fits that force another change (0)",
    "Ruled out (1)",
    "Gravity 7-speed derailleur",
    "At the gears, the cassette has 12-speed and the derailleur has 7-speed.",
  ]
  expect mechanic.choose("Ridge 12-speed derailleur") == [
    "Part 2 of 2",
    "Chosen: Ridge 12-speed derailleur for the derailleur.",
    "Replacing Summit 12-speed shifter",
    "Direct fits (1)",
    "Ridge 12-speed shifter 106.00",
    "Fits with adapters (0)",
    "Fits that force another change (0)",
    "Ruled out (1)",
    "Summit 12-speed shifter",
    "At the cable, the derailleur has Ridge 12 and the shifter has Summit 12.",
  ]
  expect mechanic.press(escape) == derailleurs and mechanic.highlighted().contains("Ridge")

  shifters = mechanic.choose("Summit 12-speed derailleur")
  expect under(shifters, "Direct fits") == ["Summit 12-speed shifter 150.00"]
  expect under(shifters, "Ruled out")[0] == "Ridge 12-speed shifter"
  expect mechanic.press(enter)[0] == "Total price 150.00" and mechanic.press(escape) == shifters
  expect mechanic.press(escape) == derailleurs and mechanic.highlighted().contains("Summit")
  expect marked_rows(mechanic.press(escape)).size == 2
}

test "a wheel isn't sold with an adapter for a rotor that's broken too" {
  var mechanic = one_bike()
  _ = mechanic.mark([front_wheel, front_rotor])
  expect mechanic.press(enter)[2..] == [
    "Direct fits (1)",
    "Front wheel, 15x110, Center Lock 190.50",
    "Then 180 mm Center Lock rotor for the front rotor.",
    "Fits with adapters (2)",
    "Front wheel, 15x100, 6-bolt 165.00",
    "Then 180 mm 6-bolt rotor for the front rotor.",
    "Add Front Boost spacer kit.",
    "Front wheel, 15x100, Center Lock 174.50",
    "Then 180 mm Center Lock rotor for the front rotor.",
    "Add Front Boost spacer kit.",
    "Fits that force another change (0)",
    "Ruled out (1)",
    "Front wheel, 20x110, Center Lock",
    "At the axle, the fork has 15x110 and the front wheel has 20x110.",
  ]

  rotors = mechanic.choose("Front wheel, 15x100, Center Lock")
  expect rotors[3..13] == [
    "Direct fits (0)",
    "Fits with adapters (3)",
    "180 mm Center Lock rotor 174.50",
    "Add Front Boost spacer kit.",
    "180 mm 6-bolt rotor 187.50",
    "Add Front Boost spacer kit. Add Center Lock to 6-bolt adapter.",
    "203 mm 6-bolt rotor 207.50",
    "Add Front Boost spacer kit. Add Center Lock to 6-bolt adapter. Add +23 mm brake adapter.",
    "Fits that force another change (0)",
    "Ruled out (3)",
  ]
  expect rotors.last_items(2) == ["203 mm Center Lock rotor", "Sold out."]
}

test "the same rotor at both ends is fitted twice, and fetched once" {
  var mechanic = one_bike()
  _ = mechanic.mark([front_rotor, rear_rotor])
  expect under(mechanic.press(enter), "Direct fits")
    == ["180 mm 6-bolt rotor 52.00", "Then 160 mm 6-bolt rotor for the rear rotor."]
  expect under(mechanic.choose("180 mm 6-bolt rotor"), "Fits with adapters")[0]
    == "180 mm 6-bolt rotor 68.00"
  expect mechanic.choose("180 mm 6-bolt rotor")[..8] == [
    "Total price 68.00",
    "Fit 180 mm 6-bolt rotor as the front rotor.",
    "Fit 180 mm 6-bolt rotor as the rear rotor.",
    "Add +20 mm brake adapter.",
    "Bins to visit",
    "A1 1 x +20 mm brake adapter 12.00",
    "B1 2 x 180 mm 6-bolt rotor 56.00",
    "Connections",
  ]
  expect mechanic.title().contains("Ana's trail bike: front rotor, rear rotor")

  _ = mechanic.press("p")
  slip = """
    Ana's trail bike: front rotor, rear rotor

    Bin  Qty  Item                  Price
    A1     1  +20 mm brake adapter  12.00
    B1     2  180 mm 6-bolt rotor   56.00
              Total                 68.00

    """
  expect mechanic.app.printout == slip
}

test "the last of a rotor or an adapter isn't sold twice" {
  last_rotor = with_quantity(stock_file, "180 mm 6-bolt rotor", 1)
  stock = with_quantity(last_rotor, "+23 mm brake adapter", 1)
  var mechanic = one_bike(stock)
  _ = mechanic.mark([front_rotor, rear_rotor])
  _ = mechanic.press(enter)
  after_180 = mechanic.choose("180 mm 6-bolt rotor")
  expect under(after_180, "Ruled out")[..2]
    == ["180 mm 6-bolt rotor", "Not enough in stock: 180 mm 6-bolt rotor."]
  expect under(after_180, "Fits with adapters")[0] == "203 mm 6-bolt rotor 88.00"

  _ = mechanic.press(escape)
  after_203 = mechanic.choose("203 mm 6-bolt rotor")
  expect under(after_203, "Ruled out")[..2]
    == ["203 mm 6-bolt rotor", "Not enough in stock: +23 mm brake adapter."]
  expect under(after_203, "Fits with adapters").filter(line => not line.starts_with("Add "))
    == ["160 mm 6-bolt rotor 72.00", "180 mm 6-bolt rotor 88.00"]
}

test "a repair of two parts may force one more change, but not two" {
  var mechanic = one_bike(bike: downhill_file)
  _ = mechanic.mark([cassette, derailleur])
  expect mechanic.press(enter)[2..] == [
    "Direct fits (1)",
    "7-speed 11-25 cassette, HG 121.00",
    "Then Gravity 7-speed derailleur for the derailleur.",
    "Fits with adapters (0)",
    "Fits that force another change (2)",
    "12-speed 11-50 cassette, HG 185.00",
    "Then Ridge 12-speed derailleur for the derailleur.",
    "Change the shifter to Ridge 12-speed shifter.",
    "12-speed 11-52 cassette, HG 245.00",
    "Then Summit 12-speed derailleur for the derailleur.",
    "Change the shifter to Summit 12-speed shifter.",
    "Ruled out (1)",
    "12-speed 10-50 cassette, XD",
    "At the freehub, the rear wheel has HG and the cassette has XD.",
  ]

  // There's no line about other ways.
  _ = mechanic.choose("12-speed 11-50 cassette, HG")
  expect mechanic.choose("Ridge 12-speed derailleur")[..4] == [
    "Total price 185.00",
    "Fit 12-speed 11-50 cassette, HG as the cassette.",
    "Fit Ridge 12-speed derailleur as the derailleur.",
    "Change the shifter to Ridge 12-speed shifter.",
  ]
}

test "four parts are repaired together, and a direct fit goes before a cheaper repair" {
  var mechanic = one_bike()
  _ = mechanic.mark([bike_fork, front_wheel, front_rotor, seatpost, shifter])
  var shown = mechanic.press(enter)
  expect shown[0] == "Part 1 of 4"
  expect under(shown, "Direct fits") == [
    "Trail fork, 150 mm 908.50",
    "Then Front wheel, 15x110, Center Lock for the front wheel.",
    "Then 180 mm Center Lock rotor for the front rotor.",
    "Then Dropper post, 31.6, 150 mm for the seatpost.",
    "Take off +20 mm brake adapter.",
  ]
  expect under(shown, "Ruled out") == [
    "Enduro fork, 160 mm, straight steerer",
    "The fork's axle to crown is 574 with adapters, and the bike allows 541 to 571.",
  ]

  choices = [
    "Trail fork, 140 mm, straight steerer",
    "Front wheel, 15x100, 6-bolt",
    "180 mm 6-bolt rotor",
    "Dropper post, 30.9, 125 mm",
  ]
  for name in choices {
    expect under(shown, "Fits with adapters").has("{name} 655.50")
    shown = mechanic.choose(name)
  }

  expect shown[0] == "Total price 655.50"
  expect shown[8..17] == [
    "Bins to visit",
    "A10 1 x Front Boost spacer kit 18.00",
    "A11 1 x Reducer crown race 15.00",
    "A12 1 x 31.6 to 30.9 shim 7.50",
    "B1 1 x 180 mm 6-bolt rotor 28.00",
    "F1 1 x Trail fork, 140 mm, straight steerer 329.00",
    "S1 1 x Dropper post, 30.9, 125 mm 139.00",
    "W1 1 x Front wheel, 15x100, 6-bolt 119.00",
    "Connections",
  ]
}

test "a spare that breaks a limit of the bike says so on every list, though nothing joins it" {
  entry = `{"name": "+60 mm brake adapter", "point": "brake mount", "bin": "A2", "price": 19.00, `
    + `"quantity": 1,`
    + "\n"
    + `      "fits": "PM 160", "offers": "PM 220"},`
  var mechanic = one_bike(edited(stock_file, entry, ""))
  marks: List<Size> = each([front_rotor], [front_rotor, cassette], [front_wheel, front_rotor])
  _ = mechanic.mark(marks)
  var shown = mechanic.press(enter)
  if marks[0] == front_wheel { shown = mechanic.press(enter) }
  expect reason_for(shown, "220 mm 6-bolt rotor")
    == "The front rotor's diameter is 220, and the bike allows 180 to 203."
}

test "a later spare is the cheapest version that a limit on its weight allows" {
  last = `"max": 260}`
  bike =
    edited(trail_file, last, last + `, {"component": "cassette", "measure": "weight", "min": 5}`)
  var mechanic = Mechanic.new(weighed_stock(20), [Bike.read(bike)])
  _ = mechanic.mark([front_rotor, rear_rotor, cassette, derailleur])
  expect mechanic.press(enter)[2..7] == [
    "Direct fits (20)",
    "180 mm 6-bolt rotor v0 245.00",
    "Then 160 mm 6-bolt rotor v0 for the rear rotor.",
    "Then 12-speed 11-50 cassette, HG v5 for the cassette.",
    "Then Summit 12-speed derailleur v0 for the derailleur.",
  ]
}

test "a spare that nothing completes is ruled out, and a kind that's sold out opens no list" {
  no_ridge = emptied(stock_file, "Ridge 12-speed shifter")
  var mechanic = one_bike(no_ridge)
  _ = mechanic.mark([derailleur, shifter])
  expect under(mechanic.press(enter), "Ruled out")[..2]
    == ["Ridge 12-speed derailleur", "Nothing in stock completes the repair with it."]

  mechanic = one_bike(emptied(no_ridge, "Summit 12-speed shifter"))
  marked = mechanic.mark([derailleur, shifter])
  expect mechanic.press(enter) == ["The stock has no shifter."] + marked

  // The frame is first on the bike, though it's marked last.
  _ = mechanic.mark([bike_frame])
  expect mechanic.press(enter)[0] == "The stock has no frame."

  // By itself, the shifter opens as it always has.
  _ = mechanic.mark([bike_frame, derailleur])
  expect mechanic.press(enter).last() == "Sold out."
}
