// The list of spares, where an adapter has a misspelled measure or is the rider's own.
import ../keys { down, enter }
import ../samples {
  bike_fork, downhill_file, edited, emptied, front_rotor, seatpost, stock_file, with_own_race,
  with_steerer_adapters, with_straight_steerer,
}
import ./mechanic { one_bike, reason_for, spares_for, under }

fn with_misspelled_race(amount: Int) -> List<u8> {
  edited(stock_file, `"adds": {"axle to crown": 3}`, `"adds": {"Axle To Crown": ` + "{amount}}")
}

// The downhill bike with a Center Lock front wheel, and the rider's own adapter of this name on it.
fn with_own_rotor_adapter(name: Str, limits: Str = "[]") -> List<u8> {
  hub = `["20x110"]}},` + "\n" + `      "offers": {"rotor mount": {"standards": `
  own = `{"name": "`
    + name
    + `", "point": "rotor mount", "fits": "Center Lock", "offers": "6-bolt", "limits": `
    + limits
    + "}"
  ends = `"host": "front wheel", "guest": "front rotor"`
  bike = edited(downhill_file, hub + `["6-bolt"]`, hub + `["Center Lock"]`)
  edited(bike, ends, ends + `, "adapters": ` + "[{own}]")
}

test "an adapter with a misspelled measure carries no fork, even if it adds nothing" {
  expect spares_for(bike_fork, with_misspelled_race(each(3, 0))) == [
    "Direct fits (1)",
    "Trail fork, 150 mm 549.00",
    "Take off +20 mm brake adapter.",
    "Fits with adapters (0)",
    "Fits that force another change (0)",
    "Ruled out (2)",
    "Trail fork, 140 mm, straight steerer",
    "The fork's Axle To Crown isn't stated, and Reducer crown race adds to it.",
    "Enduro fork, 160 mm, straight steerer",
    "The fork's Axle To Crown isn't stated, and Reducer crown race adds to it.",
  ]
}

test "a dearer adapter stands in for one with a misspelled measure" {
  steel = `{"name": "Steel crown race", "point": "steerer", "bin": "A11", "price": 20.00, `
    + `"quantity": 2, "fits": "tapered", "offers": "straight", "adds": {"axle to crown": 3}},`
  stock = edited(with_misspelled_race(3), `"adapters": [`, `"adapters": [` + steel)
  expect spares_for(bike_fork, stock)[3..9] == [
    "Fits with adapters (1)",
    "Trail fork, 140 mm, straight steerer 349.00",
    "Add Steel crown race.",
    "Fits that force another change (0)",
    "Ruled out (1)",
    "Enduro fork, 160 mm, straight steerer",
  ]
}

test "a second part has to state what its adapter adds to, even if nothing limits that" {
  stock = edited(stock_file, `"offers": "15x100"`, `"offers": "15x100", "adds": {"width": 10}`)
  var mechanic = one_bike(stock)
  expect mechanic.press("{down.repeat(front_rotor)}{enter}")[6..9] == [
    "Fits that force another change (1)",
    "180 mm Center Lock rotor 190.50",
    "Change the front wheel to Front wheel, 15x110, Center Lock.",
  ]

  // There's no line about other ways.
  expect mechanic.press("{down}{down}{enter}")[..2]
    == ["Total price 190.50", "Fit 180 mm Center Lock rotor."]
  expect spares_for(seatpost, stock) == spares_for(seatpost)
}

test "a rider's adapter with a misspelled measure is flagged, and comes off in any repair" {
  old_race = `{"name": "Old crown race", "point": "steerer", "fits": "tapered", `
    + `"offers": "straight", "adds": {"Axle To Crown": 3}}`
  bike = with_straight_steerer(old_race)
  var mechanic = one_bike(bike: bike)
  expect mechanic.lines()[0]
    == "Any repair also has to put this right. "
      + "The fork's Axle To Crown isn't stated, and Old crown race adds to it."
  expect spares_for(bike_fork, bike: bike)[..9] == [
    "Direct fits (1)",
    "Trail fork, 150 mm 549.00",
    "Take off Old crown race. Take off +20 mm brake adapter.",
    "Fits with adapters (1)",
    "Trail fork, 140 mm, straight steerer 344.00",
    "Take off Old crown race. Add Reducer crown race.",
    "Fits that force another change (0)",
    "Ruled out (1)",
    "Enduro fork, 160 mm, straight steerer",
  ]
  expect spares_for(seatpost, bike: bike).has("Take off Old crown race. Add Reducer crown race.")
}

test "if there's room for one of two spacers, the one that's nearer the frame stays" {
  spacer =
    `"point": "steerer", "fits": "tapered", "offers": "tapered", "adds": {"axle to crown": 8}`
  bike = with_steerer_adapters(
    `{"name": "Lower spacer", `
      + spacer
      + `}, `
      + `{"name": "Upper spacer", "stacks_on": ["Lower spacer"], `
      + spacer
      + `}`
  )
  expect spares_for(bike_fork, bike: bike)[..3] == [
    "Direct fits (1)",
    "Trail fork, 150 mm 549.00",
    "Take off Upper spacer. Take off +20 mm brake adapter.",
  ]
}

test "a rider's adapter has the limits of the stock's of that name, even if that's sold out" {
  stock = each(copy stock_file, emptied(stock_file, "Center Lock to 6-bolt adapter"))
  shown = spares_for(front_rotor, stock, with_own_rotor_adapter("Center Lock to 6-bolt adapter"))
  expect under(shown, "Direct fits") == ["203 mm 6-bolt rotor 34.00"]
  expect reason_for(shown, "220 mm 6-bolt rotor")
    == "The front rotor's diameter is 220, and Center Lock to 6-bolt adapter allows up to 203."
}

test "a rider's adapter's own limit is named first, and the stock's if only that is broken" {
  (own, named) = each((210, 210), (230, 203))
  name = "Center Lock to 6-bolt adapter"
  bike = with_own_rotor_adapter(name, `[{"measure": "diameter", "max": ` + "{own}}]")
  expect reason_for(spares_for(front_rotor, bike: bike), "220 mm 6-bolt rotor")
    == "The front rotor's diameter is 220, and {name} allows up to {named}."
}

test "a rider's adapter of any other name has only what the bike's file gives it" {
  name = each("Own rotor adapter", "center lock to 6-bolt adapter", "160 mm 6-bolt rotor")
  expect under(spares_for(front_rotor, bike: with_own_rotor_adapter(name)), "Fits with adapters")
    == ["220 mm 6-bolt rotor 59.00", "Add +17 mm brake adapter."]
}

test "a rider's adapter adds what the stock's of that name does, or its own amount if that's more" {
  (adds, height) = each((`{}`, 574), (`{"axle to crown": 1}`, 574), (`{"axle to crown": 5}`, 576))
  shown = spares_for(bike_fork, bike: with_own_race(adds))
  expect under(shown, "Direct fits") == [
    "Trail fork, 140 mm, straight steerer 329.00",
    "Trail fork, 150 mm 549.00",
    "Take off Reducer crown race. Take off +20 mm brake adapter.",
  ]
  expect reason_for(shown, "Enduro fork, 160 mm, straight steerer")
    == "The fork's axle to crown is {height} with adapters, and the bike allows 541 to 571."
}
