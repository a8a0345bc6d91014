// What holds on every screen. The tests of each one are in src/screens/.
import ./keys { down, enter }
import ./samples { front_rotor }
import ./screens/mechanic { small, trail_spares, two_bikes }

test "keys that arrive together each count" {
  keys = "{enter}{down}{down}{down}{enter}{down}{enter}"
  expect two_bikes(size: small).press(keys)[0] == "Total price 48.00"
}

test "no keys, at any size, leave a heading selected" (choices: List<u8>, columns: u8, rows: u8) {
  var mechanic = two_bikes(size: (Int(columns), Int(rows)))
  _ = mechanic.draw()
  for choice in choices.first_items(60) {
    if choice % 3 == 0 { mechanic.type_keys(enter) } else { mechanic.send_active_event(choice) }
    expect mechanic.app.lists.all(list => list.rows.get(list.row_at) is not some(:heading(_, _)))
  }
}

test "the key help has each key just where it does something, and fits in 80 columns" {
  expect two_bikes(size: small).key_help() == "enter open q quit"
  (keys, help): (List<Text>, Str) = each(
    (
      [down, down, enter],
      "left previous way right next way k keep p print and quit escape back q quit",
    ),
    ([enter, "k"], "enter open d drop p print and quit q quit"),
    ([enter, "k", down], "enter open p print and quit q quit"),
    ([enter, "k", "d"], "enter open q quit"),
  )
  var mechanic = trail_spares(front_rotor)
  _ = mechanic.press_each(keys)
  expect mechanic.key_help() == help
}
