// The repair that's open: its price, work, bins and chains, and its other ways.
import ../fixtures { adapter, rotor, shelf, twin_brakes, wheel }
import ../keys { down, enter, escape, left, right, up }
import ../parts { Part, Price }
import ../samples { front_rotor }
import ../stock { Stock }
import ./mechanic { Mechanic, small, trail_spares }

test "opening a spare shows its price, its bins and its chain of connections" {
  expect trail_spares(front_rotor).press_each([down, enter]) == [
    "Total price 48.00",
    "Fit 203 mm 6-bolt rotor.",
    "Add +23 mm brake adapter.",
    "Bins to visit",
    "A2 1 x +23 mm brake adapter 14.00",
    "B2 1 x 203 mm 6-bolt rotor 34.00",
    "Connections",
    "At the rotor mount: front wheel",
    "└─ 6-bolt ─ new front rotor",
    "At the brake mount: fork",
    "└─ PM 160 ─ +20 mm brake adapter",
    "└─ PM 180 ─ new +23 mm brake adapter",
    "└─ PM 203 ─ new front rotor",
  ]
}

test "a line for two of an item has the count, and the price of both" {
  stock = Stock.of(
    [(rotor(180, "6-bolt"), shelf(30))],
    [(adapter("brake", "PM160", "PM180"), shelf(12.25, quantity: 5))],
  )
  shown = Mechanic.new(stock, [twin_brakes()], small).press_each([down, down, enter, enter])
  expect shown[0] == "Total price 54.50"
  expect shown[4..8] == [
    "Bins to visit",
    "A1 1 x 180 6-bolt rotor 30.00",
    "A1 2 x PM160 to PM180 24.50",
    "Connections",
  ]
}

test "Left and Right go round the second parts that would do" {
  var mechanic = trail_spares(front_rotor)
  expect mechanic.press_each([down, down, enter])[0] == "Total price 174.50"
  (keys, total): (List<Text>, Str) = each(
    ([left], "190.50"),
    ([right], "190.50"),
    ([right, right], "174.50"),
    ([right, escape, up, enter], "48.00"),
  )
  expect mechanic.press_each(keys)[0] == "Total price {total}"
}

test "Right goes to the next dearer way, and Left to the one before" {
  wheels = List.filled_by(
    3,
    n => (
      Part { ..wheel("boost", "centerlock"), name: "wheel {n}" },
      shelf(Price.units((n + 1) * 10_000)),
    ),
  )
  stock = Stock.of(wheels + [(rotor(160, "centerlock"), shelf(20))], [])
  var mechanic = Mechanic.new(stock, [twin_brakes()], small)
  (key, total) = each((right, 220), (left, 320))
  expect mechanic.press_each([down, down, enter, enter, key])[0] == "Total price {total}.00"
}

test "after Right, the work, the bins and the chain are all the second way's" {
  expect trail_spares(front_rotor).press_each([down, down, enter, right]) == [
    "Total price 190.50",
    "Way 2 of 2, each with a different second part",
    "Fit 180 mm Center Lock rotor.",
    "Change the front wheel to Front wheel, 15x110, Center Lock.",
    "Bins to visit",
    "B3 1 x 180 mm Center Lock rotor 31.50",
    "W1 1 x Front wheel, 15x110, Center Lock 159.00",
    "Connections",
    "At the axle: fork",
    "└─ 15x110 ─ new front wheel",
    "At the rotor mount: new front wheel",
    "└─ Center Lock ─ new front rotor",
    "At the brake mount: fork",
    "└─ PM 160 ─ +20 mm brake adapter",
    "└─ PM 180 ─ new front rotor",
  ]
}
