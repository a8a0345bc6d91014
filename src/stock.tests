import ./samples

const small_stock = `
  {
    "parts": [
      { "name": "Lyrik", "kind": "fork", "bin": "F1", "price": 899.50, "quantity": 2,
        "fits": { "steerer": { "standards": ["tapered"] } },
        "offers": { "brake": { "standards": ["PM 180"], "limits": [{ "measure": "size", "max": 220 }] } },
        "measures": { "length": 571.5 } }
    ],
    "adapters": [
      { "name": "+20", "point": "brake", "fits": "PM 160", "offers": "PM 180", "bin": "A1",
        "price": 12, "quantity": 0, "stacks_on": ["IS to PM"], "adds": { "offset": 10 },
        "limits": [{ "measure": "size", "min": 180, "max": 180 }] }
    ]
  }
  `

// Returns why the stock is refused after this edit.
fn refusal(from: Str, to: Str) -> Text {
  _ = Stock.read(small_stock.replace(from, to)) catch e { return "{e}" }
  "accepted"
}

test "parts and adapters are read with their shelves" {
  stock = Stock.read(small_stock)
  expect stock.parts[0].shelf == Shelf { bin: "F1", price: 899.50, quantity: 2 }
  expect stock.parts[0].offers["brake"].limits[0].max == 220
  expect stock.parts[0].measures["length"] == 571.5
  expect stock.adapters[0].shelf == Shelf { bin: "A1", price: 12, quantity: 0 }
  expect stock.adapters[0].stacks_on == ["IS to PM"]
}

test "every entry of a longer file is kept" {
  stock = Stock.read(samples.stock_file)
  expect stock.parts.size == 29 and stock.adapters.size == 10
}

test "a name stands for one item" {
  expect refusal(`"+20"`, `"Lyrik"`) == `"Lyrik" is listed twice`
}

test "a misspelled field is refused, and not skipped" {
  expect refusal(`"limits"`, `"limit"`).contains("line 5: limit isn't allowed here")
  expect refusal(`"measures"`, `"measure"`).contains("measure isn't allowed here")
  expect refusal(`"adds"`, `"add"`).contains("add isn't allowed here")
}

test "values that make no sense are refused" {
  expect refusal("899.50", "-1").contains("parts[0].price")
  expect refusal("899.50", "899.505").contains("parts[0].price")
  expect refusal(`"quantity": 2`, `"quantity": -2`).contains("parts[0].quantity")
  expect refusal(`"offset": 10`, `"offset": -10`).contains("adapters[0].adds")
  expect refusal(`"min": 180`, `"min": 181`).contains("the min can't be above the max")
  expect refusal(`, "max": 220`, "").contains("needs a min or a max")
  expect refusal(`["tapered"]`, "[]").contains("needs a standard")
  expect refusal(`"F1"`, `" "`).contains("can't be blank")
  expect refusal(`"Lyrik"`, `"\u001b[2J"`).contains("control characters")
}

test "an item has to have a bin, a price and a quantity" {
  (name, field) = each(
    ("bin", `"bin": "F1",`),
    ("price", `"price": 899.50,`),
    ("quantity", `"quantity": 2,`),
    ("bin", `"bin": "A1",`),
    ("price", `"price": 12,`),
    ("quantity", `"quantity": 0,`),
  )
  expect refusal(field, "").contains(name)
}

test "prices, measures and additions stop at a billion" {
  value = each(`"price": 12`, `"length": 571.5`, `"offset": 10`, `"max": 220`)
  (field, _) = value.cut(':')
  expect refusal(value, "{field}: 1000000000") == "accepted"
  expect refusal(value, "{field}: 1000000000.01").contains("to 1000000000")
}

test "what's left has fewer of just what's taken, from the same bin and at the same price" {
  stock = Stock.read(small_stock.replace(`"quantity": 0`, `"quantity": 3`))
  left = stock.without(["+20", "Lyrik", "+20"])
  expect left.parts[0].shelf == Shelf { bin: "F1", price: 899.50, quantity: 1 }
  expect left.adapters[0].shelf == Shelf { bin: "A1", price: 12, quantity: 1 }
  expect stock.without(["+20"]).parts == stock.parts
}
