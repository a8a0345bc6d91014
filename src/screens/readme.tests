// Runs examples from README.md.
import ../keys { down, enter }
import ./mechanic { one_bike, squeezed, under }

const readme_file: [u8] = embed "../../README.md"

fn readme() -> Text { readme_file.utf8() else panic("README.md isn't UTF-8") }

// Says whether it has these lines one after another, however they're spaced.
fn readme_shows(lines: [Text]) -> Bool { squeezed(readme()).contains(squeezed(lines.join(" "))) }

// Returns the JSON files that it prints, in order.
fn printed_files() -> List<Text> {
  readme().split_text("```").filter_map(block => Text(try block.strip_prefix("json\n")))
}

test "the repair of one part has the screens and the slip that are shown" {
  var mechanic = one_bike(size: (80, 30))
  expect readme_shows(mechanic.press_each([down, down, down, enter]))
  expect readme_shows(mechanic.press_each([down, enter]))
  expect readme_shows(mechanic.would_print())
}

test "the small stock's rotor fits the Hardtail with the adapter" {
  [stock, bike] = printed_files() else panic("it should print a stock and a bike")
  var mechanic = one_bike(stock, bike)
  expect under(mechanic.press(enter), "Fits with adapters")
    == ["180 mm rotor 40.00", "Add +20 mm adapter."]

  mechanic.type_keys(enter)
  slip = """
    Hardtail: front rotor

    Bin  Qty  Item            Price
    A1     1  +20 mm adapter  12.00
    B1     1  180 mm rotor    28.00
              Total           40.00

    """
  expect mechanic.print() == slip
}
