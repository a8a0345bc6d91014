// A Session runs the view with no terminal.
import ./bike { Bike }
import ./fixtures { downhill_file, stock_file, trail_file }
import ./stock { Stock }

const down = "\x1b[B"
const escape = "\x1b"

fn sample_app() -> App {
  App.new(Stock.read(stock_file), [Bike.read(trail_file), Bike.read(downhill_file)])
}

fn render(edit session: ui.Session, edit app: App) -> tui.Frame {
  session.render((edit provider) => with ui.View = edit provider { show(edit app) })
}

// Returns the screen after each group of keys has been typed.
fn frame_after(take app: App, groups: [Str]) -> tui.Frame {
  var session = ui.Session.new((80, 24))
  for keys in groups {
    session.send_keys(keys)
    _ = render(edit session, edit app)
  }

  render(edit session, edit app)
}

fn screen_after(groups: [Str]) -> Text { frame_after(sample_app(), groups).text() }

test "a bike opens to its components, and Esc goes back" {
  expect screen_after([]).contains("Hire bike 7")
  expect screen_after([down, "\r"]).contains("Dual crown fork, 200 mm")
  expect screen_after([down, "\r", escape, escape]).contains("Which bike?")
}

test "a single bike opens by itself" {
  app = App.new(Stock.read(stock_file), [Bike.read(trail_file)])
  expect frame_after(app, []).text().contains("Ana's trail bike: what's broken?")
}

test "a bike that arrives beyond its limits is flagged" {
  overforked = Bike.read(trail_file.replace("551", "581"))
  expect frame_after(App.new(Stock.read(stock_file), [overforked]), [])
    .text()
    .contains("The fork's axle to crown is 581")
  expect not screen_after(["\r"]).contains("put this right")
}
