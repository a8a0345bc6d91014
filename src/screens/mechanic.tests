// Drives the view by keys, with no terminal, and reads what it shows. The tests in this folder all
// go through it.
import extra/term_ui as ui
import extra/tui
import ../app { App }
import ../bike { Bike }
import ../keys { down, enter, escape, home }
import ../samples { downhill_file, stock_file, trail_file }
import ../stock { Stock }
import ../view

// Sizes of terminal, in columns and rows. The samples don't wrap or scroll on a roomy one.
pub const small: (Int, Int) = (80, 24)
pub const roomy: (Int, Int) = (160, 50)

pub type Mechanic { pub readonly app: App, session: ui.Session }

pub fn Mechanic.new(stock: Stock, bikes: [Bike], size: (Int, Int) = roomy) -> Mechanic {
  Mechanic { app: App.new(stock, bikes), session: ui.Session.new(size) }
}

// Starts among the bike's components.
pub fn one_bike(
  stock: [u8] = stock_file,
  bike: [u8] = trail_file,
  size: (Int, Int) = roomy,
) -> Mechanic {
  Mechanic.new(Stock.read(stock), [Bike.read(bike)], size)
}

// The positions of the bikes that `two_bikes` loads.
pub const trail = 0
pub const downhill = 1

// Starts on the list of bikes.
pub fn two_bikes(stock: [u8] = stock_file, size: (Int, Int) = roomy) -> Mechanic {
  Mechanic.new(Stock.read(stock), [Bike.read(trail_file), Bike.read(downhill_file)], size)
}

// Starts on the spares for one of the trail bike's components, on a small terminal.
pub fn trail_spares(component: Size) -> Mechanic {
  var mechanic = two_bikes(size: small)
  _ = mechanic.press_each([enter, down.repeat(component), enter])
  mechanic
}

// Returns the component's list of spares, from its first heading on.
pub fn spares_for(
  component: Size,
  stock: [u8] = stock_file,
  bike: [u8] = trail_file,
) -> List<Text> {
  var mechanic = one_bike(stock, bike)
  copy mechanic.press("{down.repeat(component)}{enter}")[1..]
}

// Types the keys all at once, as src/main.stet reads them.
pub fn Mechanic.type_keys(edit self, keys: Str) {
  @session.send_keys(keys, uses_alt: false)
  _ = @draw()
}

// The same, and returns the lines that are then shown.
pub fn Mechanic.press(edit self, keys: Str) -> List<Text> {
  @type_keys(keys)
  @lines()
}

// The same, but lets the screen be drawn after each.
pub fn Mechanic.press_each(edit self, keys: [Text]) -> List<Text> {
  for key in keys { @type_keys(key) }
  @lines()
}

// Sends one of the events that the screen is ready for. Any number picks one.
pub fn Mechanic.send_active_event(edit self, pick: Int) {
  events = @session.active_events()
  @session.send_event(events[pick % events.size])
  _ = @draw()
}

// Presses Space on each of these components in turn.
pub fn Mechanic.mark(edit self, marked: [Size]) -> List<Text> {
  @press(marked.map(component => "{home}{down.repeat(component)} ").join(""))
}

// Goes down the list to this spare, and presses Enter.
pub fn Mechanic.choose(edit self, name: Str) -> List<Text> {
  @type_keys(home)
  for _ in 0..@app.list().rows.size {
    if @highlighted().trim().starts_with("{name}  ") { return @press(enter) }
    @type_keys(down)
  }

  panic("{name} isn't on offer")
}

// From the list of bikes, opens the first list of spares for these components.
pub fn Mechanic.open_spares(edit self, bike: Size, broken: [Size]) -> List<Text> {
  @type_keys("{home}{down.repeat(bike)}{enter}")
  if broken is [only] { return @press("{down.repeat(only)}{enter}") }
  _ = @mark(broken)
  @press(enter)
}

// From the list of bikes, opens the repair that has these spares.
pub fn Mechanic.open_repair(edit self, bike: Size, broken: [Size], spares: [Str]) {
  _ = @open_spares(bike, broken)
  for name in spares { _ = @choose(name) }
}

// The same, and keeps it.
pub fn Mechanic.keep(edit self, bike: Size, broken: [Size], spares: [Str]) -> List<Text> {
  @open_repair(bike, broken, spares)
  @press("k")
}

// Goes back from a first list of spares to the list of bikes.
pub fn Mechanic.leave(edit self) -> List<Text> { @press_each([escape, escape]) }

// Presses p, and returns the slips.
pub fn Mechanic.print(edit self) -> Text {
  @type_keys("p")
  expect @has_quit()
  @app.printout else panic("nothing was printed")
}

// Returns the lines that p would print, without runs of spaces. Since p quits, a copy presses it.
pub fn Mechanic.would_print(self) -> List<Text> {
  var other = Mechanic { app: @app, session: ui.Session.new(small) }
  other.print().lines().map(squeezed)
}

pub fn Mechanic.has_quit(self) -> Bool { @session.has_quit() }

pub fn Mechanic.draw(edit self) -> tui.Frame {
  @session.render((edit provider) => with ui.View = edit provider { view.show(edit @app) })
}

// Returns the lines inside the border, without the scroll bar, blank lines or runs of spaces.
pub fn Mechanic.lines(edit self) -> List<Text> {
  lines = @text().replace("│", "").replace("┃", "").lines().map(squeezed)
  lines[1..lines.size - 2].filter(line => not line.is_empty())
}

pub fn Mechanic.text(edit self) -> Text { @draw().text() }

// Returns the top border, which has the title in it.
pub fn Mechanic.title(edit self) -> Text { @text().lines()[0] }

pub fn Mechanic.highlighted(edit self) -> Text { ui.highlighted_text(@draw()) }

pub fn Mechanic.key_help(edit self) -> Text { squeezed(@text().lines().last_items(1)[0]) }

// Returns the lines under this heading of a list of spares, up to the next.
pub fn under(shown: [Text], heading: Str) -> List<Text> {
  at = shown.find_where(line => line.starts_with("{heading} (")) else panic("there's no {heading}")
  below = shown[at + 1..]
  copy below[..below.find_where(line => line.ends_with(")")) else below.size]
}

pub fn reason_for(shown: [Text], name: Str) -> Text {
  spares = under(shown, "Ruled out")
  spares[(spares.find(name) else panic("{name} isn't ruled out")) + 1]
}

pub fn marked_rows(shown: [Text]) -> List<Text> { shown.filter(line => line.ends_with(" broken")) }

// Leaves one space between words.
pub fn squeezed(text: Str) -> Text { text.words().list().join(" ") }
