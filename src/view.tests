// A Session runs the view with no terminal.
import random { Rng }
import ./bike { Bike, Build }
import ./fixtures { adapter, fork, front_end, rotor, shelf, the_rotor, twin_brakes, wheel }
import ./job { Job }
import ./keys { down, end, enter, escape, home, left, right, up }
import ./model
import ./parts { Measure, Part, Price, Shelf }
import ./reading
import ./samples {
  bike_fork, bike_frame, cassette, derailleur, downhill_file, edited, emptied, front_rotor,
  front_wheel, rear_rotor, seatpost, shifter, stock_file, trail_file, with_quantity,
}
import ./search
import ./stock { Stock }
import ./worlds { Shape }

fn sample_app() -> App {
  App.new(Stock.read(stock_file), [Bike.read(trail_file), Bike.read(downhill_file)])
}

fn render(edit session: ui.Session, edit app: App) -> tui.Frame {
  session.render((edit provider) => with ui.View = edit provider { show(edit app) })
}

// Returns the screen after each group of keys has been typed.
fn frame_after(take app: App, groups: [Str]) -> tui.Frame {
  var session = ui.Session.new((80, 24))
  for keys in groups {
    session.send_keys(keys)
    _ = render(edit session, edit app)
  }

  render(edit session, edit app)
}

fn screen_after(groups: [Str]) -> Text { frame_after(sample_app(), groups).text() }

test "a bike opens to its components, and Esc goes back" {
  expect screen_after([]).contains("Hire bike 7")
  expect screen_after([down, enter]).contains("Dual crown fork, 200 mm")
  expect screen_after([down, enter, escape, escape]).contains("Which bike?")
}

test "a single bike opens by itself" {
  app = App.new(Stock.read(stock_file), [Bike.read(trail_file)])
  expect frame_after(app, []).text().contains("Ana's trail bike: what's broken?")
}

test "a bike that arrives beyond its limits is flagged" {
  overforked = Bike.read(trail_file.replace("551", "581"))
  expect frame_after(App.new(Stock.read(stock_file), [overforked]), [])
    .text()
    .contains("The fork's axle to crown is 581")
  expect not screen_after([enter]).contains("put this right")

  both = App.new(Stock.read(stock_file), [Bike.read(trail_file), overforked])
  expect frame_after(both, [down, enter]).text().contains("The fork's axle to crown is 581")
  expect not frame_after(both, [enter]).text().contains("put this right")
}

// Opens the trail bike's component at this position, and then types the keys.
fn trail_frame(component: Size, groups: [Str]) -> tui.Frame {
  moves = down.repeat(component)
  frame_after(sample_app(), [enter, moves[..], enter] + groups)
}

// Returns the lines inside the border, without the scroll bar, blank lines or runs of spaces.
fn content(frame: tui.Frame) -> List<Text> {
  inside = frame.text().replace("│", "").replace("┃", "")
  lines = inside.lines().map(line => line.words().list().join(" "))
  lines[1..lines.size - 2].filter(line => not line.is_empty())
}

test "spares are listed under their groups" {
  expect content(trail_frame(front_rotor, []))[..14] == [
    "Replacing 180 mm 6-bolt rotor",
    "Direct fits (1)",
    "180 mm 6-bolt rotor 28.00",
    "Fits with adapters (1)",
    "203 mm 6-bolt rotor 48.00",
    "Add +23 mm brake adapter.",
    "Fits that force another change (1)",
    "180 mm Center Lock rotor 174.50",
    "Change the front wheel to Front wheel, 15x100, Center Lock. Add",
    "Front Boost spacer kit.",
    "Ruled out (3)",
    "160 mm 6-bolt rotor",
    "The front rotor's diameter is 160, and the bike allows 180 to 203.",
    "220 mm 6-bolt rotor",
  ]
}

test "the selection steps over headings, and stays on a spare at either end" {
  expect ui.highlighted_text(trail_frame(rear_rotor, [])).contains("160 mm 6-bolt rotor")
  expect ui.highlighted_text(trail_frame(rear_rotor, [up])).contains("160 mm 6-bolt rotor")
  expect ui.highlighted_text(trail_frame(rear_rotor, [down])).contains("180 mm 6-bolt rotor")
  expect ui.highlighted_text(trail_frame(rear_rotor, [down, up])).contains("160 mm 6-bolt rotor")
  expect ui.highlighted_text(trail_frame(rear_rotor, [end, down])).contains("203 mm Center Lock")
  expect trail_frame(rear_rotor, [end, up.repeat(20)]).text().contains("Direct fits")
}

test "it says so if the stock has nothing of the kind" {
  expect trail_frame(bike_frame, [down, enter]).text().contains("The stock has no frame.")
}

test "going back keeps the place" {
  expect ui.highlighted_text(trail_frame(rear_rotor, [escape])).contains("rear rotor")
}

test "opening a spare shows its price, its bins and its chain of connections" {
  expect content(trail_frame(front_rotor, [down, enter])) == [
    "Total price 48.00",
    "Fit 203 mm 6-bolt rotor.",
    "Add +23 mm brake adapter.",
    "Bins to visit",
    "A2 1 x +23 mm brake adapter 14.00",
    "B2 1 x 203 mm 6-bolt rotor 34.00",
    "Connections",
    "At the rotor mount: front wheel",
    "└─ 6-bolt ─ new front rotor",
    "At the brake mount: fork",
    "└─ PM 160 ─ +20 mm brake adapter",
    "└─ PM 180 ─ new +23 mm brake adapter",
    "└─ PM 203 ─ new front rotor",
  ]
}

test "Left and Right go round the second parts that would do" {
  expect content(trail_frame(front_rotor, [down, down, enter]))[0] == "Total price 174.50"
  expect content(trail_frame(front_rotor, [down, down, enter, each(left, right)]))[0]
    == "Total price 190.50"
  expect content(trail_frame(front_rotor, [down, down, enter, right, right]))[0]
    == "Total price 174.50"
  expect content(trail_frame(front_rotor, [down, down, enter, right, escape, up, enter]))[0]
    == "Total price 48.00"
}

test "after Right, the work, the bins and the chain are all the second way's" {
  expect content(trail_frame(front_rotor, [down, down, enter, right])) == [
    "Total price 190.50",
    "Way 2 of 2, each with a different second part",
    "Fit 180 mm Center Lock rotor.",
    "Change the front wheel to Front wheel, 15x110, Center Lock.",
    "Bins to visit",
    "B3 1 x 180 mm Center Lock rotor 31.50",
    "W1 1 x Front wheel, 15x110, Center Lock 159.00",
    "Connections",
    "At the axle: fork",
    "└─ 15x110 ─ new front wheel",
    "At the rotor mount: new front wheel",
    "└─ Center Lock ─ new front rotor",
    "At the brake mount: fork",
    "└─ PM 160 ─ +20 mm brake adapter",
    "└─ PM 180 ─ new front rotor",
  ]
}

test "a line for two of an item has the count, and the price of both" {
  stock = Stock.of(
    [(rotor(180, "6-bolt"), shelf(30))],
    [(adapter("brake", "PM160", "PM180"), shelf(12.25, quantity: 5))],
  )
  shown = content(frame_after(App.new(stock, [twin_brakes()]), [down, down, enter, enter]))
  expect shown[0] == "Total price 54.50"
  expect shown[4..8] == [
    "Bins to visit",
    "A1 1 x 180 6-bolt rotor 30.00",
    "A1 2 x PM160 to PM180 24.50",
    "Connections",
  ]
}

test "the spares are those for the bike that was opened, even after another's" {
  open_rotor = "{enter}{down.repeat(front_rotor)}{enter}"
  before: List<Str> = each([], [open_rotor[..], escape, escape])
  expect content(frame_after(sample_app(), before + [down, open_rotor[..]]))[..6] == [
    "Replacing 203 mm 6-bolt rotor",
    "Direct fits (1)",
    "203 mm 6-bolt rotor 34.00",
    "Fits with adapters (1)",
    "220 mm 6-bolt rotor 59.00",
    "Add +17 mm brake adapter.",
  ]
}

test "a reason for ruling a spare out is in the words of the bike that was opened" {
  app = App.new(Stock.read(stock_file), [twin_brakes(), Bike.read(downhill_file)])
  expect content(frame_after(app, [down, enter, down.repeat(front_rotor)[..], enter, end]))
    .join(" ")
    .contains("The front rotor's diameter is 180, and the bike allows no less than 203.")
}

test "Right goes to the next dearer way, and Left to the one before" {
  wheels = List.filled_by(
    3,
    n => (
      Part { ..wheel("boost", "centerlock"), name: "wheel {n}" },
      shelf(Price.units((n + 1) * 10_000)),
    ),
  )
  app = App.new(Stock.of(wheels + [(rotor(160, "centerlock"), shelf(20))], []), [twin_brakes()])
  (key, total) = each((right, 220), (left, 320))
  expect content(frame_after(app, [down, down, enter, enter, key]))[0] == "Total price {total}.00"
}

test "a spare that's ruled out can't be opened" {
  expect not trail_frame(front_rotor, [end, enter]).text().contains("Total price")
}

test "keys that arrive together each count" {
  keys = "{enter}{down}{down}{down}{enter}{down}{enter}"
  expect frame_after(sample_app(), [keys[..]]).text().contains("Total price 48.00")
}

test "no keys, at any size, leave a heading selected" (choices: List<u8>, columns: u8, rows: u8) {
  var app = sample_app(), session = ui.Session.new((Int(columns), Int(rows)))
  _ = render(edit session, edit app)
  for choice in choices.first_items(60) {
    events = session.active_events()
    if choice % 3 == 0 {
      session.send_keys(enter)
    } else {
      session.send_event(events[choice % events.size])
    }

    _ = render(edit session, edit app)
    expect app.lists.all(list => list.rows.get(list.row_at) is not some(:heading(_, _)))
  }
}

// A terminal that's large enough for nothing to wrap or scroll.
type Counter { app: App, session: ui.Session }

// Returns what's on the screen after the keys.
fn Counter.press(edit self, keys: Str) -> List<Text> {
  @session.send_keys(keys)
  _ = render(edit @session, edit @app)
  content(render(edit @session, edit @app))
}

fn check_offer_screen(shown: [Text], bike: Bike, build: Build, broken: [Size]) {
  work_at = shown.find_where(line => line.starts_with("Fit ")) else panic("there's no work")
  bins_at = shown.find("Bins to visit") else panic("there are no bins")
  chains_at = shown.find("Connections") else panic("there are no connections")
  bins = reading.items(build).map(item => "{item.bin} {item.count} x {item.name} {item.price}")

  expect shown[0] == "Total price {reading.total(build)}"
  expect shown[work_at..bins_at].sorted() == reading.work(bike, build, broken).sorted()
  expect shown[bins_at + 1..chains_at].sorted() == bins.sorted()
  expect shown[chains_at + 1..] == reading.connections(bike, build)
}

// Pressing p ends a session, so this has one of its own.
fn printed_lines(take app: App) -> List<Text> {
  var counter = Counter { app, session: ui.Session.new((80, 24)) }
  counter.print().lines().map(line => line.words().list().join(" "))
}

fn heading(bike: Bike, broken: [Size]) -> Text {
  "{bike.name}: {broken.map(at => bike.components[at]).join(", ")}"
}

fn check_lines(lines: [Text], title: Str, items: [reading.Item]) {
  bins = items.map(item => "{item.bin} {item.count} {item.name} {item.price}")

  expect lines[0] == title
  expect lines[3..lines.size - 1].sorted() == bins.sorted()
  expect lines.last() == "Total {items.sum(item => item.price)}"
}

fn check_slip(app: App, bike: Bike, build: Build, broken: [Size]) {
  check_lines(printed_lines(app), heading(bike, broken), reading.items(build))
}

// Returns the headings and the spares that the list should have, without their notes.
fn listing(findings: search.Findings) -> List<Text> {
  var lines = List<Text>()
  if findings.replacements.is_empty() and findings.ruled_out.is_empty() { return lines }
  for group in Group.all {
    members = findings.replacements.filter(found => found.group == group)
    lines.push("{group.title} ({members.size})")
    lines += members.map(found => "{found.part.name} {reading.total(found.ways[0].build)}")
  }

  if not findings.ruled_out.is_empty() { lines.push("Ruled out ({findings.ruled_out.size})") }
  lines + findings.ruled_out.map(spare => "{spare.part.name}")
}

// Just the spares that the stock has none of say so, on the line below their names.
fn check_sold_out(shown: [Text], stock: Stock, kind: Str) {
  var said = List<Text>()
  for at, line in shown {
    if line == "Sold out." { said.push(shown[at - 1]) }
  }

  gone = stock.parts.filter(part => part.kind == kind and part.shelf?.quantity == 0)
  expect said == gone.map(part => "{part.name}")
}

// Opens every way to fit every spare on two bikes, and counts the rarer things that were read.
fn read_everything(shape: Shape, seed: u64, edit met: Map<Text, Int>) {
  (first, stock) = worlds.workshop(shape, seed)
  loaded = [first, worlds.workshop(shape, seed +% 1).0]
  var counter = Counter { app: App.new(stock, loaded), session: ui.Session.new((160, 50)) }
  for bike in loaded.map(each => model.in_full(each, stock)) {
    _ = counter.press(enter)
    for broken in 0..bike.components.size {
      findings = search.find(Frozen.of(bike), stock, Job.new(bike, [broken]))
      shown = counter.press(enter)
      listed = shown.filter(line => line.starts_with("part ") or line.ends_with(")"))
      expect listed == listing(findings)
      check_sold_out(shown, stock, bike.fitted.parts[broken].kind)

      for found in findings.replacements.sorted_by(each => Int(each.group)) {
        for at, way in found.ways {
          check_offer_screen(counter.press(if at == 0 { enter } else { right }), bike, way.build, [
            broken,
          ])
          check_slip(counter.app, bike, way.build, [broken])
          if at > 0 { met.increment("another way") }
          if reading.items(way.build).any(item => item.count > 1) {
            met.increment("two of an item")
          }

          if reading.work(bike, way.build, [broken]).any(each => each.starts_with("Take off")) {
            met.increment("an adapter off")
          }
        }

        for keys in [escape, down] { _ = counter.press(keys) }
      }

      for keys in [escape, down] { _ = counter.press(keys) }
    }

    for keys in [escape, down] { _ = counter.press(keys) }
  }
}

test "every screen and slip says just what the search found" (shape: Shape, seed: u64) {
  var met = Map<Text, Int>()
  read_everything(shape, seed, edit met)
}

test "the same holds in fixed workshops, which have the rarer kinds of offer" {
  set_time_limit(120s)
  var met = Map<Text, Int>()
  for seed in 0..40 {
    for shape in Shape.all { read_everything(shape, u64(2 * seed), edit met) }
  }

  expect met.size == 3 and met.all((_, count) => count >= 5)
}

fn counter_with(stock: [u8], bike: [u8]) -> Counter {
  Counter { app: App.new(Stock.read(stock), [Bike.read(bike)]), session: ui.Session.new((160, 50)) }
}

// Returns the component's list of spares, from its first heading on.
fn spares_for(component: Size, stock: [u8] = stock_file, bike: [u8] = trail_file) -> List<Text> {
  var counter = counter_with(stock, bike)
  copy counter.press("{down.repeat(component)}{enter}")[1..]
}

fn with_misspelled_race(amount: Int) -> List<u8> {
  edited(stock_file, `"adds": {"axle to crown": 3}`, `"adds": {"Axle To Crown": ` + "{amount}}")
}

// The trail bike, with these adapters of the rider's on its steerer.
fn with_steerer_adapters(adapters: Str) -> List<u8> {
  edited(trail_file, `"guest": "fork"`, `"guest": "fork", "adapters": ` + "[{adapters}]")
}

// The same, with a fork that needs them.
fn with_straight_steerer(adapters: Str) -> List<u8> {
  edited(
    with_steerer_adapters(adapters),
    `"fits": {"steerer": {"standards": ["tapered"]}}`,
    `"fits": {"steerer": {"standards": ["straight"]}}`,
  )
}

test "an adapter with a misspelled measure carries no fork, even if it adds nothing" {
  expect spares_for(bike_fork, with_misspelled_race(each(3, 0))) == [
    "Direct fits (1)",
    "Trail fork, 150 mm 549.00",
    "Take off +20 mm brake adapter.",
    "Fits with adapters (0)",
    "Fits that force another change (0)",
    "Ruled out (2)",
    "Trail fork, 140 mm, straight steerer",
    "The fork's Axle To Crown isn't stated, and Reducer crown race adds to it.",
    "Enduro fork, 160 mm, straight steerer",
    "The fork's Axle To Crown isn't stated, and Reducer crown race adds to it.",
  ]
}

test "a dearer adapter stands in for one with a misspelled measure" {
  steel = `{"name": "Steel crown race", "point": "steerer", "bin": "A11", "price": 20.00, `
    + `"quantity": 2, "fits": "tapered", "offers": "straight", "adds": {"axle to crown": 3}},`
  stock = edited(with_misspelled_race(3), `"adapters": [`, `"adapters": [` + steel)
  expect spares_for(bike_fork, stock)[3..9] == [
    "Fits with adapters (1)",
    "Trail fork, 140 mm, straight steerer 349.00",
    "Add Steel crown race.",
    "Fits that force another change (0)",
    "Ruled out (1)",
    "Enduro fork, 160 mm, straight steerer",
  ]
}

test "a rider's adapter with a misspelled measure is flagged, and comes off in any repair" {
  old_race = `{"name": "Old crown race", "point": "steerer", "fits": "tapered", `
    + `"offers": "straight", "adds": {"Axle To Crown": 3}}`
  bike = with_straight_steerer(old_race)
  var counter = counter_with(stock_file, bike)
  expect counter.press("")[0]
    == "Any repair also has to put this right. "
      + "The fork's Axle To Crown isn't stated, and Old crown race adds to it."
  expect spares_for(bike_fork, bike: bike)[..9] == [
    "Direct fits (1)",
    "Trail fork, 150 mm 549.00",
    "Take off Old crown race. Take off +20 mm brake adapter.",
    "Fits with adapters (1)",
    "Trail fork, 140 mm, straight steerer 344.00",
    "Take off Old crown race. Add Reducer crown race.",
    "Fits that force another change (0)",
    "Ruled out (1)",
    "Enduro fork, 160 mm, straight steerer",
  ]
  expect spares_for(seatpost, bike: bike).has("Take off Old crown race. Add Reducer crown race.")
}

test "a second part has to state what its adapter adds to, even if nothing limits that" {
  stock = edited(stock_file, `"offers": "15x100"`, `"offers": "15x100", "adds": {"width": 10}`)
  var counter = counter_with(stock, trail_file)
  expect counter.press("{down.repeat(front_rotor)}{enter}")[6..9] == [
    "Fits that force another change (1)",
    "180 mm Center Lock rotor 190.50",
    "Change the front wheel to Front wheel, 15x110, Center Lock.",
  ]

  // There's no line about other ways.
  expect counter.press("{down}{down}{enter}")[..2]
    == ["Total price 190.50", "Fit 180 mm Center Lock rotor."]
  expect spares_for(seatpost, stock) == spares_for(seatpost)
}

test "a spare that's sold out says so, and not that it needs another wheel" {
  expect spares_for(front_rotor).last_items(2) == ["203 mm Center Lock rotor", "Sold out."]
}

test "spares that are sold out keep their places, and an adapter's shortage is still named" {
  fewer_rotors = emptied(emptied(stock_file, "180 mm 6-bolt rotor"), "220 mm 6-bolt rotor")
  stock = emptied(fewer_rotors, "+23 mm brake adapter")
  expect spares_for(front_rotor, stock).last_items(11) == [
    "Ruled out (5)",
    "160 mm 6-bolt rotor",
    "The front rotor's diameter is 160, and the bike allows 180 to 203.",
    "180 mm 6-bolt rotor",
    "Sold out.",
    "203 mm 6-bolt rotor",
    "Not enough in stock: +23 mm brake adapter.",
    "220 mm 6-bolt rotor",
    "Sold out.",
    "203 mm Center Lock rotor",
    "Sold out.",
  ]
}

test "if there's room for one of two spacers, the one that's nearer the frame stays" {
  spacer =
    `"point": "steerer", "fits": "tapered", "offers": "tapered", "adds": {"axle to crown": 8}`
  bike = with_steerer_adapters(
    `{"name": "Lower spacer", `
      + spacer
      + `}, `
      + `{"name": "Upper spacer", "stacks_on": ["Lower spacer"], `
      + spacer
      + `}`
  )
  expect spares_for(bike_fork, bike: bike)[..3] == [
    "Direct fits (1)",
    "Trail fork, 150 mm 549.00",
    "Take off Upper spacer. Take off +20 mm brake adapter.",
  ]
}

// The downhill bike with a Center Lock front wheel, and the rider's own adapter of this name on it.
fn with_own_rotor_adapter(name: Str) -> List<u8> {
  hub = `["20x110"]}},` + "\n" + `      "offers": {"rotor mount": {"standards": `
  own = `{"name": "`
    + name
    + `", "point": "rotor mount", "fits": "Center Lock", "offers": "6-bolt"}`
  ends = `"host": "front wheel", "guest": "front rotor"`
  bike = edited(downhill_file, hub + `["6-bolt"]`, hub + `["Center Lock"]`)
  edited(bike, ends, ends + `, "adapters": ` + "[{own}]")
}

test "a rider's adapter has the limits of the stock's of that name, even if that's sold out" {
  stock = each(copy stock_file, emptied(stock_file, "Center Lock to 6-bolt adapter"))
  shown = spares_for(front_rotor, stock, with_own_rotor_adapter("Center Lock to 6-bolt adapter"))
  expect under(shown, "Direct fits") == ["203 mm 6-bolt rotor 34.00"]
  expect reason_for(shown, "220 mm 6-bolt rotor")
    == "The front rotor's diameter is 220, and Center Lock to 6-bolt adapter allows up to 203."
}

test "a rider's adapter of any other name has only what the bike's file gives it" {
  name = each("Own rotor adapter", "center lock to 6-bolt adapter", "160 mm 6-bolt rotor")
  expect under(spares_for(front_rotor, bike: with_own_rotor_adapter(name)), "Fits with adapters")
    == ["220 mm 6-bolt rotor 59.00", "Add +17 mm brake adapter."]
}

// The trail bike with a straight steerer, on the rider's own crown race that has these `adds`.
fn with_own_race(adds: Str) -> List<u8> {
  race = `{"name": "Reducer crown race", "point": "steerer", "fits": "tapered", `
    + `"offers": "straight", "adds": `
  with_straight_steerer(race + adds + "}")
}

test "a rider's adapter adds what the stock's of that name does, or its own amount if that's more" {
  (adds, height) = each((`{}`, 574), (`{"axle to crown": 1}`, 574), (`{"axle to crown": 5}`, 576))
  shown = spares_for(bike_fork, bike: with_own_race(adds))
  expect under(shown, "Direct fits") == [
    "Trail fork, 140 mm, straight steerer 329.00",
    "Trail fork, 150 mm 549.00",
    "Take off Reducer crown race. Take off +20 mm brake adapter.",
  ]
  expect reason_for(shown, "Enduro fork, 160 mm, straight steerer")
    == "The fork's axle to crown is {height} with adapters, and the bike allows 541 to 571."
}

test "a bike is flagged if it arrives beyond a limit by what the stock says of its adapter" {
  var counter = counter_with(stock_file, edited(with_own_race(`{}`), "551", "571"))
  expect counter.press("")[0]
    == "Any repair also has to put this right. "
      + "The fork's axle to crown is 574 with adapters, and the bike allows 541 to 571."
}

// Presses Space on each of these components in turn.
fn Counter.mark(edit self, marked: [Size]) -> List<Text> {
  @press(marked.map(component => "{home}{down.repeat(component)} ").join(""))
}

fn marked_rows(shown: [Text]) -> List<Text> { shown.filter(line => line.ends_with(" broken")) }

fn Counter.highlighted(edit self) -> Text { ui.highlighted_text(render(edit @session, edit @app)) }

// Goes down the list to this spare, and presses Enter.
fn Counter.choose(edit self, name: Str) -> List<Text> {
  _ = @press(home)
  for _ in 0..@app.list().rows.size {
    if @highlighted().trim().starts_with("{name}  ") { return @press(enter) }
    _ = @press(down)
  }

  panic("{name} isn't on offer")
}

// Returns the lines under this heading, up to the next.
fn under(shown: [Text], heading: Str) -> List<Text> {
  at = shown.find_where(line => line.starts_with("{heading} (")) else panic("there's no {heading}")
  below = shown[at + 1..]
  copy below[..below.find_where(line => line.ends_with(")")) else below.size]
}

fn reason_for(shown: [Text], name: Str) -> Text {
  spares = under(shown, "Ruled out")
  spares[(spares.find(name) else panic("{name} isn't ruled out")) + 1]
}

test "Space marks and unmarks the selected component, and the key help says so" {
  var counter = counter_with(stock_file, trail_file)
  expect screen_after([enter]).lines().last()?.contains("mark or unmark") == true
  expect marked_rows(counter.mark([shifter, bike_fork]))
    == ["fork Trail fork, 140 mm broken", "shifter Summit 12-speed shifter broken"]
  expect marked_rows(counter.mark([bike_fork])) == ["shifter Summit 12-speed shifter broken"]
}

test "one mark opens that component as if it were selected, whichever row is" {
  component = each(bike_frame, bike_fork, front_rotor)
  after: List<Str> = each([], [enter])
  keys = "{enter}{down.repeat(component)} {end}{enter}"
  expect frame_after(sample_app(), [keys[..]] + after).text()
    == trail_frame(component, after).text()
}

test "a derailleur and a shifter are chosen in turn, and Esc undoes a choice" {
  var counter = counter_with(stock_file, trail_file)
  _ = counter.mark([shifter, derailleur])
  derailleurs = counter.press("{home}{down}{enter}")
  expect derailleurs == [
    "Part 1 of 2",
    "Replacing Summit 12-speed derailleur, 2022",
    "Direct fits (2)",
    "Ridge 12-speed derailleur 106.00",
    "Then Ridge 12-speed shifter for the shifter.",
    "Summit 12-speed derailleur 150.00",
    "Then Summit 12-speed shifter for the shifter.",
    "Fits with adapters (0)",
    "Fits that force another change (0)",
    "Ruled out (1)",
    "Gravity 7-speed derailleur",
    "At the gears, the cassette has 12-speed and the derailleur has 7-speed.",
  ]
  expect counter.choose("Ridge 12-speed derailleur") == [
    "Part 2 of 2",
    "Chosen: Ridge 12-speed derailleur for the derailleur.",
    "Replacing Summit 12-speed shifter",
    "Direct fits (1)",
    "Ridge 12-speed shifter 106.00",
    "Fits with adapters (0)",
    "Fits that force another change (0)",
    "Ruled out (1)",
    "Summit 12-speed shifter",
    "At the cable, the derailleur has Ridge 12 and the shifter has Summit 12.",
  ]
  expect counter.press(escape) == derailleurs and counter.highlighted().contains("Ridge")

  shifters = counter.choose("Summit 12-speed derailleur")
  expect under(shifters, "Direct fits") == ["Summit 12-speed shifter 150.00"]
  expect under(shifters, "Ruled out")[0] == "Ridge 12-speed shifter"
  expect counter.press(enter)[0] == "Total price 150.00" and counter.press(escape) == shifters
  expect counter.press(escape) == derailleurs and counter.highlighted().contains("Summit")
  expect marked_rows(counter.press(escape)).size == 2
}

test "a wheel isn't sold with an adapter for a rotor that's broken too" {
  var counter = counter_with(stock_file, trail_file)
  _ = counter.mark([front_wheel, front_rotor])
  expect counter.press(enter)[2..] == [
    "Direct fits (1)",
    "Front wheel, 15x110, Center Lock 190.50",
    "Then 180 mm Center Lock rotor for the front rotor.",
    "Fits with adapters (2)",
    "Front wheel, 15x100, 6-bolt 165.00",
    "Then 180 mm 6-bolt rotor for the front rotor.",
    "Add Front Boost spacer kit.",
    "Front wheel, 15x100, Center Lock 174.50",
    "Then 180 mm Center Lock rotor for the front rotor.",
    "Add Front Boost spacer kit.",
    "Fits that force another change (0)",
    "Ruled out (1)",
    "Front wheel, 20x110, Center Lock",
    "At the axle, the fork has 15x110 and the front wheel has 20x110.",
  ]

  rotors = counter.choose("Front wheel, 15x100, Center Lock")
  expect rotors[3..13] == [
    "Direct fits (0)",
    "Fits with adapters (3)",
    "180 mm Center Lock rotor 174.50",
    "Add Front Boost spacer kit.",
    "180 mm 6-bolt rotor 187.50",
    "Add Front Boost spacer kit. Add Center Lock to 6-bolt adapter.",
    "203 mm 6-bolt rotor 207.50",
    "Add Front Boost spacer kit. Add Center Lock to 6-bolt adapter. Add +23 mm brake adapter.",
    "Fits that force another change (0)",
    "Ruled out (3)",
  ]
  expect rotors.last_items(2) == ["203 mm Center Lock rotor", "Sold out."]
}

test "the same rotor at both ends is fitted twice, and fetched once" {
  var counter = counter_with(stock_file, trail_file)
  _ = counter.mark([front_rotor, rear_rotor])
  expect under(counter.press(enter), "Direct fits")
    == ["180 mm 6-bolt rotor 52.00", "Then 160 mm 6-bolt rotor for the rear rotor."]
  expect under(counter.choose("180 mm 6-bolt rotor"), "Fits with adapters")[0]
    == "180 mm 6-bolt rotor 68.00"
  expect counter.choose("180 mm 6-bolt rotor")[..8] == [
    "Total price 68.00",
    "Fit 180 mm 6-bolt rotor as the front rotor.",
    "Fit 180 mm 6-bolt rotor as the rear rotor.",
    "Add +20 mm brake adapter.",
    "Bins to visit",
    "A1 1 x +20 mm brake adapter 12.00",
    "B1 2 x 180 mm 6-bolt rotor 56.00",
    "Connections",
  ]
  expect render(edit counter.session, edit counter.app)
    .text()
    .lines()[0]
    .contains("Ana's trail bike: front rotor, rear rotor")

  _ = counter.press("p")
  slip = """
    Ana's trail bike: front rotor, rear rotor

    Bin  Qty  Item                  Price
    A1     1  +20 mm brake adapter  12.00
    B1     2  180 mm 6-bolt rotor   56.00
              Total                 68.00

    """
  expect counter.app.printout == slip
}

test "the last of a rotor or an adapter isn't sold twice" {
  last_rotor = with_quantity(stock_file, "180 mm 6-bolt rotor", 1)
  stock = with_quantity(last_rotor, "+23 mm brake adapter", 1)
  var counter = counter_with(stock, trail_file)
  _ = counter.mark([front_rotor, rear_rotor])
  _ = counter.press(enter)
  after_180 = counter.choose("180 mm 6-bolt rotor")
  expect under(after_180, "Ruled out")[..2]
    == ["180 mm 6-bolt rotor", "Not enough in stock: 180 mm 6-bolt rotor."]
  expect under(after_180, "Fits with adapters")[0] == "203 mm 6-bolt rotor 88.00"

  _ = counter.press(escape)
  after_203 = counter.choose("203 mm 6-bolt rotor")
  expect under(after_203, "Ruled out")[..2]
    == ["203 mm 6-bolt rotor", "Not enough in stock: +23 mm brake adapter."]
  expect under(after_203, "Fits with adapters").filter(line => not line.starts_with("Add "))
    == ["160 mm 6-bolt rotor 72.00", "180 mm 6-bolt rotor 88.00"]
}

test "a repair of two parts may force one more change, but not two" {
  var counter = counter_with(stock_file, downhill_file)
  _ = counter.mark([cassette, derailleur])
  expect counter.press(enter)[2..] == [
    "Direct fits (1)",
    "7-speed 11-25 cassette, HG 121.00",
    "Then Gravity 7-speed derailleur for the derailleur.",
    "Fits with adapters (0)",
    "Fits that force another change (2)",
    "12-speed 11-50 cassette, HG 185.00",
    "Then Ridge 12-speed derailleur for the derailleur.",
    "Change the shifter to Ridge 12-speed shifter.",
    "12-speed 11-52 cassette, HG 245.00",
    "Then Summit 12-speed derailleur for the derailleur.",
    "Change the shifter to Summit 12-speed shifter.",
    "Ruled out (1)",
    "12-speed 10-50 cassette, XD",
    "At the freehub, the rear wheel has HG and the cassette has XD.",
  ]

  // There's no line about other ways.
  _ = counter.choose("12-speed 11-50 cassette, HG")
  expect counter.choose("Ridge 12-speed derailleur")[..4] == [
    "Total price 185.00",
    "Fit 12-speed 11-50 cassette, HG as the cassette.",
    "Fit Ridge 12-speed derailleur as the derailleur.",
    "Change the shifter to Ridge 12-speed shifter.",
  ]
}

test "a fifth mark is refused, and the message goes when the selection or the marks change" {
  var counter = counter_with(stock_file, trail_file)
  four = counter.mark([bike_fork, front_wheel, front_rotor, seatpost])
  expect counter.mark([shifter]) == ["Four at most."] + four
  expect counter.press(down) == four
  expect marked_rows(counter.press(" ")).size == 3
  expect marked_rows(counter.press("{up} ")).has("shifter Summit 12-speed shifter broken")
}

test "four parts are repaired together, and a direct fit goes before a cheaper repair" {
  var counter = counter_with(stock_file, trail_file)
  _ = counter.mark([bike_fork, front_wheel, front_rotor, seatpost, shifter])
  var shown = counter.press(enter)
  expect shown[0] == "Part 1 of 4"
  expect under(shown, "Direct fits") == [
    "Trail fork, 150 mm 908.50",
    "Then Front wheel, 15x110, Center Lock for the front wheel.",
    "Then 180 mm Center Lock rotor for the front rotor.",
    "Then Dropper post, 31.6, 150 mm for the seatpost.",
    "Take off +20 mm brake adapter.",
  ]
  expect under(shown, "Ruled out") == [
    "Enduro fork, 160 mm, straight steerer",
    "The fork's axle to crown is 574 with adapters, and the bike allows 541 to 571.",
  ]

  choices = [
    "Trail fork, 140 mm, straight steerer",
    "Front wheel, 15x100, 6-bolt",
    "180 mm 6-bolt rotor",
    "Dropper post, 30.9, 125 mm",
  ]
  for name in choices {
    expect under(shown, "Fits with adapters").has("{name} 655.50")
    shown = counter.choose(name)
  }

  expect shown[0] == "Total price 655.50"
  expect shown[8..17] == [
    "Bins to visit",
    "A10 1 x Front Boost spacer kit 18.00",
    "A11 1 x Reducer crown race 15.00",
    "A12 1 x 31.6 to 30.9 shim 7.50",
    "B1 1 x 180 mm 6-bolt rotor 28.00",
    "F1 1 x Trail fork, 140 mm, straight steerer 329.00",
    "S1 1 x Dropper post, 30.9, 125 mm 139.00",
    "W1 1 x Front wheel, 15x100, 6-bolt 119.00",
    "Connections",
  ]
}

test "a spare that breaks a limit of the bike says so on every list, though nothing joins it" {
  entry = `{"name": "+60 mm brake adapter", "point": "brake mount", "bin": "A2", "price": 19.00, `
    + `"quantity": 1,`
    + "\n"
    + `      "fits": "PM 160", "offers": "PM 220"},`
  var counter = counter_with(edited(stock_file, entry, ""), trail_file)
  marks: List<Size> = each([front_rotor], [front_rotor, cassette], [front_wheel, front_rotor])
  _ = counter.mark(marks)
  var shown = counter.press(enter)
  if marks[0] == front_wheel { shown = counter.press(enter) }
  expect reason_for(shown, "220 mm 6-bolt rotor")
    == "The front rotor's diameter is 220, and the bike allows 180 to 203."
}

test "Sold out comes before a limit of the bike, and the limit before a mismatch" {
  shown = spares_for(front_rotor, emptied(stock_file, "160 mm 6-bolt rotor"), downhill_file)
  expect reason_for(shown, "160 mm 6-bolt rotor") == "Sold out."
  expect reason_for(shown, each("180 mm 6-bolt rotor", "180 mm Center Lock rotor"))
    == "The front rotor's diameter is 180, and the bike allows no less than 203."
}

// Has this many versions of each sample part. Version n costs n more, and weighs n.
fn weighed_stock(versions: Size) -> Stock {
  sample = Stock.read(stock_file)
  var spares = List<(Part, Shelf)>()
  for n in 0..versions {
    for part in sample.parts {
      var version = Part { ..part.value, name: "{part.name} v{n}" }
      version.measures["weight"] = Measure.units(n * 1000)
      listed = worlds.shelved(part.shelf)
      spares.push((version, Shelf { ..listed, price: listed.price + Price.units(n * 100) }))
    }
  }

  Stock.of(spares, sample.adapters.map(each => (each.value, worlds.shelved(each.shelf))))
}

test "a later spare is the cheapest version that a limit on its weight allows" {
  last = `"max": 260}`
  bike =
    edited(trail_file, last, last + `, {"component": "cassette", "measure": "weight", "min": 5}`)
  app = App.new(weighed_stock(20), [Bike.read(bike)])
  var counter = Counter { app, session: ui.Session.new((160, 50)) }
  _ = counter.mark([front_rotor, rear_rotor, cassette, derailleur])
  expect counter.press(enter)[2..7] == [
    "Direct fits (20)",
    "180 mm 6-bolt rotor v0 245.00",
    "Then 160 mm 6-bolt rotor v0 for the rear rotor.",
    "Then 12-speed 11-50 cassette, HG v5 for the cassette.",
    "Then Summit 12-speed derailleur v0 for the derailleur.",
  ]
}

test "a spare that nothing completes is ruled out, and a kind that's sold out opens no list" {
  no_ridge = emptied(stock_file, "Ridge 12-speed shifter")
  var counter = counter_with(no_ridge, trail_file)
  _ = counter.mark([derailleur, shifter])
  expect under(counter.press(enter), "Ruled out")[..2]
    == ["Ridge 12-speed derailleur", "Nothing in stock completes the repair with it."]

  counter = counter_with(emptied(no_ridge, "Summit 12-speed shifter"), trail_file)
  marked = counter.mark([derailleur, shifter])
  expect counter.press(enter) == ["The stock has no shifter."] + marked

  // The frame is first on the bike, though it's marked last.
  _ = counter.mark([bike_frame])
  expect counter.press(enter)[0] == "The stock has no frame."

  // By itself, the shifter opens as it always has.
  _ = counter.mark([bike_frame, derailleur])
  expect counter.press(enter).last() == "Sold out."
}

test "a kind that's unlisted opens no list, and leaving the bike clears its marks" {
  var counter = Counter { app: sample_app(), session: ui.Session.new((160, 50)) }
  unmarked = counter.press(enter)
  marked = counter.mark([bike_frame, bike_fork])
  expect marked_rows(marked).size == 2
  expect counter.press(enter) == ["The stock has no frame."] + marked

  _ = counter.mark([bike_frame])
  expect counter.press(enter)[1..] == spares_for(bike_fork)
  _ = counter.press(escape)
  expect counter.press(" {enter}")[0] == "The stock has no frame."
  _ = counter.press(escape)
  expect counter.press(enter) == unmarked
}

// Reads the list that's shown and all that it leads to, and comes back to it each time by Esc.
// `chosen` has the spares that were chosen by keys. Returns how many ways it opened.
fn Counter.read_lists(
  edit self,
  bike: Bike,
  stock: Stock,
  job: Job,
  chosen: [Frozen<Part>],
) -> Int {
  findings = search.find(Frozen.of(bike), stock, job)
  shown = @press("")
  step = chosen.size
  expect shown[..=step]
    == ["Part {step + 1} of {job.broken.size}"] + List.filled_by(
      step,
      n => "Chosen: {chosen[n].name} for the {bike.components[job.broken[n]]}.",
    )
  expect shown.filter(line => line.starts_with("part ") or line.ends_with(")")) == listing(findings)
  check_sold_out(shown, stock, bike.fitted.parts[job.broken[step]].kind)

  var opened = 0
  for found in findings.replacements.sorted_by(each => Int(each.group)) {
    best = found.ways[0].build
    line = "{found.part.name} {reading.total(best)}"
    below = shown[(shown.find(line) else panic("{line} isn't listed")) + 1..]
    later =
      job.broken[step + 1..].map(at => "Then {best.parts[at].name} for the {bike.components[at]}.")
    expect below[..later.size] == later and not below[later.size].starts_with("Then ")
    work = reading.work(bike, best, job.broken).filter(each => not each.starts_with("Fit "))
    expect work.all(sentence => below[later.size].contains(sentence))

    if later.is_empty() {
      for at, way in found.ways {
        expect job.broken.map(each => way.build.parts[each]) == chosen + [found.part]
        check_offer_screen(@press(if at == 0 { enter } else { right }), bike, way.build, job.broken)
        check_slip(@app, bike, way.build, job.broken)
        opened += 1
      }
    } else {
      _ = @press(enter)
      opened += @read_lists(bike, stock, job.choosing(found.part), chosen + [found.part])
    }

    expect @press(escape) == shown and @highlighted().trim().starts_with("{found.part.name} ")
    _ = @press(down)
  }

  opened
}

fn read_crash(shape: Shape, seed: u64) -> Int {
  (bike, stock, broken) = worlds.crash(shape, seed)
  var counter = Counter { app: App.new(stock, [bike]), session: ui.Session.new((240, 80)) }
  marked = counter.mark(broken.reversed())
  shown = counter.press(enter)
  for component in broken {
    kind = bike.fitted.parts[component].kind
    if not stock.parts.any(part => part.kind == kind and part.shelf?.quantity != 0) {
      expect shown.filter(line => line != "The stock has no {kind}.") == marked and shown != marked
      return 0
    }
  }

  opened = counter.read_lists(model.in_full(bike, stock), stock, Job.new(bike, broken), [])
  expect counter.press(escape) == marked
  opened
}

test "after any choices, every screen and slip says just what the search found" (
  shape: Shape,
  seed: u64,
) {
  set_time_limit(120s)
  _ = read_crash(shape, seed)
}

test "the same holds in fixed crashes, where many repairs are opened" {
  set_time_limit(120s)
  shape = each(Shape.all)
  expect List.filled_by(40, seed => read_crash(shape, u64(seed))).sum() >= 50
}

const trail = 0
const downhill = 1

fn two_bikes(stock: [u8] = stock_file) -> Counter {
  app = App.new(Stock.read(stock), [Bike.read(trail_file), Bike.read(downhill_file)])
  Counter { app, session: ui.Session.new((160, 50)) }
}

// From the list of bikes, opens the first list of spares for these components.
fn Counter.open_spares(edit self, bike: Size, broken: [Size]) -> List<Text> {
  _ = @press("{home}{down.repeat(bike)}{enter}")
  if broken is [only] { return @press("{down.repeat(only)}{enter}") }
  _ = @mark(broken)
  @press(enter)
}

// From the list of bikes, opens the repair that has these spares.
fn Counter.open_repair(edit self, bike: Size, broken: [Size], spares: [Str]) {
  _ = @open_spares(bike, broken)
  for name in spares { _ = @choose(name) }
}

fn Counter.keep(edit self, bike: Size, broken: [Size], spares: [Str]) -> List<Text> {
  @open_repair(bike, broken, spares)
  @press("k")
}

fn Counter.print(edit self) -> Text {
  _ = @press("p")
  expect @session.has_quit()
  @app.printout else panic("nothing was printed")
}

fn key_help(frame: tui.Frame) -> Text {
  frame.text().lines().last_items(1)[0].words().list().join(" ")
}

test "k goes to the list of bikes, where that bike is selected and has its total" {
  var counter = two_bikes()
  expect counter.keep(downhill, [front_rotor], ["203 mm 6-bolt rotor"])
    == ["Ana's trail bike", "Hire bike 7, downhill kept 34.00"]
  expect counter.highlighted().contains("Hire bike 7")
  expect counter.keep(trail, [rear_rotor], ["180 mm 6-bolt rotor"])
    == ["Ana's trail bike kept 40.00", "Hire bike 7, downhill kept 34.00"]
  expect counter.highlighted().contains("Ana's trail bike")
}

test "k keeps the way that's shown, and goes to the list even of one bike" {
  var counter = counter_with(stock_file, trail_file)
  _ = counter.press("{down.repeat(front_rotor)}{enter}")
  _ = counter.choose("180 mm Center Lock rotor")
  expect counter.press("{right}k") == ["Ana's trail bike kept 190.50"]
  slip = """
    Ana's trail bike: front rotor

    Bin  Qty  Item                               Price
    B3     1  180 mm Center Lock rotor           31.50
    W1     1  Front wheel, 15x110, Center Lock  159.00
              Total                             190.50

    """
  expect counter.print() == slip
}

test "keeping clears the marks, and a kept repair stays until another replaces it" {
  var counter = two_bikes()
  rows =
    counter.keep(trail, [front_rotor, rear_rotor], ["180 mm 6-bolt rotor", "160 mm 6-bolt rotor"])
  expect rows == ["Ana's trail bike kept 52.00", "Hire bike 7, downhill"]
  expect marked_rows(counter.press(enter)).is_empty()

  _ = counter.press("{down.repeat(shifter)}{enter}")
  expect counter.choose("Summit 12-speed shifter")[0] == "Total price 41.00"
  for _ in 0..2 { _ = counter.press(escape) }
  expect counter.press(escape) == rows

  counter.open_repair(trail, [shifter], ["Summit 12-speed shifter"])
  if each(false, true) {
    expect counter.press("k") == ["Ana's trail bike kept 41.00", "Hire bike 7, downhill"]
  }

  slip = """
    Ana's trail bike: shifter

    Bin  Qty  Item                     Price
    D5     1  Summit 12-speed shifter  41.00
              Total                    41.00

    """
  expect counter.print() == slip
}

test "d drops the selected bike's repair, and no other" {
  var counter = two_bikes()
  expect counter.press("pd") == ["Ana's trail bike", "Hire bike 7, downhill"]
  expect not counter.session.has_quit() and counter.app.printout is none
  _ = counter.keep(trail, [rear_rotor], ["160 mm 6-bolt rotor"])
  _ = counter.keep(downhill, [cassette], ["7-speed 11-25 cassette, HG"])
  rows = counter.press("{up}d")
  expect rows == ["Ana's trail bike", "Hire bike 7, downhill kept 32.00"]
  expect counter.press("d") == rows
  slip = """
    Hire bike 7, downhill: cassette

    Bin  Qty  Item                        Price
    D2     1  7-speed 11-25 cassette, HG  32.00
              Total                       32.00

    """
  expect counter.print() == slip
}

test "a long name leaves room for what's kept" {
  bike = Bike { ..Bike.read(trail_file), name: "long ".repeat(30) }
  keys = "{down.repeat(rear_rotor)}{enter}{enter}k"
  expect content(frame_after(App.new(Stock.read(stock_file), [bike]), [keys[..]]))[0]
    .ends_with("… kept 24.00")
}

test "the key help has each key just where it does something, and fits in 80 columns" {
  expect key_help(frame_after(sample_app(), [])) == "enter open q quit"
  expect key_help(trail_frame(front_rotor, [down, down, enter]))
    == "left previous way right next way k keep p print and quit escape back q quit"
  expect key_help(trail_frame(front_rotor, [enter, "k"]))
    == "enter open d drop p print and quit q quit"
  expect key_help(trail_frame(front_rotor, [enter, "k", down]))
    == "enter open p print and quit q quit"
  expect key_help(trail_frame(front_rotor, [enter, "k", "d"])) == "enter open q quit"
}

// Goes back from a first list of spares to the list of bikes.
fn Counter.leave(edit self) -> List<Text> {
  _ = @press(escape)
  @press(escape)
}

test "the last of a spare isn't offered while it's kept for another bike, and isn't sold out" {
  var counter = two_bikes(with_quantity(stock_file, "180 mm 6-bolt rotor", 1))
  _ = counter.keep(trail, [front_rotor], ["180 mm 6-bolt rotor"])
  shown = counter.open_spares(downhill, [rear_rotor])
  expect under(shown, "Direct fits").is_empty()
  expect under(shown, "Ruled out")[2..4]
    == ["180 mm 6-bolt rotor", "Not enough in stock: 180 mm 6-bolt rotor."]
  check_sold_out(shown, counter.app.stock, "rotor")
}

test "the last of a spare is still offered to the bike that it's kept for, and to all once it's free" {
  var counter = two_bikes(with_quantity(stock_file, "180 mm 6-bolt rotor", 1))
  offered: List<Text> = ["180 mm 6-bolt rotor 28.00"]
  _ = counter.keep(trail, [front_rotor], ["180 mm 6-bolt rotor"])
  expect under(counter.open_spares(trail, [front_rotor]), "Direct fits") == offered
  _ = counter.leave()

  is_dropped = each(true, false)
  _ = if is_dropped {
    counter.press("d")
  } else {
    counter.keep(trail, [shifter], ["Summit 12-speed shifter"])
  }

  expect under(counter.open_spares(downhill, [rear_rotor]), "Direct fits") == offered
}

test "if the last adapter is kept, another bike gets a second part, which stays as it was kept" {
  stock = Stock.of(
    [(rotor(180, "6-bolt"), shelf(30, quantity: 2)), (fork("boost", "PM180"), shelf(500))],
    [(adapter("brake", "PM160", "PM180"), shelf(12))],
  )
  app = App.new(stock, [front_end(), front_end()])
  var counter = Counter { app, session: ui.Session.new((160, 50)) }
  for bike in 0..2 { _ = counter.keep(bike, [the_rotor], ["180 6-bolt rotor"]) }
  expect counter.press("") == ["Front end kept 42.00", "Front end kept 530.00"]
  expect counter.press("{up}d") == ["Front end", "Front end kept 530.00"]
  expect counter.keep(1, [the_rotor], ["180 6-bolt rotor"]) == ["Front end", "Front end kept 42.00"]
}

test "a second part that's kept is no other bike's spare, second part or later choice" {
  app = App.new(
    Stock.read(stock_file),
    [trail_file, trail_file, downhill_file].map(file => Bike.read(file)),
  )
  var counter = Counter { app, session: ui.Session.new((160, 50)) }
  expect counter.keep(0, [shifter], ["Ridge 12-speed shifter"])[0] == "Ana's trail bike kept 106.00"
  ridge = "Ridge 12-speed derailleur"
  expect under(counter.open_spares(1, [derailleur, shifter]), "Ruled out")[..2]
    == [ridge, "Not enough in stock: {ridge}."]
  _ = counter.leave()
  expect under(counter.open_spares(1, [shifter]), "Ruled out")[0] == "Ridge 12-speed shifter"
  _ = counter.leave()
  expect under(
    counter.open_spares(2, [cassette, derailleur]),
    "Fits that force another change",
  )[..2]
    == ["12-speed 11-50 cassette, HG 229.00", "Then Summit 12-speed derailleur for the derailleur."]
}

test "a spare that's all kept says there isn't enough, and not that it needs another wheel" {
  var counter = two_bikes(with_quantity(stock_file, "180 mm Center Lock rotor", 1))
  name = "180 mm Center Lock rotor"
  _ = counter.keep(trail, [front_rotor], [name])
  expect counter.open_spares(downhill, [rear_rotor]).last_items(4)
    == [name, "Not enough in stock: {name}.", "203 mm Center Lock rotor", "Sold out."]
}

test "a spare that's all kept says so, even if it breaks a limit of the bike" {
  var counter = two_bikes(with_quantity(stock_file, "180 mm 6-bolt rotor", 1))
  name = "180 mm 6-bolt rotor"
  _ = counter.keep(trail, [front_rotor], [name])
  expect reason_for(counter.open_spares(downhill, [front_rotor]), name)
    == "Not enough in stock: {name}."
}

test "a marked kind that's all kept for another bike still opens its list" {
  app = App.new(Stock.read(emptied(stock_file, "Ridge 12-speed shifter")), [
    Bike.read(trail_file),
    Bike.read(trail_file),
  ])
  var counter = Counter { app, session: ui.Session.new((160, 50)) }
  _ = counter.keep(0, [shifter], ["Summit 12-speed shifter"])
  expect under(counter.open_spares(1, [derailleur, shifter]), "Ruled out")[..2]
    == ["Summit 12-speed derailleur", "Nothing in stock completes the repair with it."]
}

test "two bikes that take the same item have one line for it on the last slip" {
  var counter = two_bikes()
  _ = counter.keep(trail, [front_rotor], ["180 mm 6-bolt rotor"])
  expect counter.keep(downhill, [rear_rotor], ["180 mm 6-bolt rotor"])
    == ["Ana's trail bike kept 28.00", "Hire bike 7, downhill kept 28.00"]
  last = """
    All bikes

    Bin  Qty  Item                 Price
    B1     2  180 mm 6-bolt rotor  56.00
              Total                56.00

    """
  expect counter.print().ends_with(last)
}

test "the slips are in the order of the bikes, and the last is in the order of the bins" {
  var counter = two_bikes()
  _ = counter.keep(downhill, [seatpost], ["Rigid post, 27.2"])
  counter.open_repair(
    trail,
    [derailleur, shifter],
    ["Ridge 12-speed derailleur", "Ridge 12-speed shifter"],
  )
  slips = """
    Ana's trail bike: derailleur, shifter

    Bin  Qty  Item                        Price
    D3     1  Ridge 12-speed derailleur   74.00
    D5     1  Ridge 12-speed shifter      32.00
              Total                      106.00

    Hire bike 7, downhill: seatpost

    Bin  Qty  Item               Price
    A12    1  30.9 to 27.2 shim   7.50
    S2     1  Rigid post, 27.2   25.00
              Total              32.50

    All bikes

    Bin  Qty  Item                        Price
    A12    1  30.9 to 27.2 shim            7.50
    D3     1  Ridge 12-speed derailleur   74.00
    D5     1  Ridge 12-speed shifter      32.00
    S2     1  Rigid post, 27.2            25.00
              Total                      138.50

    """
  expect counter.print() == slips
}

// A repair that was kept by keys.
data Choice { title: Text, build: Build }

// From the list of bikes, tries a random repair and comes back. Returns it if there was one to
// keep. Each list has to be what a workshop would show if it had only what's `available`.
fn Counter.keep_any(
  edit self,
  edit rng: Rng,
  bike_at: Size,
  available: Stock,
  edit met: Map<Text, Int>,
) -> Choice? {
  (bike, stock) = (@app.bikes[bike_at], @app.stock)
  broken = Set.of(List.filled_by(2, _ => Size(rng.below(bike.components.size)))).keys().sorted()
  var job = Job.new(bike, broken), shown = @open_spares(bike_at, broken)
  is_missing = broken.size > 1 and broken.any(at => {
    stock.parts.all(part => part.kind != bike.fitted.parts[at].kind or part.shelf?.quantity == 0)
  })

  expect (@app.screen is :components) == is_missing
  while @app.screen is :spares {
    findings = search.find(bike, available, job)
    expect shown.filter(line => line.starts_with("part ") or line.ends_with(")"))
      == listing(findings)
    check_sold_out(shown, stock, bike.fitted.parts[job.current].kind)
    if listing(findings) != listing(search.find(bike, stock, job)) { met.increment("a shortage") }

    found = rng.choice(findings.replacements) else break
    shown = @choose(found.part.name)
    if job.is_last() {
      way = rng.below(found.ways.size)
      _ = @press("{right.repeat(way)}k")
      return Choice { title: heading(bike, broken), build: found.ways[way].build }
    }

    job = job.choosing(found.part)
  }

  while @app.screen is not :bikes { _ = @press(escape) }
  none
}

fn check_slips(app: App, chosen: [Choice], edit met: Map<Text, Int>) {
  together = reading.all_items(chosen.map(each => each.build))
  var slips = chosen.map(each => (each.title, reading.items(each.build)))
  if chosen.size > 1 { slips.push(("All bikes", together)) }
  if together.size < chosen.sum(each => reading.items(each.build).size) {
    met.increment("an item for two bikes")
  }

  var lines = printed_lines(app) + [""]
  for (title, items) in slips {
    check_lines(lines[..items.size + 4], title, items)
    expect lines[items.size + 4] == ""
    lines.remove_range(0, items.size + 5)
  }

  expect lines.is_empty()

  // Nobody is sent to a bin for more than it holds.
  shelves = app.stock.parts.map(part => (part.name, part.shelf))
    + app.stock.adapters.map(each => (each.name, each.shelf))
  for item in together {
    expect shelves.any(((name, held)) => {
      name == item.name and held is some(it) and it.bin == item.bin and item.count <= it.quantity
    })
  }
}

// Keeps, replaces and drops repairs for three bikes, two of which want the same things.
fn serve_riders(shape: Shape, seed: u64, edit met: Map<Text, Int>) {
  (first, stock, _) = worlds.crash(shape, seed)
  loaded = [first, worlds.workshop(shape, seed +% 1).0, Bike { ..first, name: "Twin" }]
  var counter = Counter { app: App.new(stock, loaded), session: ui.Session.new((160, 50)) }
  var rng = random.new(seed), chosen: List<Choice?> = [none, none, none]
  for _ in 0..12 {
    at = rng.below(loaded.size)
    others = (chosen[..at] + chosen[at + 1..]).filter_map(each => each?.build)
    if rng.chance(0.15) {
      _ = counter.press("{home}{down.repeat(at)}d")
      if chosen[at] is not none { met.increment("dropped") }
      chosen[at] = none
    } else if counter.keep_any(edit rng, at, reading.stock_after(stock, others), edit met)
        is some(choice) {
      if chosen[at] is not none { met.increment("replaced") }
      chosen[at] = choice
    }

    expect counter.press("") == List.filled_by(loaded.size, n => match chosen[n] {
      some(choice) => "{loaded[n].name} kept {reading.total(choice.build)}"
      none => "{loaded[n].name}"
    })

    made = chosen.filter_map(each => each)
    if not made.is_empty() { check_slips(counter.app, made, edit met) }
  }
}

test "whatever is kept, replaced or dropped, the lists, rows and slips agree with the stock" (
  shape: Shape,
  seed: u64,
) {
  set_time_limit(120s)
  var met = Map<Text, Int>()
  serve_riders(shape, seed, edit met)
}

test "the same holds for fixed groups of riders, who often want the same things" {
  set_time_limit(120s)
  var met = Map<Text, Int>()
  shape = each(Shape.all)
  for seed in 0..40 { serve_riders(shape, u64(seed), edit met) }
  expect met.size == 4 and met.all((_, count) => count >= 5)
}
