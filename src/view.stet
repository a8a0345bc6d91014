// What the screen shows, and what each key does.
import extra/term_ui as ui
import extra/tui { Run, Style }
import ./app { App, Notice, Row }
import ./bike { Bike }
import ./explain { Chain, Piece }
import ./job { Job }
import ./offer { Offer }
import ./parts { Money, price_text }
import ./pick_list
import ./rules
import ./search { Group }

const warning = Style { color: :red, bold: true }
const strong = Style { bold: true }
const from_stock = Style { color: :cyan, bold: true }
const muted = Style { dim: true }

const mark = "broken"

// The last is for the marks, and only takes up room while there are some.
const component_columns = [
  ui.TableColumn { title: "Component", width: :percent(30) },
  ui.TableColumn { title: "Fitted now", width: :fill },
  ui.TableColumn { title: "", width: :fixed(mark.size) },
]

// This runs again after every key, so the state only changes inside a handler.
pub fn show(edit app: App) {
  match app.screen {
    :bikes => bikes(edit app)
    :components => components(edit app)
    :spares => spares(edit app)
    :offer => offer(edit app)
  }

  if app.screen != :bikes and ui.is_pressed(:escape, help: "back") { app.go_back() }
  if ui.is_pressed(:char('q'), help: "quit") { ui.quit() }
  ui.key_help()
}

fn page(title: Str, content: fn()) { ui.panel(title, height: :fill, padding: (1, 0), content) }

fn bikes(edit app: App) {
  page("Which bike?", () => {
    wanted = ui.list("bikes", app.bikes.size, app.bike_at, at => bike_row(app, at))
    app.select_bike(wanted)
    if ui.is_pressed(:enter, help: "open") { app.open_bike() }
    if app.kept[app.bike_at] is not none and ui.is_pressed(:char('d'), help: "drop") {
      app.drop_kept()
    }

    if app.has_kept() and ui.is_pressed(:char('p'), help: "print and quit") {
      print_and_quit(edit app)
    }
  })
}

// A long name is cut short, so that the price is always whole.
fn bike_row(app: App, at: Size) {
  ui.row(gap: 2, () => {
    ui.label(app.bikes[at].name, width: :fill)
    if app.kept[at] is some(chosen) {
      status = "kept {price_text(chosen.offer.cost().price)}"
      ui.label(status, width: :fixed(status.size))
    }
  })
}

fn components(edit app: App) {
  bike = app.bike()
  page("{bike.name}: what's broken?", () => {
    if rules.first_fault(bike, bike.fitted) is some(fault) {
      reason = explain.fault(bike, bike.fitted, fault)
      ui.text("Any repair also has to put this right. {reason}", style: warning)
    }

    if app.notice is some(notice) { ui.text(message(notice), style: warning) }

    wanted = ui.table_list(
      "components",
      component_columns[..if app.marks.is_empty() { 2 } else { 3 }],
      bike.components.size,
      app.component_at,
      (at, column) => match column {
        0 => ui.label(bike.components[at])
        1 => ui.label(bike.fitted.parts[at].name)
        else => if app.marks.has(at) { ui.label(mark, style: warning) }
      },
    )
    app.select_component(wanted)
    if bike.components.is_empty() { return }
    if ui.is_pressed(:char(' '), help: "mark or unmark") { app.toggle_mark() }
    if ui.is_pressed(:enter, help: "find spares") { app.open_spares() }
  })
}

fn message(notice: Notice) -> Text {
  match notice {
    :too_many_marks => "Four at most."
    :none_in_stock(kind) => "The stock has no {kind}."
  }
}

fn spares(edit app: App) {
  bike = app.bike()
  list = copy app.list()
  broken = bike.fitted.parts[list.job.current]
  page(explain.title(bike, [list.job.current]), () => {
    earlier = list.job.earlier()
    if list.job.broken.size > 1 {
      ui.label("Part {earlier.size + 1} of {list.job.broken.size}", style: strong)
    }

    for component in earlier {
      ui.text("Chosen: {explain.spare_for(bike, list.job.parts, component)}.")
    }

    ui.label("Replacing {broken.name}")
    if list.rows.is_empty() { return ui.text("\n{message(:none_in_stock(broken.kind))}") }

    // Each list has its own name, so that it doesn't start scrolled as far as the last one.
    name = "spares {list.job.current}"
    wanted =
      ui.list(name, list.rows.size, list.row_at, at => spare_row(bike, list.job, list.rows[at]))
    if wanted != list.row_at { app.select_row(wanted) }
    help = if list.job.is_last() { "open" } else { "choose" }
    if app.can_open_row() and ui.is_pressed(:enter, help: help) { app.open_row() }
  })
}

fn spare_row(bike: Bike, job: Job, row: Row) {
  match row {
    :heading(group, count) => {
      ui.label("")
      ui.label("{group?.title else "Ruled out"} ({count})", style: heading_style(group))
    }
    :fits(replacement) => {
      cheapest = replacement.ways[0]
      work = explain.other_work(cheapest, job.broken)
      ui.column(padding: (2, 0), () => {
        priced(replacement.part.name, cheapest.cost().price)
        for component in job.later() {
          note("Then {explain.spare_for(cheapest.bike, cheapest.build.parts, component)}.")
        }

        if not work.is_empty() { note(work.join(" ")) }
      })
    }
    :ruled_out(spare) => ui.column(padding: (2, 0), () => {
      ui.label(spare.part.name, style: muted)
      note(explain.reason(spare, bike, job.current))
    })
  }
}

fn offer(edit app: App) {
  page(explain.title(app.bike(), app.broken()), () => {
    ways = app.replacement().ways.size
    ui.label("Total price {price_text(app.offer().cost().price)}", style: strong)
    if ways > 1 {
      ui.label("Way {app.way_at + 1} of {ways}, each with a different second part", style: muted)
      if ui.is_pressed(:left, help: "previous way") { app.change_way(-1) }
      if ui.is_pressed(:right, help: "next way") { app.change_way(1) }
    }

    ui.scroll("way {app.way_at}", () => offer_details(app.offer(), app.broken()))
    if ui.is_pressed(:char('k'), help: "keep") { app.keep() }
    if ui.is_pressed(:char('p'), help: "print and quit") {
      app.keep()
      print_and_quit(edit app)
    }
  })
}

// src/main.stet does the printing, once the screen has closed.
fn print_and_quit(edit app: App) {
  proved require app.has_kept()

  app.prepare_printout()
  ui.quit()
}

fn offer_details(shown: Offer, broken: [Size]) {
  ui.label("")
  for sentence in explain.fitting(shown, broken) { ui.text(sentence) }
  for sentence in explain.other_work(shown, broken) { ui.text(sentence) }

  section(
    "Bins to visit",
    () => for line in pick_list.lines(shown) {
      priced("{line.pick.shelf.bin.pad_end(4)}  {line.count} x {line.pick.name}", line.price())
    },
  )
  section("Connections", () => for each in explain.chains(shown) { chain(each) })
}

fn section(title: Str, content: fn()) {
  ui.label("")
  ui.label(title, style: strong)
  ui.column(padding: (2, 0), content)
}

fn chain(shown: Chain) {
  ui.styled_text([Run { text: "At the {shown.point}: " }, piece(shown.host)])
  ui.column(
    padding: (2, 0),
    () => for link in shown.links {
      ui.styled_text([Run { text: "└─ {link.standard} ─ ", style: muted }, piece(link.piece)])
    },
  )
}

fn piece(shown: Piece) -> Run {
  if shown.is_from_stock {
    Run { text: "new {shown.name}", style: from_stock }
  } else {
    Run { text: shown.name }
  }
}

table heading_style(group: Group?) -> Style {
  some(:direct)        => Style { color: :green, bold: true }
  some(:with_adapters) => Style { color: :yellow, bold: true }
  some(:forces_change) => Style { color: :magenta, bold: true }
  none                 => warning
}

// A long name wraps, so that the price is always whole.
fn priced(name: Str, price: Money) {
  amount = price_text(price)
  ui.row(gap: 2, () => {
    ui.text(name, width: :fill)
    ui.label(amount, width: :fixed(amount.size))
  })
}

fn note(text: Str) {
  ui.column(padding: (2, 0), () => ui.text(text, style: muted))
}
