// What the screen shows, and what each key does.
import extra/term_ui as ui
import extra/tui { Style }
import ./app { App }
import ./explain
import ./rules

const warning = Style { color: :red, bold: true }

const component_columns = [
  ui.TableColumn { title: "Component", width: :percent(30) },
  ui.TableColumn { title: "Fitted now", width: :fill },
]

// This runs again after every key, so the state only changes inside a handler.
pub fn show(edit app: App) {
  match app.screen {
    :bikes => bikes(edit app)
    :components => components(edit app)
  }

  if app.screen != :bikes and ui.is_pressed(:escape, help: "back") { app.go_back() }
  if ui.is_pressed(:char('q'), help: "quit") { ui.quit() }
  ui.key_help()
}

fn page(title: Str, content: fn()) { ui.panel(title, height: :fill, padding: (1, 0), content) }

fn bikes(edit app: App) {
  page("Which bike?", () => {
    app.bike_at = ui.list("bikes", app.bikes.size, app.bike_at, at => ui.label(app.bikes[at].name))
    if ui.is_pressed(:enter, help: "open") { app.open_bike() }
  })
}

fn components(edit app: App) {
  bike = app.bike()
  page("{bike.name}: what's broken?", () => {
    if rules.first_fault(bike, bike.fitted) is some(fault) {
      reason = explain.fault(bike, bike.fitted, fault)
      ui.text("Any repair also has to put this right. {reason}", style: warning)
    }

    app.component_at = ui.table_list(
      "components",
      component_columns,
      bike.components.size,
      app.component_at,
      (at, column) => ui.label(
        if column == 0 { bike.components[at] } else { bike.fitted.parts[at].name }
      ),
    )
  })
}
