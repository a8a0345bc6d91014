// willitfit STOCK BIKE...
//
// Narrows a workshop's spare parts to those that fit a particular bike.
import cli
import io
import screen_io { ScreenIo }
import terminal
import extra/term_ui as ui
import ./app { App }
import ./bike { Bike }
import ./stock { Stock }
import ./view

// Finds the spares in STOCK that fit each BIKE. Both are JSON files.
data Options { stock: cli.File, bikes: BikeFiles }

Options is cli.Cli { stock as "STOCK", bikes as "BIKE" }

type BikeFiles = List<cli.File> where it.size > 0
type Failure { message: LogLine }

// How long the program has to finish after a signal such as SIGTERM.
const time_to_stop = 5s

fn contents(file: cli.File) -> List<u8> {
  io.read(file.path()) catch e { fail Failure { message: "{e}" } }
}

fn load(options: Options) -> App {
  stock_source = contents(options.stock)
  stock = Stock.read(stock_source) catch e { fail Failure { message: "{options.stock}: {e}" } }
  bikes = options.bikes.map(file => {
    source = contents(file)
    Bike.read(source) catch e { fail Failure { message: "{file}: {e}" } }
  })

  App.new(stock, bikes)
}

// Takes over the terminal, runs the view until it ends, and then puts the terminal back.
fn run_on_screen(edit app: App) -> ui.Ending {
  // Keys that are typed during a search arrive together, so Esc and a key mustn't be read as Alt.
  screen_options = ui.Options { uses_alt: false }
  (ending, received) = terminal.full_screen(time_to_stop, screen => with ScreenIo = screen.io() {
    ui.run(edit app, screen_options, (edit draft, edit provider) => with ui.View = edit provider {
      view.show(edit draft)
    })
  })

  // If a signal stopped the program, it exits by that signal once main has returned.
  if received is some(signal) { Signals.exit_with_signal(signal) }
  ending
}

fn main() -> u8 {
  options = cli.read<Options>("willitfit") catch e { return cli.report(e) }
  var app = load(options) catch failure { return io.report(1, "willitfit: {failure.message}") }

  // Standard output may be a pipe to a printer, so the screen mustn't go there.
  ending = terminal.take_over_output(() => run_on_screen(edit app)) catch e {
    return io.report(1, "willitfit: can't use the terminal: {e}")
  }

  if app.printout is some(slip) {
    io.write_stdout(slip) catch e { return io.report(1, "willitfit: can't print the bins: {e}") }
  }

  match ending {
    :quit => 0
    :interrupted => 130  // as a shell reports Ctrl-C
  }
}
