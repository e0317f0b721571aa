// buried-pallet FLOOR PALLETS
//
// Loads a stockroom and its schedule, and runs the rehearsal on the terminal.
import cli
import io
import screen_io { ScreenIo }
import system
import terminal
import extra/term_ui as ui
import ./app { App }
import ./floor { Floor }
import ./pallets
import ./rehearsal { Rehearsal }
import ./view

// Rehearses a stockroom's arrivals and departures with a pallet jack.
data Options {
  floor: cli.File,    // the floor plan, drawn in text
  pallets: cli.File,  // the stock, arrivals and departures, as CSV
}

Options is cli.Cli { floor as "FLOOR", pallets as "PALLETS" }

type Failure { message: Text }

fn read(file: cli.File) -> Text {
  io.read_text(file.path()) catch e { fail Failure { message: e.unquoted() } }
}

fn load(options: Options) -> Rehearsal {
  drawing = read(options.floor)
  floor = Floor.parse(drawing) catch e { fail Failure { message: "{options.floor.text()}: {e}" } }

  rows = read(options.pallets)
  listed = pallets.parse(rows, floor) catch e {
    fail Failure { message: "{options.pallets.text()}: {e}" }
  }

  Rehearsal.new(floor, listed) catch _ {
    fail Failure { message: "the stock leaves no room for the worker at any dock" }
  }
}

fn report(code: u8, failure: Failure) -> u8 {
  io.report(code, "buried-pallet: {system.unquoted_line(failure.message)}")
}

// How long the program has to finish after a signal such as SIGTERM.
const time_to_stop = 5s

// Takes over the terminal, runs the view until it ends, and then puts the terminal back.
fn run_on_screen(edit app: App) -> ui.Ending {
  (ending, received) = terminal.full_screen(time_to_stop, screen => with ScreenIo = screen.io() {
    ui.run(edit app, (edit draft, edit provider) => with ui.View = edit provider {
      view.show(edit draft)
    })
  })

  // If a signal stopped the program, it exits by that signal once main has returned.
  if received is some(signal) { Signals.exit_with_signal(signal) }
  ending
}

fn main() -> u8 {
  options = cli.read<Options>("buried-pallet") catch e { return cli.report(e) }
  var app = App.new(load(options) catch failure { return report(2, failure) })
  ending = run_on_screen(edit app) catch e {
    return io.report(1, "buried-pallet: can't use the terminal: {e}")
  }

  match ending {
    :quit => 0
    :interrupted => 130  // as a shell reports Ctrl-C
  }
}
