// buried-pallet FLOOR PALLETS [--out FILE] [--resume FILE [--through N]]
//
// Loads a stockroom and its schedule, and runs the rehearsal on the terminal.
import cli
import io
import screen_io { ScreenIo }
import system
import terminal
import extra/term_ui as ui
import ./app { App, Output, Replacement }
import ./floor { Floor }
import ./list_reader
import ./pallets
import ./resume
import ./start { Starts }
import ./view

// The program only reads files and makes new ones, except in `save`.
claim never uses files except [io.read_text, io.stat, io.is_same_file, io.save_new, io.save]
claim never uses io.save except [save]

// Rehearses a stockroom's arrivals and departures with a pallet jack. If the terminal is closed,
// unsaved moves go in the working folder, in moves.txt.unsaved-1 or the next free number.
data Options {
  floor: cli.File,    // the floor plan, drawn in text
  pallets: cli.File,  // the stock, arrivals and departures, as CSV
  out: cli.File?,     // where s saves the move list (moves.txt by default)
  resume: cli.File?,  // go on from a saved move list, by making its moves again
  through: Count?,    // resume only the first N moves
} where through is none or resume is not none, "--through needs --resume"

Options is cli.Cli {
  floor as "FLOOR",
  pallets as "PALLETS",
  out as "-o --out FILE",
  resume as "--resume FILE",
  through as "--through N"
}

// It may be more than any list holds, so a number that's too large for a Size is still accepted.
data Count { moves: Size }

Count is Shown {
  fn text(self) -> Text { "{@moves}" }
}

Count is FromText {
  misfit = "must be a whole number from 0"

  fn read(text: Str) -> Count? { Count { moves: try text.parse_size_clamped(10) } }
}

type Failure { message: Text }

fn read(file: cli.File) -> Text {
  io.read_text(file.path()) catch e { fail Failure { message: e.unquoted() } }
}

fn Options.out_path(self) -> Path {
  if @out is some(file) { file.path() } else { "moves.txt" }
}

fn stock_path() -> Path { "stock.csv" }

fn check_output(options: Options) {
  for input in [options.floor, options.pallets] {
    is_input = io.is_same_file(options.out_path(), input.path()) catch e {
      fail Failure { message: e.unquoted() }
    }

    if is_input {
      fail Failure { message: "the move list would overwrite {input.text()}" }
    }
  }
}

// Says whether a file that this run has saved is unchanged or gone. It's false if it can't tell.
fn is_safe_to_replace(file: Path, last_saved: Frozen<Text>?) -> Bool {
  saved = (last_saved else return false).value
  {
    found = io.stat(file) else return true

    // Reading a pipe or a terminal would wait for input.
    found.kind is :file and io.read_text(file, max_bytes: saved.size) == saved
  } catch _ {
    false
  }
}

spec fn was_found_unchanged(file: Path, last_saved: Frozen<Text>?) -> Bool {
  is_gone = any io.stat(path) returned none { path == file }
  last_saved is some(saved)
    and (is_gone
      or any io.read_text(path, _) returned text { path == file and text == saved.value })
}

// Returns what the stock must never be saved over, if its file is that. Without the plan the stock
// wouldn't load, and q takes a list that was saved to be safe. The move list needs no such test,
// since `check_output` has ruled out the inputs.
fn stock_would_overwrite(app: App, options: Options) -> Text? {
  if io.is_same_file(stock_path(), options.floor.path()) { return "the floor plan" }
  if app.last_saved.has(:move_list) and io.is_same_file(stock_path(), options.out_path()) {
    return "the move list"
  }

  none
}

// Saves an output, or asks first if that would replace anything but what this run last saved of it.
fn save(edit app: App, options: Options, output: Output, is_agreed: Bool) {
  claim before io.save(path, _) {
    path == (if output is :move_list { options.out_path() } else { stock_path() })
      and (is_agreed or was_found_unchanged(path, (old app).last_saved.get(output)))
  }

  // Saving the stock doesn't count as saving the moves.
  claim if output is :stock { app.has_unsaved_moves() == (old app).has_unsaved_moves() }

  file = match output {
    :move_list => options.out_path()
    :stock => stock_path()
  }

  text = app.text_of(output)
  var is_pallets_file = false
  {
    if output is :stock {
      if stock_would_overwrite(app, options) is some(other) {
        return app.warn("Not saved: the stock would overwrite {other}")
      }

      is_pallets_file = io.is_same_file(file, options.pallets.path())
    }

    if is_agreed or is_safe_to_replace(file, app.last_saved.get(output)) {
      io.save(file, text)
    } else {
      io.save_new(file, text)
    }
  } catch e {
    if e.reason is not :exists { return app.warn("Not saved: {e}") }
    app.replacing = Replacement { output, file: file.display(), is_pallets_file }
    return
  }

  app.note_saved(output, file.display(), text)
}

// Saves the list in the working folder, under the last part of the output file's path and the
// lowest number that's free, and says where.
fn save_aside(sheet: Str, out: Path) -> Path {
  name = out.display().split('/').list().last_where(part => not part.is_empty()) else ""
  var number = 1
  loop {
    path: Path = "./{name}.unsaved-{number}"
    io.save_new(path, sheet) catch io.Error { reason: :exists, .. } {
      number += 1
      continue
    }

    return path
  }
}

fn load(options: Options) -> Starts {
  drawing = read(options.floor)
  floor = Floor.parse(drawing) catch e { fail Failure { message: "{options.floor.text()}: {e}" } }

  rows = read(options.pallets)
  listed = pallets.parse(rows, floor) catch e {
    fail Failure { message: "{options.pallets.text()}: {e}" }
  }

  Starts.of(floor, listed) catch _ {
    fail Failure { message: "the stock leaves no room for the worker at any dock" }
  }
}

// Every file is checked before the slow work of resuming and planning.
fn new_app(options: Options) -> App {
  starts = load(options)
  check_output(options)
  file = options.resume else return App.new(starts.best())

  text = read(file)
  moves = list_reader.parse(text) catch e { fail Failure { message: "{file.text()}: {e}" } }
  App.resume(resume.replay(starts, moves, through: options.through?.moves else moves.size))
}

fn report(code: u8, failure: Failure) -> u8 {
  io.report(code, "buried-pallet: {system.unquoted_line(failure.message)}")
}

// How long the program has to finish after a signal such as SIGTERM. It notices one only between
// keys, and unsaved moves would be lost if this ran out while the guide was planning.
const time_to_stop = 10m

// `is_cut_off` means that the supervisor didn't choose to stop.
table Ending  | code: u8 | is_cut_off: Bool {
  quit        | 0        | false
  interrupted | 130      | false  // as a shell reports Ctrl-C
  stopped     | 130      | true
  failed      | 1        | true
}

// Takes over the terminal, runs the view until it ends, and then puts the terminal back.
fn run_on_screen(edit app: App, options: Options) -> Ending {
  (ending, received) = terminal.full_screen(time_to_stop, screen => with ScreenIo = screen.io() {
    ui.run(edit app, (edit draft, edit provider) => with ui.View = edit provider {
      request = view.show(edit draft)
      if request is some(it) { save(edit draft, options, it.output, it.is_agreed) }
    })
  })

  // If a signal stopped the program, it exits by that signal once main has returned.
  if received is some(signal) { Signals.exit_with_signal(signal) }
  if ending is :quit { return :quit }

  // Under nohup, closing the terminal sends no signal.
  is_stopped = received is some(:hup | :term) or not Terminal.is_terminal(:input)
  if is_stopped { :stopped } else { :interrupted }
}

// However it ended, the rehearsal's work isn't lost. The file comes first, since there may be no
// terminal left to print on.
fn keep_unsaved(app: App, out: Path, ending: Ending) {
  sheet = app.text_of(:move_list)
  if not ending.is_cut_off { return Console.print(sheet.trim_end()) }

  outcome: LogLine = "is in {save_aside(sheet, out)}" catch e { "was not saved: {e}" }
  Console.print(sheet.trim_end())
  Log.line("buried-pallet: the move list {outcome}")
}

fn main() -> u8 {
  options = cli.read<Options>("buried-pallet") catch e { return cli.report(e) }
  var app = new_app(options) catch failure { return report(2, failure) }

  ending = run_on_screen(edit app, options) catch e {
    Log.line("buried-pallet: can't use the terminal: {e}")
    Ending.failed
  }

  if app.has_unsaved_moves() { keep_unsaved(app, options.out_path(), ending) }
  ending.code
}
