// What the screen shows, and what each key does.
import screen_io { ScreenIo }
import time
import zone
import extra/term_ui as ui
import extra/tui { Style }
import ./advice { Placement }
import ./app { App, Output, Replacement }
import ./digging { max_counted }
import ./move_list { day_name, sheet, short_time, tally }
import ./names { shorten }
import ./pallets { Id }
import ./plan_view
import ./rehearsal { Job }
import ./resume { Remark, Report }

const help: Str = embed "help.txt"

const time_per_step = 45ms

// This is fixed so that the plan doesn't change size as messages come and go.
const status_rows = 6

const muted = Style { dim: true }
const good = Style { color: :green }
const caution = Style { color: :yellow }
const bad = Style { color: :red, bold: true }

// The view can't touch files, so it leaves a save to its caller. `is_agreed` means that the
// supervisor has just said yes to replacing the file.
pub data SaveRequest { output: Output, is_agreed: Bool }

// This runs again after every key or timer, so change the state only inside a handler, such as
// `if ui.is_pressed(…)` or `if ui.every(…)`.
pub fn show(edit app: App) -> SaveRequest? {
  ui.intercept_keys(event => before_key(edit app, event))
  if app.is_walking() and ui.every("walk", time_per_step) { app.continue_walk(1) }
  current_screen(edit app)
}

// A key that's typed ahead acts where the walk would have ended. But Space mustn't bury anything
// before the warning for that spot has been drawn, and there are two ways to get ahead of it.
// Returns true if the key is used up.
fn before_key(edit app: App, event: tui.Event) -> Bool {
  was_walking = app.is_walking()
  app.finish_walk()
  if not (event is :key(:char(' '), :plain) and app.would_bury_any()) { return false }

  // During a walk, the screen hasn't got to the spot yet. So this Space only ends the walk.
  if was_walking { return true }

  // Keys that come together are all dealt with before the next frame, so the one with the warning
  // may have been skipped. It's drawn now, and then Space sets the pallet down.
  draw_at_once(app)
  false
}

// The library can't be asked for a frame in the middle of a key, and its own session and display
// are private. So this renders with new ones, on a copy of the app since a view may edit it.
fn draw_at_once(app: App) {
  var shown = copy app, session = ui.Session.new(ScreenIo.size())
  frame = session.render((edit provider) => with ui.View = edit provider {
    _ = current_screen(edit shown)
  })

  var display = tui.Display.new(tui.Modes { mouse: true, palette: ScreenIo.palette() })
  _ = ScreenIo.draw(display.draw(frame))

  // The library's own display no longer knows what's on the terminal.
  ui.repaint()
}

fn current_screen(edit app: App) -> SaveRequest? {
  header(app)
  var request: SaveRequest? = none
  match app.screen {
    :floor => floor_screen(edit app)
    :move_list => request = move_list_screen(edit app)
    :help => help_screen(edit app)
    :report(report) => report_screen(edit app, copy report)
  }

  if ui.is_pressed(:char('q')) {
    if app.has_unsaved_moves() { app.is_confirming_quit = true } else { ui.quit() }
  }

  if app.is_confirming_quit { quit_dialog(edit app) }
  if app.replacing is some(question) { request = replace_dialog(edit app, copy question) }
  request
}

fn quit_dialog(edit app: App) {
  ui.dialog("quit", "Quit without saving the move list?", () => {
    if ui.is_pressed(:char('y'), help: "quit") { ui.quit() }
    if ui.is_pressed(:escape, help: "go back") { app.is_confirming_quit = false }
    ui.key_help()
  })
}

fn replace_dialog(edit app: App, question: Replacement) -> SaveRequest? {
  var is_agreed = false

  // The question isn't the title, where a long name would be cut short.
  ui.dialog("replace", "Save the {question.output.noun}", width: :fit, () => {
    ui.text("Replace {question.file}?")
    if question.is_pallets_file {
      ui.text(
        "It's this run's pallets file, which you'd need to resume these moves.",
        style: caution,
      )
    }

    is_agreed = ui.is_pressed(:char('y'), help: "replace")
    if is_agreed or ui.is_pressed(:escape, help: "go back") { app.replacing = none }
    ui.key_help()
  })

  if is_agreed { SaveRequest { output: question.output, is_agreed } } else { none }
}

fn move_list_screen(edit app: App) -> SaveRequest? {
  text = sheet(app.rehearsal)
  lines = text.lines()
  ui.scroll_list("moves", lines.size, follows_end: true, at => ui.label(lines[at]))
  notice(app)
  ui.label("Up/Down scroll  s save  p save the stock  Esc back  q quit", style: muted)
  if ui.is_pressed(:escape) or ui.is_pressed(:char('m')) { app.screen = :floor }

  // These work only here. On the floor, s could be a slip for south, and would replace a list.
  var output: Output? = none
  if ui.is_pressed(:char('s')) { output = :move_list }
  if ui.is_pressed(:char('p')) { output = :stock }
  SaveRequest { output: try output, is_agreed: false }
}

fn help_screen(edit app: App) {
  ui.scroll("help", () => for line in help.lines() { ui.label(line) })
  ui.label("Esc back  q quit", style: muted)
  if ui.is_pressed(:escape) or ui.is_pressed(:char('?')) { app.screen = :floor }
}

fn report_screen(edit app: App, report: Frozen<Report>) {
  ui.label("Resumed {report.made} of {report.listed} moves.", style: Style { bold: true })

  // Why it stopped goes first, where a long report can't hide it.
  remarks = report.remarks.sorted_by(it => it.finding is not :stopped(_))
  ui.scroll_list("report", remarks.size, at => remark(app, remarks[at]))
  ui.label("Up/Down scroll  Esc go on to the floor  q quit", style: muted)
  if ui.is_pressed(:escape) { app.screen = :floor }
}

fn remark(app: App, it: Remark) {
  move = "Move {it.number} ({it.name}"
  match it.finding {
    :stopped(obstacle) => ui.text("{move}) can't be made: {obstacle.reason}.", style: bad)
    :put_back => ui.text("{move}) puts it back as it was, so that isn't a move.")
    :buries(square, shipments) => {
      names = shipments.map(id => name(app, id)).join(", ")
      ui.text("{move} at {square.name()}) buries {names}", style: caution)
    }
  }
}

fn header(app: App) {
  ui.row(padding: (1, 0), style: Style { reverse: true }, () => {
    now = if app.now() is some(time) { short_time(time) } else { "finished" }
    ui.label("The Buried Pallet · {now}", style: Style { bold: true })
    ui.spacer()
    ui.label(tally(app.rehearsal.moves))
  })
}

fn floor_screen(edit app: App) {
  ui.row(height: :fill, gap: 1, () => {
    ui.canvas((edit frame) => plan_view.draw(edit frame, app))
    schedule(app)
  })

  ui.separator()
  ui.column(height: :fixed(status_rows), () => {
    errand(app)
    at_the_forks(app)
    notice(app)
    if app.outlook.guide.given_up_on is some(id) { no_way(app, id) }
  })

  ui.label(
    "←↑↓→ move  z/x turn  Space lift/set  Enter guide  u undo  m list  ? help  q quit",
    style: muted,
  )

  if ui.is_pressed(:up) { app.drive(:move(:north)) }
  if ui.is_pressed(:right) { app.drive(:move(:east)) }
  if ui.is_pressed(:down) { app.drive(:move(:south)) }
  if ui.is_pressed(:left) { app.drive(:move(:west)) }
  if ui.is_pressed(:char('z')) { app.drive(:turn_left) }
  if ui.is_pressed(:char('x')) { app.drive(:turn_right) }
  if ui.is_pressed(:char(' ')) { app.work_jack() }
  if ui.is_pressed(:char('u')) { app.undo() }
  if ui.is_pressed(:char('m')) { app.screen = :move_list }
  if ui.is_pressed(:char('?')) { app.screen = :help }
  if ui.is_pressed(:enter) { app.start_walk(0) }
  for choice, key in ['1', '2', '3'] {
    if ui.is_pressed(:char(Char(key))) { app.start_walk(choice) }
  }
}

fn notice(app: App) {
  match app.notice {
    :quiet => {}
    :news(text) => ui.text(text, style: good)
    :warning(text) => ui.text(text, style: bad)
  }
}

// Lists the jobs that are left. Above them go the names of all that the placement here would bury,
// since the warning under the plan has room for only a few.
fn schedule(app: App) {
  buried = app.preview?.buries else []
  if ui.has_changed("buried", "{buried}") and not buried.is_empty() { ui.scroll_to("schedule", 0) }

  count = buried.size + app.outlook.jobs.size
  ui.scroll_list("schedule", count, takes_focus: false, width: :fixed(30), at => {
    if at >= buried.size { return job_row(app, at - buried.size) }
    if at == 0 {
      ui.label("Would be buried", style: Style { ..bad, underline: true })
    }

    ui.text(name(app, buried[at]), style: bad)
  })
}

// The first job of each day has a heading.
fn job_row(app: App, at: Size) {
  jobs = app.outlook.jobs
  job = jobs[at]
  if at == 0 or time.date(jobs[at - 1].time) != time.date(job.time) {
    ui.label(day_name(job.time), style: Style { underline: true })
  }

  (state, style) = job_state(app, job)
  ui.row(gap: 1, style: style, () => {
    ui.label("{zone.format("%H:%M", job.time)} {if job.kind is :arrival { "in " } else { "out" }}")
    ui.canvas(height: :fixed(1), (edit frame) => {
      frame.put(0, 0, shorten(name(app, job.id), frame.columns), style)
    })

    ui.label(state)
  })
}

fn job_state(app: App, job: Job) -> (Text, Style) {
  plain = if job.time == app.now() { Style { bold: true } } else { Style {} }
  if job.kind is :arrival or app.rehearsal.room.places[job.id] is not :standing(_) {
    return ("", plain)
  }

  if app.would_bury(job.id) { return ("! BURIES", bad) }
  dig = app.outlook.forecast.digs[job.id] else return ("stuck", bad)
  match dig.count() {
    some(0) => ("", plain)
    some(count) => ("{count} deep", caution)
    none => ("{max_counted + 1}+ deep", caution)
  }
}

fn errand(app: App) {
  strong = Style { bold: true }
  match app.outlook.guide.errand {
    :unload(id) =>
      ui.label("Unload {name(app, id)} at the dock. It {leaving(app, id)}.", style: strong)
    :make_room(id, other) => ui.text(
      "There's no spot for {name(app, id)}. First move {located(app, other)}.",
      style: strong,
    )
    :fetch(id) => ui.label("Fetch {located(app, id)} for the truck.", style: strong)
    :ship(id) => ui.label("Take {name(app, id)} to the dock.", style: strong)
    :dig_out(id, in_the_way) => {
      ui.label("{located(app, id)} is due, but it's buried.", style: bad)
      ui.text("First move {in_the_way.map(other => located(app, other)).join(", then ")}.")
    }
    :no_way(id) => {
      ui.label("{located(app, id)} is due, but it's buried.", style: bad)
      no_way(app, id)
    }
    :out_of_reach(id) => {
      ui.text(
        "{located(app, id)} is due, but the jack can't get to an open side of it.",
        style: bad,
      )
      no_way(app, id)
    }
    :store(id, suggestions) => {
      ui.label("Find a spot for {name(app, id)}, which {leaving(app, id)}.", style: strong)
      suggested_spots(app, suggestions)
    }
    :finished => ui.label("Every job is done. Press m for the move list.", style: good)
  }
}

fn no_way(app: App, id: Id) {
  ui.text("The guide has found no way to get {name(app, id)} out.", style: bad)
}

fn suggested_spots(app: App, suggestions: [Placement]) {
  if suggestions.is_empty() {
    ui.label("There's no spot that the jack can reach. Press u to undo.", style: bad)
  }

  for index, suggestion in suggestions {
    spot = "[{index + 1}] {suggestion.pose.forks.name()}, forks {suggestion.pose.facing.name}"
    if not suggestion.buries.is_empty() {
      ui.label("{spot}: buries {departures(app, suggestion.buries)}", style: caution)
    } else if suggestion.cuts_off > 0 {
      lost = suggestion.cuts_off.with_noun("empty spot", "empty spots")
      ui.label("{spot}: buries nothing, but cuts off {lost}", style: good)
    } else {
      ui.label("{spot}: buries nothing", style: good)
    }
  }
}

fn located(app: App, id: Id) -> Text {
  :standing(spot) = app.rehearsal.room.places[id] else panic("an errand names a standing pallet")
  "{name(app, id)} at {spot.square.name()}"
}

// Says what the placement here would bury, or else which pallet the forks point at.
fn at_the_forks(app: App) {
  room = app.rehearsal.room
  here = room.pose.forks.name()
  if app.preview is some(placement) {
    if placement.buries.is_empty() { return ui.label("At {here} it buries nothing.", style: good) }
    count = placement.buries.size.with_noun("shipment", "shipments")
    ui.text("At {here} it would bury {count}: {departures(app, placement.buries)}", style: bad)
  } else if room.carried() is not none {
    ui.label("It can't be left at {here}.", style: muted)
  } else if room.pallet_at(room.pose.ahead()) is some(id) {
    ui.label("Ahead: {name(app, id)}, which {leaving(app, id)}.")
  }
}

fn name(app: App, id: Id) -> Str { app.rehearsal.room.pallets[id].name }

fn leaving(app: App, id: Id) -> Text {
  moment = app.rehearsal.room.pallets[id].leaves else return "stays"
  "leaves {short_time(moment)}"
}

fn departures(app: App, ids: [Id]) -> Text {
  ids.map(id => "{name(app, id)} ({leaving(app, id)})").join(", ")
}
