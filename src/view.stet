// What the screen shows, and what each key does.
import extra/term_ui as ui
import extra/tui { Style }
import ./app { App }
import ./move_list { short_time, tally }
import ./plan_view

const muted = Style { dim: true }
const good = Style { color: :green }
const bad = Style { color: :red, bold: true }

// This runs again after every key or timer, so change the state only inside a handler, such as
// `if ui.is_pressed(…)` or `if ui.every(…)`.
pub fn show(edit app: App) {
  header(app)
  floor_screen(edit app)
  if ui.is_pressed(:char('q')) { ui.quit() }
}

fn header(app: App) {
  ui.row(padding: (1, 0), style: Style { reverse: true }, () => {
    now = if app.now() is some(time) { short_time(time) } else { "finished" }
    ui.label("The Buried Pallet · {now}", style: Style { bold: true })
    ui.spacer()
    ui.label(tally(app.rehearsal.moves))
  })
}

fn floor_screen(edit app: App) {
  ui.canvas((edit frame) => plan_view.draw(edit frame, app))
  notice(app)
  ui.label("Arrows move  z/x turn  Space lift/lower  q quit", style: muted)

  if ui.is_pressed(:up) { app.drive(:move(:north)) }
  if ui.is_pressed(:right) { app.drive(:move(:east)) }
  if ui.is_pressed(:down) { app.drive(:move(:south)) }
  if ui.is_pressed(:left) { app.drive(:move(:west)) }
  if ui.is_pressed(:char('z')) { app.drive(:turn_left) }
  if ui.is_pressed(:char('x')) { app.drive(:turn_right) }
  if ui.is_pressed(:char(' ')) { app.work_jack() }
}

fn notice(app: App) {
  match app.notice {
    :quiet => ui.label("")
    :news(text) => ui.text(text, style: good)
    :warning(text) => ui.text(text, style: bad)
  }
}
