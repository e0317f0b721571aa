// Runs the view with no terminal, for the tests that type keys and read the screen.
import colors
import screen_io { ScreenIo }
import extra/term_ui as ui
import ./app { App }
import ./fixtures { rehearsal_of }
import ./room { Room }
import ./view

pub data Run { app: App, session: ui.Session }

pub fn Run.of(room: Room, size: (Int, Int) = (80, 24)) -> Run {
  Run.of_app(App.new(rehearsal_of(room)), size)
}

pub fn Run.of_app(take app: App, size: (Int, Int) = (80, 24)) -> Run {
  Run { app, session: ui.Session.new(size) }
}

// Returns the text on the screen after these keys are typed.
pub fn Run.press(edit self, keys: Str) -> Text {
  @session.send_keys(keys)
  frame = @session.render(
    (edit provider) => with ui.View = edit provider, ScreenIo = NoTerminal {} {
      _ = view.show(edit @app)
    }
  )

  frame.text()
}

// Presses Enter and Space in turn, and returns the screen. A walk to a spot that buries something
// takes a second Space.
pub fn Run.follow_guide(edit self, errands: Size) -> Text {
  var screen = ""
  for _ in 0..errands {
    is_warned = @app.outlook.guide.errand is :store(_, [best, ..])
      and not best.buries.is_empty()
      and best.pose != @app.rehearsal.room.pose
    screen = @press(if is_warned { "\r  " } else { "\r " })
  }

  screen
}

// Returns the rows of the move list that's showing, with single spaces.
pub fn moves_on(screen: Str) -> List<Text> {
  screen.lines()
    .filter(line => line.contains(", forks "))
    .map(line => line.words().list().join(" "))
}

// Takes the frames that the view draws out of turn. The tests in main.tests look at those.
type NoTerminal {}

NoTerminal is ScreenIo {
  fn size(self) -> (Int, Int) { (80, 24) }
  fn palette(self) -> colors.ColorSupport { :plain }
  fn is_full_screen(self) -> Bool { true }
  fn hold(self) {}
  fn release(self) {}
  fn draw(self, _text: Str) -> ScreenIo.draw { :done }
  fn write(self, _text: Str) {}
  fn read(self, _max_bytes: Size) -> ScreenIo.read { :closed }
  fn wait_for_resize(self) -> ScreenIo.wait_for_resize { :canceled }
  fn suspend(self) -> ScreenIo.suspend { :unavailable }
}
