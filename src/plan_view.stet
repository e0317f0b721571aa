// Draws the room from above. Everything that has a color also has a mark, for plain terminals.
import time
import zone
import extra/tui { Color, Frame, Style }
import ./app { App }
import ./geometry { Axis, Direction, Square, column_name }
import ./names { shorten }
import ./pallets { Id, Pallet }

// The columns and rows that a square takes, largest first. A second row shows a pallet's name.
const square_sizes: List<(Size, Size)> = [(8, 2), (6, 2), (4, 1)]

const muted = Style { dim: true }
const wall = Style { color: :numbered(240) }
const threatened = Style { color: :white, background: :red, bold: true }
const crew = Style { color: :cyan, bold: true }

// A square's rows of text, and a mark for the gap at its right.
data Look { top: Text, bottom: Text = "", style: Style, mark: Text = "" }

pub fn draw(edit frame: Frame, app: App) {
  room = app.rehearsal.room
  margin = "{room.floor.height()} ".size
  (width, height) = square_sizes.first_where(((columns, rows)) => {
    margin + room.floor.width * columns <= frame.columns
      and 1 + room.floor.height() * rows <= frame.rows
  }) else square_sizes[square_sizes.size - 1]

  (left, right) = window(room.floor.width, (frame.columns - margin) / width, room.pose.forks.x)
  (top, bottom) = window(room.floor.height(), (frame.rows - 1) / height, room.pose.forks.y)
  for x in left..right {
    frame.put(margin + (x - left) * width, 0, centered(column_name(x), width - 1), muted)
  }

  for y in top..bottom {
    row = 1 + (y - top) * height
    frame.put(0, row, "{y + 1}".pad_start(margin - 1), muted)
    for x in left..right {
      column = margin + (x - left) * width
      look = look_of(app, Square { x, y }) else {
        for line in 0..height { frame.put(column, row + line, "█".repeat(width), wall) }
        continue
      }

      frame.put(column, row, centered(look.top, width - 1), look.style)
      if height > 1 {
        frame.put(column, row + 1, centered(shorten(look.bottom, width - 1), width - 1), look.style)
      }

      frame.put(column + width - 1, row, look.mark, Style { bold: true })
    }
  }
}

// Returns the range of squares to show, which keeps the jack in the middle if they don't all fit.
fn window(total: Int, space: Int, jack: Int) -> (Int, Int) {
  shown = space.clamp(0, total)
  first = (jack - shown / 2).clamp(0, total - shown)
  (first, first + shown)
}

fn centered(text: Str, columns: Size) -> Text {
  shown = tui.truncate(text, columns)
  spare = columns - tui.display_width(shown)
  "{" ".repeat(spare / 2)}{shown}{" ".repeat(spare - spare / 2)}"
}

// Returns none for a wall.
fn look_of(app: App, square: Square) -> Look? {
  room = app.rehearsal.room
  facing = room.pose.facing
  if square == room.pose.worker() { return Look { top: "@", style: crew } }
  if square == room.pose.forks {
    id = room.carried() else return Look { top: forks(facing), style: crew }
    return Look {
      ..pallet_look(app, id, facing.axis),
      style: Style { ..crew, reverse: true },
      mark: "",
    }
  }

  if room.pallet_at(square) is some(id) and room.places[id] is :standing(spot) {
    look = pallet_look(app, id, spot.axis)
    return if app.would_bury(id) { Look { ..look, style: threatened, mark: "!" } } else { look }
  }

  match room.floor.tile(square) {
    :wall => none
    :storage => storage_look(app, square)
    :aisle => Look { top: "", style: muted }
    :dock => Look { top: "=D=", style: Style { color: :yellow, bold: true } }
  }
}

fn storage_look(app: App, square: Square) -> Look {
  if app.outlook.guide.errand is :store(_, suggestions) {
    for index, suggestion in suggestions {
      if suggestion.pose.forks != square { continue }
      color: Color = if suggestion.buries.is_empty() { :green } else { :red }
      return Look { top: "[{index + 1}]", style: Style { color, bold: true } }
    }
  }

  Look { top: "·", style: muted }
}

table forks(facing: Direction) -> Str {
  :north => "^ ^"
  :east  => ">>>"
  :south => "v v"
  :west  => "<<<"
}

fn pallet_look(app: App, id: Id, axis: Axis) -> Look {
  pallet = app.rehearsal.room.pallets[id]
  sides = if pallet.is_four_way { "+" } else if axis is :north_south { "↕" } else { "↔" }
  days = days_left(pallet, app.now())
  Look {
    top: "{sides}{leaving_label(pallet, days)}",
    bottom: pallet.name,
    style: Style {
      color: :black,
      background: if days is some(count) { heat(count) } else { :numbered(248) },
    },
    mark: if days is not none and pallet.leaves == app.now() { "*" } else { "" },
  }
}

fn days_left(pallet: Pallet, now: Moment?) -> Int? {
  time.days_between(time.date(try now), time.date(try pallet.leaves))
}

// A weekday would mislead from a week ahead, so weeks are counted from there.
fn leaving_label(pallet: Pallet, days: Int?) -> Text {
  (some(leaves), some(count)) = (pallet.leaves, days) else return "--"
  if count < 7 {
    zone.format("%a", leaves)[..2]
  } else if count < 70 {
    "{count / 7}w"
  } else {
    "++"
  }
}

// The sooner a pallet leaves, the warmer its color.
table heat(days_left: Int) -> Color {
  0    => :numbered(214)
  1    => :numbered(228)
  2    => :numbered(150)
  3    => :numbered(116)
  else => :numbered(111)
}
