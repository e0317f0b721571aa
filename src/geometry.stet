// Squares of the floor, and how a worker with a hand jack moves across them.

pub type Axis = north_south | east_west

pub table Direction | dx: Int | dy: Int | axis: Axis {
  north             | 0       | -1      | :north_south
  east              | 1       | 0       | :east_west
  south             | 0       | 1       | :north_south
  west              | -1      | 0       | :east_west
}

pub table opposite(direction: Direction) -> Direction {
  :north => :south
  :east  => :west
  :south => :north
  :west  => :east
}

table right_of(direction: Direction) -> Direction {
  :north => :east
  :east  => :south
  :south => :west
  :west  => :north
}

// A square the size of one pallet. (0, 0) is the north-west corner of the plan.
pub data Square { x: Int, y: Int }

pub fn Square.toward(self, direction: Direction) -> Square {
  Square { x: @x + direction.dx, y: @y + direction.dy }
}

// Columns are lettered as in a spreadsheet: A to Z, and then AA.
pub fn column_name(x: Size) -> Text {
  letter = Char(u8('A' + x % 26))
  if x < 26 { "{letter}" } else { "{column_name(x / 26 - 1)}{letter}" }
}

// Returns a name such as C4. The square has to be on the plan.
pub fn Square.name(self) -> Text { "{column_name(@x)}{@y + 1}" }

// Reads a name such as C4 or c4.
pub fn Square.from_name(name: Str) -> Square? {
  letters = try name.bytes.find_where(byte => not byte.is_letter())
  var column = 0
  for letter in name.bytes[..letters] {
    shifted = try column.checked_mul(26)
    column = try shifted.checked_add(Int(letter.lower_ascii()) - 'a' + 1)
  }

  row = try name.bytes[letters..].parse_digits(10)
  if column == 0 or row == 0 { return none }
  Square { x: column - 1, y: (try Size.of(row)) - 1 }
}

// Where the jack stands. Its forks, with any pallet on them, take one square, and the worker takes
// the square behind.
pub data Pose { forks: Square, facing: Direction }

pub fn Pose.worker(self) -> Square { @forks.toward(opposite(@facing)) }

pub fn Pose.ahead(self) -> Square { @forks.toward(@facing) }

pub fn Pose.pushed(self) -> Pose { Pose { forks: @ahead(), facing: @facing } }

pub fn Pose.pulled(self) -> Pose { Pose { forks: @worker(), facing: @facing } }

// A move along the jack's own line pushes or pulls it, and one across that line shunts it sideways.
pub type Step = move(Direction) | turn_left | turn_right

pub const steps: List<Step> = [
  :move(:north),
  :move(:east),
  :move(:south),
  :move(:west),
  :turn_left,
  :turn_right,
]

pub fn Pose.after(self, step: Step) -> Pose {
  match step {
    :move(direction) => Pose { forks: @forks.toward(direction), facing: @facing }
    :turn_left => Pose { forks: @forks, facing: opposite(right_of(@facing)) }
    :turn_right => Pose { forks: @forks, facing: right_of(@facing) }
  }
}

// Returns the squares that have to be clear for a step. A jack pivots on its fork wheels, so in a
// turn the worker swings through the corner between the old position and the new one.
pub fn Pose.swept(self, step: Step) -> [Square; 2] {
  next = @after(step)
  if step is :move(_) { return [next.forks, next.worker()] }
  [@worker().toward(opposite(next.facing)), next.worker()]
}
