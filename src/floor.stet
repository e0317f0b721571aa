// The floor plan, which is drawn in a text file with one character for each square.
import ./geometry { Direction, Pose, Square }

// An aisle can be crossed, but pallets stand only on storage. Trucks are served at a dock.
pub type Tile = wall | storage | aisle | dock

table tile_for(mark: Char) -> Tile? {
  '#' or ' ' => :wall
  '.'        => :storage
  '-'        => :aisle
  'D'        => :dock
  else       => none
}

pub type Floor { pub readonly width: Size, rows: List<List<Tile>> }
  claim every row in @rows { row.size <= @width }

pub type FloorError = unknown_mark(line: Int, mark: Char) | no_dock

pub FloorError is Shown {
  fn text(self) -> Text {
    match self {
      :unknown_mark(line, mark) =>
        "line {line}: '{mark}' isn't a wall (#), storage (.), an aisle (-) or a dock (D)"
      :no_dock => "the plan needs a dock (D) with floor beside it"
    }
  }
}

pub fn Floor.parse(drawing: Str) -> Floor {
  var rows = List<List<Tile>>(), width: Size = 0
  for y, line in drawing.trim_prefix("\u{feff}").trim_end().lines() {
    row = line.trim_end().char_list().map(mark => {
      tile_for(mark) else fail FloorError.unknown_mark(y + 1, mark)
    })

    width = max(width, row.size)
    rows.push(row)
  }

  floor = Floor { width, rows }
  if not floor.dock_poses().any(pose => floor.is_off_docks(pose)) { fail FloorError.no_dock }
  floor
}

pub fn Floor.height(self) -> Size { @rows.size }

// Everything outside the drawing is wall.
pub fn Floor.tile(self, square: Square) -> Tile {
  claim result is :wall or (0 <= square.x < @width and 0 <= square.y < @height())

  row = @rows.get(square.y) else return :wall
  row.get(square.x) else :wall
}

// Returns every square of this kind, in reading order.
pub fn Floor.squares(self, kind: Tile) -> List<Square> {
  claim kind is :wall or every square: Square { result.has(square) == (@tile(square) == kind) }

  var found = List<Square>()
  for y, row in @rows {
    for x, tile in row {
      invariant kind is :wall or every square: Square {
        found.has(square)
          == ((square.y < y or (square.y == y and square.x < x)) and @tile(square) == kind)
      }

      if tile == kind { found.push(Square { x, y }) }
    }
  }

  found
}

// Returns each way to stand with the forks in a dock, with the docks in reading order.
pub fn Floor.dock_poses(self) -> List<Pose> {
  @squares(:dock)
    .flat_map(forks => Direction.all.map(facing => Pose { forks, facing }))
    .filter(pose => @tile(pose.worker()) is not :wall)
}

// Says whether the worker stands on the floor, rather than in a dock.
pub fn Floor.is_off_docks(self, pose: Pose) -> Bool { @tile(pose.worker()) is :storage | :aisle }
