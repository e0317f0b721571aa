// Where the jack can get to. A loaded jack takes the same room as an empty one, and every step can
// be taken backward, so one search answers both for going in and for coming out.
import ./driving { can_drive, fits, gets_to_dock, is_beside, is_on_side, is_step }
import ./floor { Floor }
import ./geometry { Direction, Pose, Square, Step, opposite, steps }
import ./pallets { Id, Pallet, Spot }
import ./room { Room, faces_open_side, is_empty }

// Which squares are clear. It's a copy of the room that a search is free to change.
pub type Grid {
  width: Size,
  height: Size,
  clear: List<Bool>,
  pub readonly open: ProofOnly<SpecSet<Square>>,
}
  claim @clear.size == @width * @height
  claim every square: Square {
    @open.has(square)
      == (0 <= square.x < @width
        and 0 <= square.y < @height
        and @clear[square.y * @width + square.x])
  }

pub fn Grid.of(room: Room) -> Grid {
  claim identical(result.open, room.open())

  width = room.floor.width
  height = room.floor.height()
  var clear = List.filled_by(width * height, at => {
    room.floor.tile(Square { x: at % width, y: at / width }) is not :wall
  })

  for at, place in room.places {
    invariant every square: Square {
      if 0 <= square.x < width and 0 <= square.y < height {
        clear[square.y * width + square.x] == is_empty(room.floor.value, room.places[..at], square)
      }
    }

    if place is :standing(spot) { clear[spot.square.y * width + spot.square.x] = false }
  }

  Grid { width, height, clear, open: proof_only(room.open()) }
}

pub fn Grid.fill(edit self, square: Square) {
  require @has(square)
  claim identical(@open, (old @open).without(square))

  @clear[@position(square)] = false
  @open = proof_only(@open.without(square))
}

fn Grid.vacate(edit self, square: Square) {
  require @has(square)
  claim identical(@open, (old @open).with_key(square))
  claim @width == old @width and @height == old @height

  @clear[@position(square)] = true
  @open = proof_only(@open.with_key(square))
}

pub fn Grid.is_clear(self, square: Square) -> Bool {
  claim result == @open.has(square)

  @has(square) and @clear[@position(square)]
}

fn Grid.has(self, square: Square) -> Bool { 0 <= square.x < @width and 0 <= square.y < @height }

fn Grid.position(self, square: Square) -> Int { square.y * @width + square.x }

fn Grid.pose_position(self, pose: Pose) -> Int { @position(pose.forks) * 4 + Int(pose.facing) }

pub fn Grid.has_room_for(self, pose: Pose) -> Bool {
  claim result == fits(@open, pose)

  @is_clear(pose.forks) and @is_clear(pose.worker())
}

fn Grid.allows(self, pose: Pose, step: Step) -> Bool {
  claim if fits(@open, pose) { result == is_step(@open, pose, pose.after(step)) }

  [first, second] = pose.swept(step)
  @is_clear(first) and @is_clear(second)
}

// Every pose that the jack can get to from any of its starts.
pub type Reach { flood: Flood }
  claim every start in @flood.starts { @flood.poses.has(start) }
  claim every pose in @flood.poses { @flood.has_followed(pose) }

// The poses that a search has found so far.
type Flood { grid: Grid, starts: ProofOnly<List<Pose>>, poses: List<Pose>, is_reached: List<Bool> }
  claim @is_reached.size == @grid.width * @grid.height * 4
  claim every pose in @poses {
    fits(@grid.open, pose) and can_drive(@grid.open, @starts, pose)
  }
  claim every pose: Pose {
    if 0 <= pose.forks.x < @grid.width and 0 <= pose.forks.y < @grid.height {
      @is_reached[(pose.forks.y * @grid.width + pose.forks.x) * 4 + Int(pose.facing)]
        == @poses.has(pose)
    }
  }

// Every step from this pose leads to one that has been found.
spec fn Flood.has_followed(self, pose: Pose) -> Bool {
  every next: Pose {
    if is_step(@grid.open, pose, next) { @poses.has(next) }
  }
}

pub fn Reach.of(room: Room) -> Reach {
  claim identical(result.open(), room.open()) and result.starts() == [room.pose]

  Reach.from(Grid.of(room), [room.pose])
}

pub fn Reach.from(take grid: Grid, starts: [Pose]) -> Reach {
  proved require every start in starts { fits(grid.open, start) }
  claim identical(result.open(), old grid.open) and result.starts() == starts

  is_reached = List.filled(grid.clear.size * 4, false)
  var flood = Flood { grid, starts: proof_only(starts), poses: [], is_reached }
  for start in starts {
    proof driving.drives_nowhere(flood.grid.open, starts, start)
    flood.add(start)
  }

  flood.spread_from(0)
  Reach { flood }
}

pub spec fn Reach.open(self) -> SpecSet<Square> { @flood.grid.open }

pub spec fn Reach.starts(self) -> [Pose] { @flood.starts }

pub fn Reach.grid(self) -> read Grid { @flood.grid }

// Begins with the poses that take the fewest steps.
pub fn Reach.poses(self) -> [Pose] {
  claim every pose: Pose { result.has(pose) == can_drive(@open(), @starts(), pose) }

  @flood.poses
}

// Returns what shuts these poses off from the rest of the floor. Each barrier is one or two squares
// that aren't clear, and a jack can get in from outside only if all of some barrier is cleared.
pub fn Grid.barriers_around(self, poses: [Pose]) -> List<List<Square>> {
  var needed: List<[Square; 2]> = poses.map(pose => [pose.forks, pose.worker()])
  open = poses.filter(pose => @has_room_for(pose))
  for pose in Reach.from(copy self, open).poses() {
    for step in steps {
      if not @allows(pose, step) { needed.push(pose.swept(step)) }
    }
  }

  needed
    .map(squares => squares.filter(square => not @is_clear(square)))
    .filter(squares => not squares.is_empty())
}

// Returns where the jack could go once it had left its pallet at `pose` and withdrawn. That's none
// if it couldn't withdraw, or if the worker would be shut away from every dock.
pub fn Grid.reach_after(self, pose: Pose, docks: [Square]) -> Reach? {
  withdrawn = pose.pulled()
  if not (@has_room_for(pose) and @has_room_for(withdrawn)) { return none }

  var grid = copy self
  grid.fill(pose.forks)
  reach = Reach.from(grid, [withdrawn])
  if reach.has_dock(docks) { reach } else { none }
}

pub fn Reach.has(self, pose: Pose) -> Bool {
  claim result == can_drive(@open(), @starts(), pose)

  @flood.has(pose)
}

// Says whether the forks can get onto a square, facing any way.
pub fn Reach.touches(self, forks: Square) -> Bool {
  claim result == any facing: Direction { can_drive(@open(), @starts(), Pose { forks, facing }) }

  Direction.all.any(facing => @has(Pose { forks, facing }))
}

// Returns how many empty spots the forks can get onto.
pub fn Reach.count_spots(self, floor: Floor) -> Int {
  floor.squares(:storage).count(square => @touches(square))
}

// Says whether the forks can get into one of a floor's docks.
pub fn Reach.has_dock(self, docks: [Square]) -> Bool {
  claim every floor: Floor {
    if @starts().size == 1 and are_docks(floor, docks) {
      result == gets_to_dock(floor, @open(), @starts()[0])
    }
  }

  docks.any(dock => @touches(dock))
}

pub spec fn are_docks(floor: Floor, squares: [Square]) -> Bool {
  every square: Square { squares.has(square) == (floor.tile(square) is :dock) }
}

pub fn Reach.can_lift(self, pallet: Pallet, spot: Spot) -> Bool {
  claim result == any pose: Pose {
    can_drive(@open(), @starts(), pose) and faces_open_side(pose, pallet, spot)
  }

  Direction.all.any(facing => {
    pallet.accepts(spot, facing)
      and @has(Pose { forks: spot.square.toward(opposite(facing)), facing })
  })
}

// Takes away the pallet on a square, and adds the poses that this opens up.
pub fn Reach.remove_pallet(edit self, square: Square) {
  claim identical(@open(), (old self).open().with_key(square)) and @starts() == (old self).starts()

  @flood.vacate(square)
  first_new = @flood.poses.size
  @flood.add_steps_beside(square)
  @flood.spread_from(first_new)
}

fn Flood.vacate(edit self, square: Square) {
  claim identical(@grid.open, (old @grid.open).with_key(square))
  claim @starts == old @starts and @poses == old @poses

  prove every pose in @poses { can_drive(@grid.open.with_key(square), @starts, pose) } by {
    driving.drives_with_more_room(@grid.open, @grid.open.with_key(square), @starts, pose)
  }

  @grid.vacate(square)
}

// A step only sweeps squares that touch the forks or the worker along a side.
fn Flood.add_steps_beside(edit self, square: Square) {
  claim @has_grown_from(old self)
  claim every pose in old @poses {
    if is_beside(square, pose) { @has_followed(pose) }
  }

  for side in Direction.all {
    beside = square.toward(side)
    for j, facing in Direction.all {
      invariant every pose in old @poses {
        if is_on_side(square, side, pose) and Direction.all[..j].has(pose.facing) {
          @has_followed(pose)
        }
      }

      @add_neighbors_if_found(Pose { forks: beside, facing })
      @add_neighbors_if_found(Pose { forks: beside.toward(facing), facing })
    }
  }
}

fn Flood.add_neighbors_if_found(edit self, pose: Pose) {
  claim @has_grown_from(old self)
  claim if (old @poses).has(pose) { @has_followed(pose) }

  if @has(pose) { @add_neighbors(pose) }
}

spec fn Flood.has_grown_from(self, before: Flood) -> Bool {
  identical(@grid, before.grid) and @starts == before.starts and before.poses.is_prefix_of(@poses)
}

fn Flood.has(self, pose: Pose) -> Bool {
  claim result == @poses.has(pose)

  @grid.has(pose.forks) and @is_reached[@grid.pose_position(pose)]
}

fn Flood.spread_from(edit self, first: Size) {
  proved require first <= @poses.size and every pose in @poses[..first] { @has_followed(pose) }
  claim @has_grown_from(old self)
  claim every pose in @poses { @has_followed(pose) }

  var next = first
  while next < @poses.size {
    @add_neighbors(@poses[next])
    next += 1
  }
}

fn Flood.add_neighbors(edit self, pose: Pose) {
  proved require @poses.has(pose)
  claim @has_grown_from(old self) and @has_followed(pose)

  for at, step in steps {
    invariant every done in steps[..at] {
      if is_step(@grid.open, pose, pose.after(done)) { @poses.has(pose.after(done)) }
    }

    next = pose.after(step)
    if not @has(next) and @grid.allows(pose, step) {
      proof driving.drives_on(@grid.open, @starts, pose, next)
      @add(next)
    }
  }

  prove every next: Pose {
    if is_step(@grid.open, pose, next) { @poses.has(next) }
  } by {
    driving.has_key(@grid.open, pose, next)
  }
}

fn Flood.add(edit self, pose: Pose) {
  proved require fits(@grid.open, pose) and can_drive(@grid.open, @starts, pose)
  claim @has_grown_from(old self) and @poses == old @poses + [pose]

  @is_reached[@grid.pose_position(pose)] = true
  @poses.push(pose)
}

// A worker would sooner turn than shunt a long way sideways.
fn effort(pose: Pose, step: Step) -> Int {
  :move(direction) = step else return 2
  if direction.axis == pose.facing.axis { 1 } else { 4 }
}

data Visit { effort: Int, pose: Pose, came_by: (Pose, Step)? }

fn is_easier(first: Visit, second: Visit) -> Bool { first.effort < second.effort }

// Returns the easiest steps from where the jack is to a goal, or none if it can't get to one.
pub fn route(room: Room, is_goal: fn(Pose) -> Bool) -> List<Step>? {
  grid = Grid.of(room)
  var visited = Map<Pose, Visit>(), waiting = Heap<Visit>()
  waiting.push(Visit { effort: 0, pose: room.pose, came_by: none }, is_easier)
  while waiting.pop(is_easier) is some(visit) {
    pose = visit.pose
    if visited.has(pose) { continue }
    visited[pose] = visit
    if is_goal(pose) { return steps_to(pose, visited) }

    for step in steps {
      if not grid.allows(pose, step) { continue }
      total = visit.effort + effort(pose, step)
      waiting.push(
        Visit { effort: total, pose: pose.after(step), came_by: (pose, step) },
        is_easier,
      )
    }
  }

  none
}

// Returns the steps to the nearest dock.
pub fn route_to_dock(room: Room) -> List<Step>? {
  route(room, pose => room.floor.tile(pose.forks) is :dock)
}

// Returns the steps to where a standing pallet can be lifted from.
pub fn route_to_pallet(room: Room, id: Id) -> List<Step>? {
  :standing(spot) = room.places[id] else panic("it's standing in the room")
  route(room, pose => pose.ahead() == spot.square and room.pallets[id].accepts(spot, pose.facing))
}

fn steps_to(goal: Pose, visited: Map<Pose, Visit>) -> List<Step> {
  var backward = List<Step>(), pose = goal
  while visited[pose].came_by is some((previous, step)) {
    backward.push(step)
    pose = previous
  }

  backward.reversed()
}
