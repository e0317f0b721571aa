// Where the jack can get to. A loaded jack takes the same room as an empty one, and every step can
// be taken backward, so one search answers both for going in and for coming out.
import ./geometry { Direction, Pose, Square, Step, opposite, steps }
import ./pallets { Id, Pallet, Spot }
import ./room { Room }

// Which squares are clear. It's a copy of the room that a search is free to change.
pub type Grid { width: Size, height: Size, clear: List<Bool> }

pub fn Grid.of(room: Room) -> Grid {
  width = room.floor.width
  height = room.floor.height()
  clear = List.filled_by(width * height, at => {
    room.floor.tile(Square { x: at % width, y: at / width }) is not :wall
  })

  var grid = Grid { width, height, clear }
  for place in room.places {
    if place is :standing(spot) { grid.fill(spot.square) }
  }

  grid
}

pub fn Grid.fill(edit self, square: Square) { @clear[@position(square)] = false }

pub fn Grid.is_clear(self, square: Square) -> Bool { @has(square) and @clear[@position(square)] }

fn Grid.has(self, square: Square) -> Bool { 0 <= square.x < @width and 0 <= square.y < @height }

fn Grid.position(self, square: Square) -> Int { square.y * @width + square.x }

fn Grid.pose_position(self, pose: Pose) -> Int { @position(pose.forks) * 4 + Int(pose.facing) }

fn Grid.allows(self, pose: Pose, step: Step) -> Bool {
  [first, second] = pose.swept(step)
  @is_clear(first) and @is_clear(second)
}

// Every pose that the jack can get to. `poses` begins with those that take the fewest steps.
pub type Reach { pub readonly grid: Grid, pub readonly poses: List<Pose>, is_reached: List<Bool> }

pub fn Reach.of(room: Room) -> Reach { Reach.from(Grid.of(room), [room.pose]) }

pub fn Reach.from(take grid: Grid, starts: [Pose]) -> Reach {
  is_reached = List.filled(grid.clear.size * 4, false)
  var reach = Reach { grid, poses: [], is_reached }
  for start in starts { reach.add(start) }
  reach.spread_from(0)
  reach
}

// Returns what shuts these poses off from the rest of the floor. Each barrier is one or two squares
// that aren't clear, and a jack can get in from outside only if all of some barrier is cleared.
pub fn Grid.barriers_around(self, poses: [Pose]) -> List<List<Square>> {
  var needed: List<[Square; 2]> = poses.map(pose => [pose.forks, pose.worker()])
  open = poses.filter(pose => @is_clear(pose.forks) and @is_clear(pose.worker()))
  for pose in Reach.from(copy self, open).poses {
    for step in steps {
      if not @allows(pose, step) { needed.push(pose.swept(step)) }
    }
  }

  needed
    .map(squares => squares.filter(square => not @is_clear(square)))
    .filter(squares => not squares.is_empty())
}

pub fn Reach.has(self, pose: Pose) -> Bool {
  @grid.has(pose.forks) and @is_reached[@grid.pose_position(pose)]
}

// Says whether the forks can get onto a square, facing any way.
pub fn Reach.touches(self, forks: Square) -> Bool {
  Direction.all.any(facing => @has(Pose { forks, facing }))
}

pub fn Reach.can_lift(self, pallet: Pallet, spot: Spot) -> Bool {
  Direction.all.any(facing => {
    pallet.accepts(spot, facing)
      and @has(Pose { forks: spot.square.toward(opposite(facing)), facing })
  })
}

// Takes away the pallet on a square, and adds the poses that this opens up.
pub fn Reach.remove_pallet(edit self, square: Square) {
  @grid.clear[@grid.position(square)] = true
  first_new = @poses.size

  // A step only sweeps squares that touch the forks or the worker along a side.
  for side in Direction.all {
    beside = square.toward(side)
    for facing in Direction.all {
      for forks in [beside, beside.toward(facing)] {
        pose = Pose { forks, facing }
        if @has(pose) { @add_neighbors(pose) }
      }
    }
  }

  @spread_from(first_new)
}

fn Reach.spread_from(edit self, first: Size) {
  var next = first
  while next < @poses.size {
    @add_neighbors(@poses[next])
    next += 1
  }
}

fn Reach.add_neighbors(edit self, pose: Pose) {
  for step in steps {
    next = pose.after(step)
    if not @has(next) and @grid.allows(pose, step) { @add(next) }
  }
}

fn Reach.add(edit self, pose: Pose) {
  @is_reached[@grid.pose_position(pose)] = true
  @poses.push(pose)
}

// A worker would sooner turn than shunt a long way sideways.
fn effort(pose: Pose, step: Step) -> Int {
  :move(direction) = step else return 2
  if direction.axis == pose.facing.axis { 1 } else { 4 }
}

data Visit { effort: Int, pose: Pose, came_by: (Pose, Step)? }

fn is_easier(first: Visit, second: Visit) -> Bool { first.effort < second.effort }

// Returns the easiest steps from where the jack is to a goal, or none if it can't get to one.
pub fn route(room: Room, is_goal: fn(Pose) -> Bool) -> List<Step>? {
  grid = Grid.of(room)
  var visited = Map<Pose, Visit>(), waiting = Heap<Visit>()
  waiting.push(Visit { effort: 0, pose: room.pose, came_by: none }, is_easier)
  while waiting.pop(is_easier) is some(visit) {
    pose = visit.pose
    if visited.has(pose) { continue }
    visited[pose] = visit
    if is_goal(pose) { return steps_to(pose, visited) }

    for step in steps {
      if not grid.allows(pose, step) { continue }
      total = visit.effort + effort(pose, step)
      waiting.push(
        Visit { effort: total, pose: pose.after(step), came_by: (pose, step) },
        is_easier,
      )
    }
  }

  none
}

// Returns the steps to where a standing pallet can be lifted from.
pub fn route_to_pallet(room: Room, id: Id) -> List<Step>? {
  :standing(spot) = room.places[id] else panic("it's standing in the room")
  route(room, pose => pose.ahead() == spot.square and room.pallets[id].accepts(spot, pose.facing))
}

fn steps_to(goal: Pose, visited: Map<Pose, Visit>) -> List<Step> {
  var backward = List<Step>(), pose = goal
  while visited[pose].came_by is some((previous, step)) {
    backward.push(step)
    pose = previous
  }

  backward.reversed()
}
