// What it means for the jack to be able to get somewhere. The claims about the room and its
// searches are stated in these terms. None of this runs, and it calls none of the code that it's
// used to judge.
//
// `open` is the squares that have no wall and no standing pallet.
import ./floor { Floor }
import ./geometry { Direction, Pose, Square, steps }

spec fn is_open(open: SpecSet<Square>, x: Int, y: Int) -> Bool {
  0 <= x <= Int.max_value() and 0 <= y <= Int.max_value() and open.has(Square { x, y })
}

// There's room for the forks, and for the worker behind them.
pub spec fn fits(open: SpecSet<Square>, pose: Pose) -> Bool {
  is_open(open, pose.forks.x, pose.forks.y)
    and is_open(open, pose.forks.x - pose.facing.dx, pose.forks.y - pose.facing.dy)
}

// The jack either slides one square, or makes a quarter turn about its forks. In a turn, the worker
// also passes through the fourth square of the block.
pub spec fn is_step(open: SpecSet<Square>, from: Pose, to: Pose) -> Bool {
  (here, there) = (from.forks, to.forks)
  is_slide = from.facing == to.facing and (here.x - there.x).abs() + (here.y - there.y).abs() == 1
  is_turn = here == there
    and from.facing.axis != to.facing.axis
    and is_open(
      open,
      here.x - from.facing.dx - to.facing.dx,
      here.y - from.facing.dy - to.facing.dy,
    )
  fits(open, from) and fits(open, to) and (is_slide or is_turn)
}

pub spec data Path { poses: [Pose] }

pub spec fn Path.leads(self, open: SpecSet<Square>, starts: [Pose], goal: Pose) -> Bool {
  @poses.size > 0
    and starts.has(@poses[0])
    and fits(open, @poses[0])
    and @poses[@poses.size - 1] == goal
    and every i in 1..@poses.size { is_step(open, @poses[i - 1], @poses[i]) }
}

// Some steps take the jack from one of `starts` to the goal.
pub spec fn can_drive(open: SpecSet<Square>, starts: [Pose], goal: Pose) -> Bool {
  opaque
  any path: Path { path.leads(open, starts, goal) }
}

// There's a key for every step.
pub proof fn has_key(open: SpecSet<Square>, from: Pose, to: Pose) {
  require is_step(open, from, to)
  claim any step in steps { from.after(step) == to }
}

pub proof fn drives_nowhere(open: SpecSet<Square>, starts: [Pose], start: Pose) {
  require starts.has(start), fits(open, start)
  claim can_drive(open, starts, start)
  prove Path { poses: [start] }.leads(open, starts, start)
}

pub proof fn drives_on(open: SpecSet<Square>, starts: [Pose], from: Pose, to: Pose) {
  require can_drive(open, starts, from), is_step(open, from, to)
  claim can_drive(open, starts, to)
  prove every path: Path {
    if path.leads(open, starts, from) { can_drive(open, starts, to) }
  } by {
    prove Path { poses: path.poses + [to] }.leads(open, starts, to)
  }
}

pub proof fn drives_with_more_room(
  open: SpecSet<Square>,
  wider: SpecSet<Square>,
  starts: [Pose],
  goal: Pose,
) {
  require can_drive(open, starts, goal), wider.has_all(open)
  claim can_drive(wider, starts, goal)
  prove every path: Path {
    if path.leads(open, starts, goal) { can_drive(wider, starts, goal) }
  }
}

// Wherever the jack can get to, it can get back from.
pub proof fn drives_back(open: SpecSet<Square>, start: Pose, goal: Pose) {
  require can_drive(open, [start], goal)
  claim can_drive(open, [goal], start)
  prove every path: Path {
    if path.leads(open, [start], goal) { can_drive(open, [goal], start) }
  } by {
    prove Path { poses: path.poses.reversed() }.leads(open, [goal], start)
  }
}

// The forks or the worker is on the next square to this one, on that side.
pub spec fn is_on_side(square: Square, side: Direction, pose: Pose) -> Bool {
  (dx, dy) = (pose.forks.x - square.x - side.dx, pose.forks.y - square.y - side.dy)
  (dx == 0 and dy == 0) or (dx == pose.facing.dx and dy == pose.facing.dy)
}

pub spec fn is_beside(square: Square, pose: Pose) -> Bool {
  any side in Direction.all { is_on_side(square, side, pose) }
}

pub proof fn drives_by_way_of(open: SpecSet<Square>, start: Pose, middle: Pose, goal: Pose) {
  require can_drive(open, [start], middle), can_drive(open, [middle], goal)
  claim can_drive(open, [start], goal)
  prove every path: Path {
    if path.leads(open, [middle], goal) { can_drive(open, [start], goal) }
  } by {
    follows_path(open, start, path.poses)
  }
}

proof fn follows_path(open: SpecSet<Square>, start: Pose, poses: [Pose]) {
  require poses.size > 0, can_drive(open, [start], poses[0])
  require every i in 1..poses.size { is_step(open, poses[i - 1], poses[i]) }
  claim can_drive(open, [start], poses[poses.size - 1])

  if poses.size > 1 {
    follows_path(open, start, poses[..poses.size - 1])
    drives_on(open, [start], poses[poses.size - 2], poses[poses.size - 1])
  }
}

pub spec fn gets_to_dock(floor: Floor, open: SpecSet<Square>, start: Pose) -> Bool {
  opaque

  claim if result { fits(open, start) }

  any goal: Pose {
    floor.tile(goal.forks) is :dock and can_drive(open, [start], goal)
  }
}

pub proof fn keeps_dock_with_more_room(
  floor: Floor,
  open: SpecSet<Square>,
  wider: SpecSet<Square>,
  start: Pose,
) {
  require wider.has_all(open)
  claim if gets_to_dock(floor, open, start) { gets_to_dock(floor, wider, start) }
  prove every goal: Pose {
    if can_drive(open, [start], goal) { can_drive(wider, [start], goal) }
  }
}

pub proof fn keeps_dock_after_step(floor: Floor, open: SpecSet<Square>, from: Pose, to: Pose) {
  require gets_to_dock(floor, open, from), is_step(open, from, to)
  claim gets_to_dock(floor, open, to)

  drives_nowhere(open, [to], to)
  drives_on(open, [to], to, from)
  prove every goal: Pose {
    if can_drive(open, [from], goal) { can_drive(open, [to], goal) }
  } by {
    drives_by_way_of(open, to, from, goal)
  }
}
