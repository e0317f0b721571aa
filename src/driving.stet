// What it means for the jack to be able to get somewhere. The claims about the room and its
// searches are stated in these terms. None of this runs, and it calls none of the code that it's
// used to judge.
//
// `open` is the squares that have no wall and no standing pallet.
part proofs/driving

import ./floor { Floor }
import ./geometry { Direction, Pose, Square, steps }

spec fn is_open(open: SpecSet<Square>, x: Int, y: Int) -> Bool {
  0 <= x <= Int.max_value() and 0 <= y <= Int.max_value() and open.has(Square { x, y })
}

// There's room for the forks, and for the worker behind them.
pub spec fn fits(open: SpecSet<Square>, pose: Pose) -> Bool {
  is_open(open, pose.forks.x, pose.forks.y)
    and is_open(open, pose.forks.x - pose.facing.dx, pose.forks.y - pose.facing.dy)
}

// The jack either slides one square, or makes a quarter turn about its forks. In a turn, the worker
// also passes through the fourth square of the block.
pub spec fn is_step(open: SpecSet<Square>, from: Pose, to: Pose) -> Bool {
  (here, there) = (from.forks, to.forks)
  is_slide = from.facing == to.facing and (here.x - there.x).abs() + (here.y - there.y).abs() == 1
  is_turn = here == there
    and from.facing.axis != to.facing.axis
    and is_open(
      open,
      here.x - from.facing.dx - to.facing.dx,
      here.y - from.facing.dy - to.facing.dy,
    )
  fits(open, from) and fits(open, to) and (is_slide or is_turn)
}

pub spec data Path { poses: [Pose] }

pub spec fn Path.leads(self, open: SpecSet<Square>, starts: [Pose], goal: Pose) -> Bool {
  @poses.size > 0
    and starts.has(@poses[0])
    and fits(open, @poses[0])
    and @poses[@poses.size - 1] == goal
    and every i in 1..@poses.size { is_step(open, @poses[i - 1], @poses[i]) }
}

// Some steps take the jack from one of `starts` to the goal.
pub spec fn can_drive(open: SpecSet<Square>, starts: [Pose], goal: Pose) -> Bool {
  opaque
  any path: Path { path.leads(open, starts, goal) }
}

// The forks or the worker is on the next square to this one, on that side.
pub spec fn is_on_side(square: Square, side: Direction, pose: Pose) -> Bool {
  (dx, dy) = (pose.forks.x - square.x - side.dx, pose.forks.y - square.y - side.dy)
  (dx == 0 and dy == 0) or (dx == pose.facing.dx and dy == pose.facing.dy)
}

pub spec fn is_beside(square: Square, pose: Pose) -> Bool {
  any side in Direction.all { is_on_side(square, side, pose) }
}

pub spec fn gets_to_dock(floor: Floor, open: SpecSet<Square>, start: Pose) -> Bool {
  opaque

  claim if result { fits(open, start) }

  any goal: Pose {
    floor.tile(goal.forks) is :dock and can_drive(open, [start], goal)
  }
}
