// Lemmas about driving.
part of driving

// There's a key for every step.
pub proof fn has_key(open: SpecSet<Square>, from: Pose, to: Pose) {
  require is_step(open, from, to)
  claim any step in steps { from.after(step) == to }
}

pub proof fn drives_nowhere(open: SpecSet<Square>, starts: [Pose], start: Pose) {
  require starts.has(start), fits(open, start)
  claim can_drive(open, starts, start)
  prove Path { poses: [start] }.leads(open, starts, start)
}

pub proof fn drives_on(open: SpecSet<Square>, starts: [Pose], from: Pose, to: Pose) {
  require can_drive(open, starts, from), is_step(open, from, to)
  claim can_drive(open, starts, to)
  prove every path: Path {
    if path.leads(open, starts, from) { can_drive(open, starts, to) }
  } by {
    prove Path { poses: path.poses + [to] }.leads(open, starts, to)
  }
}

pub proof fn drives_with_more_room(
  open: SpecSet<Square>,
  wider: SpecSet<Square>,
  starts: [Pose],
  goal: Pose,
) {
  require can_drive(open, starts, goal), wider.has_all(open)
  claim can_drive(wider, starts, goal)
  prove every path: Path {
    if path.leads(open, starts, goal) { can_drive(wider, starts, goal) }
  }
}

// Wherever the jack can get to, it can get back from.
pub proof fn drives_back(open: SpecSet<Square>, start: Pose, goal: Pose) {
  require can_drive(open, [start], goal)
  claim can_drive(open, [goal], start)
  prove every path: Path {
    if path.leads(open, [start], goal) { can_drive(open, [goal], start) }
  } by {
    prove Path { poses: path.poses.reversed() }.leads(open, [goal], start)
  }
}

pub proof fn drives_by_way_of(open: SpecSet<Square>, start: Pose, middle: Pose, goal: Pose) {
  require can_drive(open, [start], middle), can_drive(open, [middle], goal)
  claim can_drive(open, [start], goal)
  prove every path: Path {
    if path.leads(open, [middle], goal) { can_drive(open, [start], goal) }
  } by {
    follows_path(open, start, path.poses)
  }
}

proof fn follows_path(open: SpecSet<Square>, start: Pose, poses: [Pose]) {
  require poses.size > 0, can_drive(open, [start], poses[0])
  require every i in 1..poses.size { is_step(open, poses[i - 1], poses[i]) }
  claim can_drive(open, [start], poses[poses.size - 1])

  if poses.size > 1 {
    follows_path(open, start, poses[..poses.size - 1])
    drives_on(open, [start], poses[poses.size - 2], poses[poses.size - 1])
  }
}

pub proof fn keeps_dock_with_more_room(
  floor: Floor,
  open: SpecSet<Square>,
  wider: SpecSet<Square>,
  start: Pose,
) {
  require wider.has_all(open)
  claim if gets_to_dock(floor, open, start) { gets_to_dock(floor, wider, start) }
  prove every goal: Pose {
    if can_drive(open, [start], goal) { can_drive(wider, [start], goal) }
  }
}

pub proof fn keeps_dock_after_step(floor: Floor, open: SpecSet<Square>, from: Pose, to: Pose) {
  require gets_to_dock(floor, open, from), is_step(open, from, to)
  claim gets_to_dock(floor, open, to)

  drives_nowhere(open, [to], to)
  drives_on(open, [to], to, from)
  prove every goal: Pose {
    if can_drive(open, [from], goal) { can_drive(open, [to], goal) }
  } by {
    drives_by_way_of(open, to, from, goal)
  }
}
