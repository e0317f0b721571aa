// Works through the schedule in order, and records each move.
import ./driving { gets_to_dock }
import ./floor { Floor }
import ./geometry { Axis, Pose, Square, Step }
import ./pallets { Id, Pallet }
import ./reach { Reach }
import ./room { Refusal, Room, can_leave, is_offered }

// Departures come first, since they make room.
pub type JobKind = departure | arrival

pub data Job { time: Moment, kind: JobKind, id: Id }

// One end of a move. On the floor, it's the jack's pose with the forks under the pallet.
pub type End = truck | floor(Pose)

// `time` is that of the job that was due when the move was made.
pub data Move { time: Moment, id: Id, from: End, to: End }

// A move from one place on the floor to another is work that a better plan might have saved.
pub fn Move.is_double_handling(self) -> Bool { @from is :floor(_) and @to is :floor(_) }

// The first half of a move, while its pallet is on the jack.
pub data Load { time: Moment, id: Id, from: End }

pub type Rehearsal {
  pub readonly room: Room,
  pub readonly moves: List<Move> = [],
  pub readonly load: Load? = none,
}
  // The worker can always drive to a dock.
  claim gets_to_dock(@room.floor.value, @room.open(), @room.pose)
  // `load` is the pallet on the jack.
  claim every id in 0..@room.places.size {
    (@room.places[id] is :on_jack) == (@load is some(load) and load.id == id)
  }
  claim if @load is some(load) { load.id < @room.places.size }
  // The moves account for where every pallet is and which of its sides are open, or for how the one
  // on the jack stood before it was lifted.
  claim every id in 0..@room.places.size {
    logged(@room.pallets[id], id, @moves) == match @room.places[id] {
      :expected => Logged.expected
      :standing(spot) => stood(@room.pallets[id], spot.square, spot.axis)
      :shipped => Logged.shipped
      :on_jack => if @load is some(load) {
        source(@room.pallets[id], load.from)
      } else {
        Logged.expected
      }
    }
  }
  // Each move picks its pallet up where the moves before it left that pallet, and from a side that
  // they left open.
  claim is_continuous(@room.pallets.value, @moves)
  // A pallet goes only onto its own truck.
  claim every move in @moves {
    move.id < @room.pallets.size
      and if move.to is :truck { @room.pallets[move.id].leaves == some(move.time) }
  }
  // A pallet comes only off its own truck.
  claim every move in @moves {
    if move.from is :truck {
      move.id < @room.pallets.size and arrives_at(@room.pallets[move.id], move.time)
    }
  }
  claim if @load is some(load) and load.from is :truck {
    load.id < @room.pallets.size and arrives_at(@room.pallets[load.id], load.time)
  }
  // The moves are in order of time, and no job that's left is earlier than any of them.
  claim every i, move in @moves {
    every earlier in @moves[..i] { earlier.time <= move.time }
  }
  claim every job: Job {
    if is_left(@room, @load, job) {
      every move in @moves { move.time <= job.time }
    }
  }
  // The move that's under way is for the job that's due.
  claim if @load is some(load) { is_now(@room, @load, load.time) }
  // A truck's arrivals come off in the order that they were listed.
  claim every j, later in @room.pallets.value {
    if later.origin is :arrives(time)
        and j < @room.places.size
        and @room.places[j] is not :expected {
      every i in 0..j {
        not (arrives_at(@room.pallets[i], time) and @room.places[i] is :expected)
      }
    }
  }
  // Each job takes one move, and every other move is counted as double handling.
  claim double_handling(@moves) == @moves.size - jobs_done(@room, @load)

spec fn arrives_at(pallet: Pallet, time: Moment) -> Bool { pallet.origin == :arrives(time) }

// The job is on the schedule, and hasn't been finished.
spec fn is_left(room: Room, load: Load?, job: Job) -> Bool {
  job.id < room.places.size and match job.kind {
    :departure =>
      room.pallets[job.id].leaves == some(job.time) and room.places[job.id] is not :shipped
    :arrival => arrives_at(room.pallets[job.id], job.time)
      and (room.places[job.id] is :expected
        or (load is some(it) and it.id == job.id and it.from is :truck))
  }
}

spec fn jobs_done(room: Room, load: Load?) -> Int {
  arrivals = room.pallets.count(pallet => pallet.origin is :arrives(_))
  unloading = if load is some(it) and it.from is :truck { 1 } else { 0 }
  arrivals - room.places.count_of(:expected) - unloading + room.places.count_of(:shipped)
}

// It's the time of the earliest job that's left.
spec fn is_now(room: Room, load: Load?, time: Moment) -> Bool {
  (any job: Job { is_left(room, load, job) and job.time == time }) and every job: Job {
    if is_left(room, load, job) { time <= job.time }
  }
}

// The job is an arrival that's due, and no other that's due was listed before it.
pub spec fn is_next_off(rehearsal: Rehearsal, job: Job) -> Bool {
  job.kind is :arrival
    and is_left(rehearsal.room, rehearsal.load, job)
    and is_now(rehearsal.room, rehearsal.load, job.time)
    and every id in 0..job.id {
      not is_left(rehearsal.room, rehearsal.load, Job { ..job, id })
    }
}

// Where a pallet is, going by a list of moves alone. A two-way pallet is open only along one axis.
spec type Logged = expected | at(Square, open_only: Axis?) | shipped

spec fn stood(pallet: Pallet, square: Square, axis: Axis) -> Logged {
  :at(square, if pallet.is_four_way { none } else { axis })
}

// How a pallet has to stand for a move to begin this way.
spec fn source(pallet: Pallet, from: End) -> Logged {
  if from is :floor(pose) { stood(pallet, pose.forks, pose.facing.axis) } else { :expected }
}

spec fn logged(pallet: Pallet, id: Int, moves: [Move]) -> Logged {
  last = moves.last() else {
    return if pallet.origin is :stock(spot) {
      stood(pallet, spot.square, spot.axis)
    } else {
      :expected
    }
  }

  if last.id != id { return logged(pallet, id, moves[..moves.size - 1]) }
  if last.to is :floor(pose) { stood(pallet, pose.forks, pose.facing.axis) } else { :shipped }
}

spec fn is_continuous(pallets: [Pallet], moves: [Move]) -> Bool {
  last = moves.last() else return true
  earlier = moves[..moves.size - 1]
  last.id < pallets.size
    and source(pallets[last.id], last.from) == logged(pallets[last.id], last.id, earlier)
    and is_continuous(pallets, earlier)
}

pub table Objection | message: Str {
  finished          | "There's nothing left to move."
  no_arrival_due    | "Nothing is waiting on a truck yet."
  not_due           | "This pallet doesn't leave on this truck."
  shuts_worker_in   | "That would shut the worker away from the dock."
}

// No move has been begun.
pub fn Rehearsal.is_fresh(self) -> Bool { @moves.is_empty() and @load is none }

// Returns none if the stock leaves no room for the jack at this pose, which is at a dock.
pub fn Rehearsal.starting_at(
  take floor: Floor,
  take pallets: List<Pallet>,
  start: Pose,
) -> Rehearsal? {
  claim if result is some(rehearsal) { rehearsal.is_fresh() }

  room = try Room.new(floor, pallets, start)
  proof driving.drives_nowhere(room.open(), [room.pose], room.pose)
  Rehearsal { room }
}

// Returns the jobs that are left, in order. An arrival isn't done until it has been set down.
pub fn Rehearsal.jobs(self) -> List<Job> {
  claim every job: Job { result.has(job) == is_left(@room, @load, job) }
  claim every j in 0..result.size {
    every i in 0..j { comes_before(result[i], result[j]) }
  }

  var jobs = List<Job>()
  for id, pallet in @room.pallets.value {
    invariant every job: Job {
      jobs.has(job) == (job.id < id and is_left(@room, @load, job))
    }

    invariant every j in 0..jobs.size {
      every i in 0..j {
        jobs[i].id < jobs[j].id or (jobs[i].id == jobs[j].id and jobs[i].kind != jobs[j].kind)
      }
    }

    place = @room.places[id]
    is_unloading = @load is some(load) and load.id == id and load.from is :truck
    if pallet.origin is :arrives(time) and (place is :expected or is_unloading) {
      jobs.push(Job { time, kind: :arrival, id })
    }

    if pallet.leaves is some(time) and place is not :shipped {
      jobs.push(Job { time, kind: :departure, id })
    }
  }

  jobs.sorted_by(job => (job.time, Int(job.kind)))
}

spec fn comes_before(first: Job, second: Job) -> Bool {
  if first.time != second.time { return first.time < second.time }
  if first.kind != second.kind { first.kind is :departure } else { first.id < second.id }
}

// Returns the jobs that share the earliest time. They can be done in any order, except that
// arrivals come off the truck in the order that they were listed.
pub fn Rehearsal.due(self) -> List<Job> {
  claim every job: Job {
    result.has(job) == (is_left(@room, @load, job) and is_now(@room, @load, job.time))
  }

  claim result.is_empty() == every job: Job { not is_left(@room, @load, job) }
  claim every j in 0..result.size {
    every i in 0..j { comes_before(result[i], result[j]) }
  }

  jobs = @jobs()
  jobs.filter(job => job.time == jobs[0].time)
}

pub fn Rehearsal.drive(edit self, step: Step) {
  spec before = @room
  @room.drive(step)
  proof driving.keeps_dock_after_step(@room.floor.value, @room.open(), before.pose, @room.pose)
}

pub fn Rehearsal.drive_along(edit self, route: [Step]) { @room.drive_along(route) }

// Takes the next arrival if the forks are in a dock, and otherwise lifts the pallet ahead. Where it
// could do either, it lifts the pallet only if that's the one that's `wanted`.
pub fn Rehearsal.pick_up(edit self, wanted: Id? = none) {
  spec faces_wanted = wanted is some(id) and is_offered(old @room, id)
  claim if fails { identical(self, old self) }
  claim @moves == old @moves
  claim if succeeds { old @load is none and @load is not none }

  // While there's a job left, the pallet that's wanted can be lifted from any open side.
  claim every job: Job {
    if faces_wanted and is_left(old @room, old @load, job) {
      succeeds and @load is some(load) and wanted == some(load.id)
    }
  }

  // A pallet that's lifted is recorded with the forks under it.
  claim if succeeds and faces_wanted {
    @load is some(load) and load.from == :floor((old @room.pose).pushed())
  }

  // The arrival that's unloaded is the next one.
  claim every job: Job {
    if succeeds and @load is some(load) and load.from is :truck and is_next_off(old self, job) {
      load.id == job.id
    }
  }

  // Otherwise an arrival that's due can always be unloaded.
  claim every job: Job {
    if job.kind is :arrival
        and is_left(old @room, none, job)
        and is_now(old @room, none, job.time)
        and old @load is none
        and (old @room).is_at_dock()
        and not faces_wanted {
      succeeds and @load is some(load) and load.from is :truck
    }
  }

  due = @due()
  time = due.first()?.time else fail Objection.finished
  if @load is not none { fail Refusal.already_loaded }

  if @room.is_at_dock() and not (wanted is some(it) and @room.can_lift(it)) {
    if due.first_where(job => job.kind is :arrival) is some(arrival) {
      prove every i in 0..arrival.id {
        not is_left(@room, @load, Job { time, kind: :arrival, id: i })
      } by {
        prove not due.has(Job { time, kind: :arrival, id: i })
      }

      @room.receive(arrival.id)
      proof driving.drives_nowhere(@room.open(), [@room.pose], @room.pose)
      @load = Load { time, id: arrival.id, from: :truck }
      return
    }

    if @room.pallet_at(@room.pose.ahead()) is none { fail Objection.no_arrival_due }
  }

  spec before = @room
  id = @room.lift()
  proof driving.keeps_dock_with_more_room(
    @room.floor.value,
    before.open(),
    @room.open(),
    before.pose,
  )
  proof driving.keeps_dock_after_step(@room.floor.value, @room.open(), before.pose, @room.pose)
  @load = Load { time, id, from: :floor(@room.pose) }
}

// Ships the jack's pallet if the forks are in a dock, and otherwise sets it down.
pub fn Rehearsal.put_down(edit self) {
  claim if fails { identical(self, old self) }
  claim if succeeds { old @load is not none and @load is none }
  claim (old @moves).is_prefix_of(@moves) and @moves.size <= (old @moves).size + 1

  // The move that's recorded is the one that was made. There's none only for a pallet that's back
  // on its square.
  claim if succeeds and old @load is some(load) {
    to: End = if (old @room).is_at_dock() { :truck } else { :floor(old @room.pose) }
    @moves == old @moves + [Move { time: load.time, id: load.id, from: load.from, to }]
      or (@moves == old @moves and is_same_square(load.from, to))
  }

  // A departure can be loaded just when it's due.
  claim if old @load is some(load) and (old @room).is_at_dock() {
    succeeds == (@room.pallets[load.id].leaves is some(time) and is_now(old @room, old @load, time))
  }

  // A pallet can be set down wherever there's room for it, unless that would shut the worker in.
  claim if old @load is not none and @room.floor.tile(old @room.pose.forks) is :storage {
    succeeds == can_leave(old @room, old @room.pose, (old @room.pose).pulled())
  }

  load = @load else fail Refusal.not_loaded
  pose = @room.pose
  if @room.is_at_dock() {
    if @room.pallets[load.id].leaves != load.time { fail Objection.not_due }
    @room.ship()
    proof driving.drives_nowhere(@room.open(), [pose], pose)
    @moves.push(Move { time: load.time, id: load.id, from: load.from, to: :truck })
  } else {
    var after = copy @room
    _ = after.set_down()
    spec left = @room.open().without(pose.forks)
    proof driving.keeps_dock_with_more_room(@room.floor.value, left, after.open(), after.pose)
    proof driving.keeps_dock_with_more_room(@room.floor.value, after.open(), left, after.pose)
    reach = Reach.of(after)
    if not reach.has_dock(after.floor.squares(:dock)) { fail Objection.shuts_worker_in }

    @room = after
    if not is_put_back(@room.pallets[load.id], load.from, pose, reach) {
      @moves.push(Move { time: load.time, id: load.id, from: load.from, to: :floor(pose) })
    }
  }

  @load = none
}

pub spec fn is_same_square(from: End, to: End) -> Bool {
  from is :floor(start) and to is :floor(end) and start.forks == end.forks
}

// A pallet that ends up just as it was gives the crew nothing to do, unless moving it let the jack
// through to a side that it can't drive around to. `reach` is where the jack can go afterward.
fn is_put_back(pallet: Pallet, from: End, to: Pose, reach: Reach) -> Bool {
  from is :floor(start)
    and start.forks == to.forks
    and (pallet.is_four_way or start.facing.axis == to.facing.axis)
    and reach.has(start.pulled())
}

pub fn double_handling(moves: [Move]) -> Int { moves.count(move => move.is_double_handling()) }
