// A slow, plain version of the rules in README.md and NOTES.md, for tests to compare the program
// with. It reads the program's records, and calls none of its geometry or searches.
import ./geometry { Direction, Pose, Square }
import ./rehearsal { Job, Move }
import ./room { Room }

pub type Point = (Int, Int)

// The forks' square, and the worker's.
pub data Jack { forks: Point, worker: Point }

pub fn point(square: Square) -> Point { (square.x, square.y) }

pub fn jack_at(pose: Pose) -> Jack {
  (x, y) = point(pose.forks)
  worker = match pose.facing {
    :north => (x, y + 1)
    :south => (x, y - 1)
    :east => (x - 1, y)
    :west => (x + 1, y)
  }

  Jack { forks: (x, y), worker }
}

pub fn clear_points(room: Room) -> Set<Point> {
  var clear = Set<Point>()
  for y in 0..room.floor.height() {
    for x in 0..room.floor.width {
      square = Square { x, y }
      is_taken = room.places.any(place => place is :standing(spot) and spot.square == square)
      if room.floor.tile(square) is not :wall and not is_taken { clear.add((x, y)) }
    }
  }

  clear
}

// A jack rolls along its own line, and can be worked into any position in a clear two-by-two block.
pub fn reachable(clear: Set<Point>, start: Jack) -> Set<Jack> {
  var found = Set.of([start]), waiting: List<Jack> = [start]
  while waiting.pop() is some(jack) {
    (x, y) = jack.forks
    (dx, dy) = (x - jack.worker.0, y - jack.worker.1)
    var options: List<Jack> = [
      Jack { forks: (x + dx, y + dy), worker: (x, y) },
      Jack { forks: jack.worker, worker: (x - 2 * dx, y - 2 * dy) },
    ]

    for side in [1, -1] {
      (sx, sy) = (dy * side, dx * side)
      block = [(x, y), (x + sx, y + sy), (x + sx - dx, y + sy - dy), jack.worker]
      if not block.all(corner => clear.has(corner)) { continue }
      for i in 0..4 {
        options.push(Jack { forks: block[i], worker: block[(i + 1) % 4] })
        options.push(Jack { forks: block[(i + 1) % 4], worker: block[i] })
      }
    }

    for option in options {
      if clear.has(option.forks) and clear.has(option.worker) and found.add(option) {
        waiting.push(option)
      }
    }
  }

  found
}

// A pallet on the floor. `sides` are the directions in which it's open.
data Standing { at: Point, sides: List<Point> }

fn standing_at(room: Room, id: Int, at: Point, is_north_south: Bool) -> Standing {
  var sides = List<Point>()
  if room.pallets[id].is_four_way or is_north_south { sides.extend([(0, 1), (0, -1)]) }
  if room.pallets[id].is_four_way or not is_north_south { sides.extend([(1, 0), (-1, 0)]) }
  Standing { at, sides }
}

// The room as one truck finds it. `load` is the pallets that leave on that truck.
data Scene { clear: Set<Point>, standing: Map<Int, Standing>, load: Set<Int>, start: Jack }

fn scene_at(room: Room, time: Moment) -> Scene {
  var clear = clear_points(room), standing = Map<Int, Standing>(), load = Set<Int>()
  for id, place in room.places {
    :standing(spot) = place else continue
    if room.pallets[id].leaves is some(leaves) and leaves < time {
      clear.add(point(spot.square))
    } else {
      standing[id] = standing_at(room, id, point(spot.square), spot.axis is :north_south)
      if room.pallets[id].leaves == time { load.add(id) }
    }
  }

  Scene { clear, standing, load, start: jack_at(room.pose) }
}

// Returns the pallets that the jack could slide straight under.
fn Scene.liftable(self) -> List<Int> {
  jacks = reachable(@clear, @start)
  @standing.keys().filter(id => {
    (x, y) = @standing[id].at
    @standing[id].sides.any(((dx, dy)) => {
      jacks.has(Jack { forks: (x + dx, y + dy), worker: (x + 2 * dx, y + 2 * dy) })
    })
  })
}

fn Scene.remove(edit self, id: Int) {
  @clear.add((@standing.swap_remove(id) else panic("it was standing")).at)
}

// Loads all that can be got at, and returns the other pallets that can then be lifted.
fn Scene.load_truck(edit self) -> List<Int> {
  loop {
    free = @liftable()
    loaded = free.filter(id => @load.has(id))
    if loaded.is_empty() { return free }
    for id in loaded { @remove(id) }
  }
}

fn layers_in(take scene: Scene, id: Int) -> Int? {
  var count = 0
  loop {
    free = scene.load_truck()
    if not scene.standing.has(id) { return count }
    if free.is_empty() { return none }
    for other in free { scene.remove(other) }
    count += 1
  }
}

// Tries every choice of pallets to move, and returns the fewest, or none if that's over `limit`.
fn fewest_in(scene: Scene, id: Int, limit: Int) -> Int? {
  var choices: Set<List<Int>> = Set.of([List<Int>()])
  for count in 0..=limit {
    var longer = Set<List<Int>>()
    for moved in choices {
      var dug = copy scene
      for other in moved { dug.remove(other) }
      free = dug.load_truck()
      if not dug.standing.has(id) { return count }
      for other in free { longer.add((moved + [other]).sorted()) }
    }

    choices = longer
  }

  none
}

// README.md promises an exact count up to here.
const exact_limit = 3

// Returns the layers of digging that a departure takes, or none if it can't be got out.
pub fn layers(room: Room, id: Int) -> Int? {
  if room.places[id] is not :standing(_) { return none }
  layers_in(scene_at(room, try room.pallets[id].leaves), id)
}

// Returns the fewest pallets that have to be moved for a departure, if that's within the limit.
pub fn fewest(room: Room, id: Int) -> Int? {
  if room.places[id] is not :standing(_) { return none }
  fewest_in(scene_at(room, try room.pallets[id].leaves), id, exact_limit)
}

// Returns what the pallet on the jack would bury if it were set down from this position, or none if
// it can't be set down there.
pub fn buried(room: Room, jack: Jack) -> Set<Size>? {
  (x, y) = jack.forks
  if room.floor.tile(Square { x, y }) is not :storage { return none }

  var clear = clear_points(room)
  clear.retain(other => other != jack.forks)
  withdrawn = backed_out(jack)
  if not clear.has(withdrawn.worker) { return none }
  if not has_dock(room, reachable(clear, withdrawn)) { return none }

  carried = room.places.find(:on_jack) else panic("a pallet is on the jack")
  var found = Set<Size>()
  for id, pallet in room.pallets {
    leaves = pallet.leaves else continue
    if room.places[id] is not :standing(_) { continue }
    if room.pallets[carried].leaves is some(own) and own <= leaves { continue }

    before = scene_at(room, leaves)
    layers_before = layers_in(before, id) else continue
    var after = Scene { ..before, start: withdrawn }
    after.clear.retain(other => other != jack.forks)
    if fewest_in(before, id, exact_limit) is some(count) {
      // The crew may move the new pallet like any other.
      after.standing[carried] = standing_at(room, carried, jack.forks, x == jack.worker.0)
      if fewest_in(after, id, count) is none { found.add(id) }
    } else if not (layers_in(after, id) is some(layers_after) and layers_after <= layers_before) {
      found.add(id)
    }
  }

  found
}

// Says whether a pallet from a truck could be left anywhere, with the worker free to go back.
pub fn has_spot(room: Room) -> Bool {
  clear = clear_points(room)
  reachable(clear, jack_at(room.pose)).any(jack => {
    rest = clear.difference(Set.of([jack.forks]))
    is_storage(room, jack.forks)
      and rest.has(backed_out(jack).worker)
      and has_dock(room, reachable(rest, backed_out(jack)))
  })
}

// Returns how many empty storage squares the forks can get onto.
pub fn spots_in_reach(room: Room) -> Int {
  jacks = reachable(clear_points(room), jack_at(room.pose))
  Set.of(jacks.map(jack => jack.forks)).count(at => is_storage(room, at))
}

fn is_storage(room: Room, at: Point) -> Bool {
  room.floor.tile(Square { x: at.0, y: at.1 }) is :storage
}

// Returns the room with the jack at every place where it may start, the best first.
pub fn starts(room: Room) -> List<Room> {
  var rooms = List<Room>()
  clear = clear_points(room)
  for (x, y) in clear {
    for facing in Direction.all {
      pose = Pose { forks: Square { x, y }, facing }
      if is_dock(room, (x, y)) and clear.has(jack_at(pose).worker) {
        rooms.push(Room.new(room.floor.value, room.pallets.value, pose) else panic("it's clear"))
      }
    }
  }

  rooms.map(it => (drawbacks(it), copy it)).sorted_by(it => it.0).map(it => copy it.1)
}

// Lower is better, and each counts only if those before it are equal.
fn drawbacks(room: Room) -> List<Int> {
  jack = jack_at(room.pose)
  ways_out = List.filled_by(room.pallets.size, id => id).filter(id => layers(room, id) is not none)
  spots = spots_in_reach(room)
  [
    -ways_out.size,
    -min(spots, room.places.count(place => place is :expected)),
    ways_out.sum(id => fewest(room, id) else 4),
    -spots,
    -reachable(clear_points(room), jack).size,
    if is_dock(room, jack.worker) { 1 } else { 0 },
    jack.forks.1,
    jack.forks.0,
  ]
}

// Returns the jobs that these moves leave undone. At each time, the departures are first.
pub fn jobs_after(start: Room, moves: [Move]) -> List<Job> {
  var arrivals = List<Job>(), departures = List<Job>()
  for id, pallet in start.pallets {
    own = moves.filter(move => move.id == id)
    if pallet.origin is :arrives(time) and not own.any(move => move.from is :truck) {
      arrivals.push(Job { time, kind: :arrival, id })
    }

    if pallet.leaves is some(time) and not own.any(move => move.to is :truck) {
      departures.push(Job { time, kind: :departure, id })
    }
  }

  (departures + arrivals).sorted_by(job => job.time)
}

// Says whether a move is listed under the job that's due, and whether any truck that it meets is
// the right one.
fn is_on_schedule(move: Move, left: [Job]) -> Bool {
  due = left.filter(job => job.time == left[0].time)
  next_off = due.first_where(job => job.kind is :arrival)
  due.first()?.time == move.time
    and (move.from is not :truck or next_off?.id == move.id)
    and (move.to is not :truck or due.any(job => job.kind is :departure and job.id == move.id))
}

// Says whether a crew could make these moves, in order, in the room as it was at the start.
pub fn can_follow(start: Room, moves: [Move]) -> Bool {
  var jack = jack_at(start.pose), clear = clear_points(start)

  // Each standing pallet's square, and whether its ends face north and south.
  var standing = Map<Int, (Point, Bool)>()
  for id, place in start.places {
    if place is :standing(spot) {
      standing[id] = (point(spot.square), spot.axis is :north_south)
    }
  }

  for at, move in moves {
    if not is_on_schedule(move, jobs_after(start, moves[..at])) { return false }
    if move.from is :floor(pose) {
      under = jack_at(pose)
      (square, is_north_south) = standing.swap_remove(move.id) else return false
      is_open = start.pallets[move.id].is_four_way or is_north_south == (square.0 == under.worker.0)
      if square != under.forks or not is_open { return false }
      if not reachable(clear, jack).has(backed_out(under)) { return false }
      clear.add(square)
    } else if start.pallets[move.id].origin != :arrives(move.time) {
      return false
    }

    jacks = reachable(clear, jack)
    if move.to is :floor(pose) {
      under = jack_at(pose)
      jack = backed_out(under)
      if not (is_storage(start, under.forks) and jacks.has(under) and jacks.has(jack)) {
        return false
      }

      clear.retain(other => other != under.forks)
      standing[move.id] = (under.forks, under.forks.0 == under.worker.0)
    }

    if not has_dock(start, reachable(clear, jack)) { return false }
  }

  true
}

fn backed_out(jack: Jack) -> Jack {
  (x, y) = jack.worker
  Jack { forks: (x, y), worker: (2 * x - jack.forks.0, 2 * y - jack.forks.1) }
}

fn has_dock(room: Room, jacks: Set<Jack>) -> Bool { jacks.any(jack => is_dock(room, jack.forks)) }

fn is_dock(room: Room, at: Point) -> Bool { room.floor.tile(Square { x: at.0, y: at.1 }) is :dock }
