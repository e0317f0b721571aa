import random
import ./crew
import ./digging { stored_in }
import ./fixtures {
  crowded_room, deep_room, random_or_crowded_room, go_astray, overbooked, random_room, rehearsal_of,
  room_with, scattered_room, two_lanes,
}
import ./model
import ./rehearsal { double_handling }

// Does the next errand, and returns false if there's none that can be done.
fn run_errand(edit rehearsal: Rehearsal, edit guide: Guide, choice: Size = 0) -> Bool {
  steps = guide.errand.route(rehearsal.room, choice) else return false
  for step in steps { rehearsal.drive(step) }
  if rehearsal.load is none {
    rehearsal.pick_up(guide.errand.to_lift())
  } else {
    rehearsal.put_down()
  }

  guide = guide.next(rehearsal)
  true
}

fn first_errand(rows: [Str]) -> Errand { Guide.of(rehearsal_of(room_with(two_lanes, rows))).errand }

test "a truck's pallets are fetched front first" {
  expect first_errand(["back,NS,C1,,Mon 08:00", "front,NS,C2,,Mon 08:00"]) == :fetch(1)
}

// Two lanes, each three deep. The first is full, and the second has one pallet.
fn first_errand_with_other_at(spot: Str) -> Errand {
  rows = ["wanted,NS,C1,,Mon 08:00", "middle,NS,C2,,", "front,NS,C3,,", "other,NS,{spot},,"]
  Guide.of(rehearsal_of(room_with(two_lanes[..1] + two_lanes, rows))).errand
}

test "only the pallets that are in the way are dug out, nearest the aisle first" {
  expect first_errand_with_other_at("E1") == :dig_out(0, [2, 1])
}

test "a pallet that isn't in the way is moved if that makes room for those that are" {
  expect first_errand_with_other_at("E3") == :dig_out(0, [3, 2, 1])
}

test "a pallet that the jack can never lift is reported, once the other jobs are done" {
  expect first_errand(["a,EW,C2,,Mon 08:00", "b,2-way,,Mon 08:00,"]) == :unload(1)
  expect first_errand(["a,EW,C2,,Mon 08:00"]) == :out_of_reach(0)
  expect first_errand([]) == :finished
}

test "a dig of more than three pallets is planned to its end" {
  plan = List.filled(6, "##.#.") + ["#----", "D----"]
  rows = ["back,NS,C1,,Mon 08:00", "a,NS,C2,,", "b,NS,C3,,", "c,NS,C4,,", "d,NS,C5,,", "e,NS,C6,,"]
  var rehearsal = rehearsal_of(room_with(plan, rows)), guide = Guide.of(rehearsal)
  expect guide.errand == :dig_out(0, [5, 4, 3, 2, 1])

  while run_errand(edit rehearsal, edit guide) {}
  expect guide.errand is :finished and double_handling(rehearsal.moves) == 5
}

test "in a large room, a deep dig is planned a part at a time, and still gets done" {
  plan = List.filled(12, "#{".".repeat(40)}") + ["#{"-".repeat(40)}", "D{"-".repeat(40)}"]
  var rows: List<Text> = ["back,NS,B1,,Mon 08:00"]
  for y in 1..=6 {
    for column in ["B", "C", "D", "E", "F", "G", "H", "I"] {
      if y > 1 or column != "B" { rows.push("{column}{y},4-way,{column}{y},,") }
    }
  }

  var rehearsal = rehearsal_of(room_with(plan.map(row => row[..]), rows.map(row => row[..])))
  var guide = Guide.of(rehearsal)
  expect guide.errand is :dig_out(0, in_the_way) and in_the_way.size == 5
  expect guide.plan is some(begun) and begun.shifts.size < 5

  while run_errand(edit rehearsal, edit guide) {}
  expect guide.errand is :finished and double_handling(rehearsal.moves) == 5
}

// D2 can be dug out from the south or from the west, and only the first leaves room for the rest.
test "a week that hangs on the choice between two equally short digs gets finished" {
  plan = ["#...", "#...", "#...", "#...", "#---", "D---", "##.#"]
  rows = [
    "B1,NS,B1,,",
    "B2,NS,B2,,Tue 12:00",
    "C1,4-way,C1,,",
    "C2,NS,C2,,",
    "D1,4-way,D1,,Mon 14:00",
    "D2,4-way,D2,,Mon 09:00",
    "D3,4-way,D3,,Tue 12:00",
    "D4,NS,D4,,",
    "a,2-way,,Mon 09:00,Mon 14:00",
    "b,2-way,,Mon 09:00,",
    "c,4-way,,Mon 14:00,Tue 08:00",
  ]

  var rehearsal = rehearsal_of(room_with(plan, rows)), guide = Guide.of(rehearsal)
  while run_errand(edit rehearsal, edit guide) {}
  expect guide.errand is :finished and double_handling(rehearsal.moves) == 2
}

// The stock is in a block of eight by six, beside a bay of 300 empty spots.
test "a deep dig that has room to spare gets done, though a fresh way in would be longer" {
  plan = List.filled(6, "#........#{".".repeat(50)}") + ["#{"-".repeat(59)}", "D{"-".repeat(59)}"]
  var rows: List<Text> = ["C1,4-way,C1,,Mon 09:00", "I2,EW,I2,,Mon 09:00", "G1,EW,G1,,Tue 08:00"]
  for spot in "B1 B4 C2 C3 D3 D5 E3 F2 F3 G2 G5 H4".words() { rows.push("{spot},4-way,{spot},,") }
  for spot in "B3 D2 E5 F5 G4 H3".words() { rows.push("{spot},EW,{spot},,") }

  rows.sort()
  var rehearsal = rehearsal_of(room_with(plan.map(row => row[..]), rows.map(row => row[..])))
  var guide = Guide.of(rehearsal)
  while run_errand(edit rehearsal, edit guide) {}
  expect guide.errand == :finished
}

test "a dig that can't be finished isn't begun" {
  rows = ["back,NS,C1,,Mon 08:00", "a,NS,C2,,", "b,NS,C3,,", "c,NS,E1,,", "d,NS,E2,,"]
  expect Guide.of(rehearsal_of(room_with(two_lanes[..1] + two_lanes, rows))).errand == :no_way(0)
}

test "following the guide digs a pallet out with one double handling" {
  rows = ["back,NS,C1,,Mon 08:00", "front,NS,C2,,Wed 08:00", "new,2-way,,Mon 09:00,Tue 08:00"]
  var rehearsal = rehearsal_of(room_with(two_lanes, rows)), guide = Guide.of(rehearsal)
  while run_errand(edit rehearsal, edit guide) {}
  expect rehearsal.jobs().is_empty() and double_handling(rehearsal.moves) == 1
}

// A cramped room may have no way through its schedule, so this doesn't expect to finish.
test "every errand can be done, and a crew can follow the moves" (seed: u64) {
  room = random_room(seed)
  var rehearsal = rehearsal_of(room), guide = Guide.of(rehearsal)
  for _ in 0..60 {
    errand = guide.errand
    is_dead_end = errand is :finished | :no_way(_) | :out_of_reach(_) | :store(_, [])
    expect run_errand(edit rehearsal, edit guide) == not is_dead_end
  }

  crew.follow_list(room, rehearsal)
  expect rehearsal.moves.map(move => move.time).is_sorted()
}

// Follows the guide to its end, and returns how many pallets it lifted for only part of a dig. It
// expects progress from every errand, so it doesn't have to meet a whole loop to notice one.
fn follow_to_end(edit rehearsal: Rehearsal, edit guide: Guide) -> Int {
  var in_parts = 0, before = distance_to_go(rehearsal, guide, is_making_room: false)
  loop {
    is_making_room = guide.errand is :make_room(_, _)
    is_dead_end = guide.errand is :finished | :no_way(_) | :out_of_reach(_) | :store(_, [])
    expect run_errand(edit rehearsal, edit guide) == not is_dead_end
    if is_dead_end { return in_parts }

    after = distance_to_go(rehearsal, guide, is_making_room)
    expect after < before
    before = after
    if rehearsal.load is not none and guide.plan is some(plan) and plan.task.in_way.size > 0 {
      in_parts += 1
    }
  }
}

// The stages of a job, from the last to the first.
type Stage = finishing | collecting | digging | emptying_the_jack

// Returns the jobs that are left, the stage, and within a dig, the pallets that the plan leaves for
// later and the errands that it has left.
fn distance_to_go(
  rehearsal: Rehearsal,
  guide: Guide,
  is_making_room: Bool,
) -> (Int, Int, Int, Int) {
  jobs = rehearsal.jobs().size
  if guide.errand is :ship(_) or rehearsal.load?.from == :truck {
    return (jobs, Int(Stage.finishing), 0, 0)
  }

  lifted = if rehearsal.load is none { 0 } else { 1 }
  if guide.plan is some(plan) {
    return (jobs, Int(Stage.digging), plan.task.in_way.size, 2 * plan.shifts.size - lifted)
  }

  // Making room comes after the last errand of any dig that has stalled.
  if guide.errand is :make_room(_, _) or is_making_room {
    return (jobs, Int(Stage.digging), guide.stalled_at else Int.max_value(), -lifted)
  }

  (jobs, Int(if lifted == 0 { Stage.collecting } else { Stage.emptying_the_jack }), 0, 0)
}

test "every errand gets nearer to the end" (seed: u64) {
  kind = each("deep", "scattered", "small")
  room = match kind {
    "deep" => deep_room(seed)
    "scattered" => scattered_room(seed)
    else => random_or_crowded_room(seed)
  }

  var rehearsal = rehearsal_of(room), guide = Guide.of(rehearsal)
  _ = follow_to_end(edit rehearsal, edit guide)
  crew.follow_list(room, rehearsal)

  // The small rooms have no more than about twenty pallets.
  if kind == "small" { expect rehearsal.moves.size < 100 }
}

test "the guide doesn't give up on a dig when there's an empty bay for all the stock" (seed: u64) {
  set_time_limit(120s)
  var rehearsal = rehearsal_of(deep_room(seed, bay: 30)), guide = Guide.of(rehearsal)
  _ = follow_to_end(edit rehearsal, edit guide)
  expect guide.errand is :finished
    or (guide.errand is :out_of_reach(id) and model.layers(rehearsal.room, id) is none)
}

test "the drawn deep rooms do have digs that are planned a part at a time, and get finished" {
  var count = 0
  for seed in 0..10 {
    var rehearsal = rehearsal_of(deep_room(u64(seed))), guide = Guide.of(rehearsal)
    in_parts = follow_to_end(edit rehearsal, edit guide)
    if in_parts >= 3 and guide.errand is :finished { count += 1 }
  }

  expect count >= 3
}

fn stray_from_guide(edit rehearsal: Rehearsal, edit guide: Guide, edit rng: random.Rng) {
  if go_astray(edit rehearsal, edit rng) { guide = guide.next(rehearsal) }
}

test "every errand gets nearer to the end, after I've strayed from a deep dig" (seed: u64) {
  room = deep_room(seed)
  var rehearsal = rehearsal_of(room), guide = Guide.of(rehearsal), rng = random.new(seed)
  for _ in 0..rng.below(12) {
    if rng.below(2) == 0 and run_errand(edit rehearsal, edit guide) { continue }
    stray_from_guide(edit rehearsal, edit guide, edit rng)
  }

  _ = follow_to_end(edit rehearsal, edit guide)
  crew.follow_list(room, rehearsal)
}

// Returns the room after each move that could be suggested.
fn after_each_move(room: Room) -> List<Room> {
  var rooms = List<Room>()
  for pallet in stored_in(room) {
    var lifted = copy room
    for step in route_to_pallet(room, pallet.id) else continue { lifted.drive(step) }
    _ = lifted.lift()

    adviser = Adviser.of(lifted) else panic("a pallet is on the jack")
    possible = Reach.of(lifted).poses().filter_map(pose => adviser.judge(pose))
    harmless = possible.filter(placement => placement.buries.is_empty())
    for placement in if harmless.is_empty() { possible } else { harmless } {
      var moved = copy lifted
      for step in route(lifted, pose => pose == placement.pose) else panic("it's within reach") {
        moved.drive(step)
      }

      _ = moved.set_down()
      rooms.push(moved)
    }
  }

  rooms
}

test "the guide doesn't give up on a pallet that two moves would free" (seed: u64) {
  var rehearsal = rehearsal_of(crowded_room(seed)), guide = Guide.of(rehearsal)
  while run_errand(edit rehearsal, edit guide) {}
  :no_way(id) = guide.errand else return

  once = after_each_move(rehearsal.room)
  for room in once + once.flat_map(after_each_move) { expect model.fewest(room, id) != 0 }
}

fn each_overbooked_room(seed: u64) -> Room {
  overbooked(
    if each(false, true) { scattered_room(seed) } else { random_or_crowded_room(seed) },
    seed,
  )
}

test "I'm never sent to unload a pallet with no spot, if one move would make one" (seed: u64) {
  var rehearsal = rehearsal_of(each_overbooked_room(seed)), guide = Guide.of(rehearsal)
  var rng = random.new(seed)
  for _ in 0..80 {
    if guide.errand is :unload(_) and not model.has_spot(rehearsal.room) {
      expect not after_each_move(rehearsal.room).any(model.has_spot)
    }

    if rng.below(8) == 0 {
      stray_from_guide(edit rehearsal, edit guide, edit rng)
    } else if not run_errand(edit rehearsal, edit guide) {
      break
    }
  }
}

test "a move that makes room is needed, and leaves the most spots in reach" (seed: u64) {
  var rehearsal = rehearsal_of(each_overbooked_room(seed)), guide = Guide.of(rehearsal)
  loop {
    if guide.errand is :make_room(_, _) {
      before = copy rehearsal
      expect not model.has_spot(before.room)
      expect run_errand(edit rehearsal, edit guide) and run_errand(edit rehearsal, edit guide)
      expect double_handling(rehearsal.moves) == double_handling(before.moves) + 1

      options = after_each_move(before.room).filter(model.has_spot)
      expect options.any(room => room.places == rehearsal.room.places)
      expect model.has_spot(rehearsal.room)
      expect options.map(model.spots_in_reach).max() == model.spots_in_reach(rehearsal.room)
    } else if not run_errand(edit rehearsal, edit guide) {
      break
    }
  }
}

test "every errand gets nearer to the end, in a room that fills up" (seed: u64) {
  set_time_limit(120s)
  room = if each(false, true) {
    overbooked(deep_room(seed), seed)
  } else {
    each_overbooked_room(seed)
  }

  var rehearsal = rehearsal_of(room), guide = Guide.of(rehearsal)
  _ = follow_to_end(edit rehearsal, edit guide)
  crew.follow_list(room, rehearsal)
}

// In these rooms, a dig that can't be finished takes the last spot, and making room undoes it.
test "digging and making room don't take turns for ever" {
  seed: u64 = each(154, 882, 1318)
  var rehearsal = rehearsal_of(overbooked(deep_room(seed), seed)), guide = Guide.of(rehearsal)
  while guide.stalled_at is none { expect run_errand(edit rehearsal, edit guide) }
  _ = follow_to_end(edit rehearsal, edit guide)
}

// The first lane has room at the back, and the second lane has no spot in reach.
fn first_errand_for_oil(stock: [Str]) -> Errand {
  rows = ["Salt,NS,C3,,"] + stock + ["Oil,2-way,,Mon 08:00,"]
  Guide.of(rehearsal_of(room_with(two_lanes[..1] + two_lanes, rows))).errand
}

test "fetching and digging come before making room" {
  expect first_errand_for_oil(["Tea,NS,E3,,", "Jam,NS,E2,,"]) == :make_room(3, 0)
  expect first_errand_for_oil(["Tea,NS,E3,,Mon 08:00", "Jam,NS,E2,,"]) == :fetch(1)
  expect first_errand_for_oil(["Tea,NS,E3,,", "Jam,NS,E2,,Mon 08:00"]) == :dig_out(2, [0, 1])
}

test "of two moves that leave as many spots, the guide takes one that buries nothing" {
  rows = ["Salt,NS,C3,,", "Rice,NS,C1,,Tue 08:00", "Tea,NS,E3,,", "Jam,NS,E1,,"]
  room = room_with(two_lanes[..1] + two_lanes, rows + ["Oil,2-way,,Mon 08:00,"])
  expect Guide.of(rehearsal_of(room)).errand == :make_room(4, 2)
}

test "the errands end, and can all be done, after I've gone my own way" (seed: u64) {
  room = random_or_crowded_room(seed)
  var rehearsal = rehearsal_of(room), guide = Guide.of(rehearsal), errands = 0
  while errands < 200 {
    choice = if errands < 12 and guide.errand is :store(_, spots) {
      max(spots.size - 1, 0)
    } else {
      0
    }

    if not run_errand(edit rehearsal, edit guide, choice) { break }
    errands += 1
  }

  expect guide.errand is :finished | :no_way(_) | :out_of_reach(_) | :store(_, [])
  crew.follow_list(room, rehearsal)
}
