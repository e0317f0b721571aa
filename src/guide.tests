import ./fixtures { each_room, random_room, rehearsal_of, room_with, two_lanes }
import ./model
import ./rehearsal { double_handling }

// Does the next errand, and returns false if there's none that can be done.
fn run_errand(edit rehearsal: Rehearsal, edit guide: Guide) -> Bool {
  steps = guide.errand.route(rehearsal.room, choice: 0) else return false
  for step in steps { rehearsal.drive(step) }
  if rehearsal.load is none { rehearsal.pick_up() } else { rehearsal.put_down() }
  guide = guide.next(rehearsal)
  true
}

fn first_errand(rows: [Str]) -> Errand { Guide.of(rehearsal_of(room_with(two_lanes, rows))).errand }

test "a truck's pallets are fetched front first" {
  expect first_errand(["back,NS,C1,,Mon 08:00", "front,NS,C2,,Mon 08:00"]) == :fetch(1)
}

// Two lanes, each three deep. The first is full, and the second has one pallet.
fn first_errand_with_other_at(spot: Str) -> Errand {
  rows = ["wanted,NS,C1,,Mon 08:00", "middle,NS,C2,,", "front,NS,C3,,", "other,NS,{spot},,"]
  Guide.of(rehearsal_of(room_with(two_lanes[..1] + two_lanes, rows))).errand
}

test "only the pallets that are in the way are dug out, nearest the aisle first" {
  expect first_errand_with_other_at("E1") == :dig_out(0, [2, 1])
}

test "a pallet that isn't in the way is moved if that makes room for those that are" {
  expect first_errand_with_other_at("E3") == :dig_out(0, [3, 2, 1])
}

test "a pallet that the jack can never lift is reported, once the other jobs are done" {
  expect first_errand(["a,EW,C2,,Mon 08:00", "b,2-way,,Mon 08:00,"]) == :unload(1)
  expect first_errand(["a,EW,C2,,Mon 08:00"]) == :out_of_reach(0)
  expect first_errand([]) == :finished
}

test "following the guide digs a pallet out with one double handling" {
  rows = ["back,NS,C1,,Mon 08:00", "front,NS,C2,,Wed 08:00", "new,2-way,,Mon 09:00,Tue 08:00"]
  var rehearsal = rehearsal_of(room_with(two_lanes, rows)), guide = Guide.of(rehearsal)
  while run_errand(edit rehearsal, edit guide) {}
  expect rehearsal.jobs().is_empty() and double_handling(rehearsal.moves) == 1
}

// A cramped room may have no way through its schedule, so this doesn't expect to finish.
test "every errand can be done, and a crew can follow the moves" (seed: u64) {
  room = random_room(seed)
  var rehearsal = rehearsal_of(room), guide = Guide.of(rehearsal)
  for _ in 0..60 {
    errand = guide.errand
    is_dead_end = errand is :finished | :no_way(_) | :out_of_reach(_) | :store(_, [])
    expect run_errand(edit rehearsal, edit guide) == not is_dead_end
  }

  expect model.can_follow(room, rehearsal.moves)
  expect rehearsal.moves.map(move => move.time).is_sorted()
}

test "following the guide comes to an end" (seed: u64) {
  var rehearsal = rehearsal_of(each_room(seed)), guide = Guide.of(rehearsal)

  // These rooms have no more than about twenty pallets, and a move takes two errands.
  var errands = 0
  while errands < 200 and run_errand(edit rehearsal, edit guide) { errands += 1 }
  expect errands < 200
}
