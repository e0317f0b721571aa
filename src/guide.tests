import ./fixtures { each_room, random_room, rehearsal_of, room_with, two_lanes }
import ./model
import ./rehearsal { double_handling }

// Does the next errand, and returns false if there's none that can be done.
fn run_errand(edit rehearsal: Rehearsal, choice: Size = 0) -> Bool {
  steps = next_errand(rehearsal).route(rehearsal.room, choice) else return false
  for step in steps { rehearsal.drive(step) }
  if rehearsal.load is none { rehearsal.pick_up() } else { rehearsal.put_down() }
  true
}

fn first_errand(rows: [Str]) -> Errand { next_errand(rehearsal_of(room_with(two_lanes, rows))) }

test "a truck's pallets are fetched front first" {
  expect first_errand(["back,NS,C1,,Mon 08:00", "front,NS,C2,,Mon 08:00"]) == :fetch(1)
}

test "only the pallets that are in the way are dug out, nearest the aisle first" {
  plan = ["##.#.", "##.#.", "##.#.", "#----", "D----"]
  rows = ["wanted,NS,C1,,Mon 08:00", "middle,NS,C2,,", "front,NS,C3,,", "other,NS,E3,,"]
  expect next_errand(rehearsal_of(room_with(plan, rows))) == :dig_out(0, [2, 1])
}

test "a pallet that the jack can never lift is reported, once the other jobs are done" {
  expect first_errand(["a,EW,C2,,Mon 08:00", "b,2-way,,Mon 08:00,"]) == :unload(1)
  expect first_errand(["a,EW,C2,,Mon 08:00"]) == :out_of_reach(0)
  expect first_errand([]) == :finished
}

test "following the guide digs a pallet out with one double handling" {
  rows = ["back,NS,C1,,Mon 08:00", "front,NS,C2,,Wed 08:00", "new,2-way,,Mon 09:00,Tue 08:00"]
  var rehearsal = rehearsal_of(room_with(two_lanes, rows))
  while run_errand(edit rehearsal) {}
  expect rehearsal.jobs().is_empty() and double_handling(rehearsal.moves) == 1
}

// A cramped room may have no way through its schedule, so this doesn't expect to finish.
test "every errand can be done, and a crew can follow the moves" (seed: u64) {
  room = random_room(seed)
  var rehearsal = rehearsal_of(room)
  for _ in 0..60 {
    errand = next_errand(rehearsal)
    is_dead_end = errand is :finished | :out_of_reach(_) | :store(_, [])
    expect run_errand(edit rehearsal) == not is_dead_end
  }

  expect model.can_follow(room, rehearsal.moves)
  expect rehearsal.moves.map(move => move.time).is_sorted()
}

test "following the guide comes to an end" (seed: u64) {
  var rehearsal = rehearsal_of(each_room(seed))

  // These rooms have no more than about twenty pallets, and a move takes two errands.
  var errands = 0
  while errands < 200 and run_errand(edit rehearsal) { errands += 1 }
  expect errands < 200
}
