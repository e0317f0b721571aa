import random
import ./crew
import ./fixtures {
  random_or_crowded_room, go_astray, play, rehearsal_of, room_with, room_with_door, square,
  two_lanes,
}

fn start(rows: [Str]) -> Rehearsal { rehearsal_of(room_with(two_lanes, rows)) }

fn Rehearsal.due_names(self) -> List<Text> { @due().map(job => @room.pallets[job.id].name) }

test "jobs come in order of time, with departures before arrivals" {
  rehearsal = start([
    "late,NS,E1,,Tue 08:00",
    "in,2-way,,Mon 08:00,",
    "out,NS,C1,,Mon 08:00",
    "stays,NS,E2,,",
  ])

  expect rehearsal.due_names() == ["out", "in"] and rehearsal.jobs().size == 3
}

test "an arrival is stored, and later shipped" {
  var rehearsal = start(["a,2-way,,Mon 08:00,Tue 08:00"])
  play(edit rehearsal, "+")
  expect rehearsal.due()[0].kind == :arrival
  expect rehearsal.put_down() fails Objection.not_due

  play(edit rehearsal, "eenrn- +slsww-")
  expect rehearsal.jobs().is_empty() and rehearsal.room.places == [:shipped]
  expect rehearsal.moves.size == 2 and double_handling(rehearsal.moves) == 0
  expect rehearsal.pick_up() fails Objection.finished
}

test "an arrival waits until the jobs before it are done" {
  var rehearsal = start(["a,2-way,,Tue 08:00,", "b,NS,C1,,Mon 08:00"])
  expect rehearsal.pick_up() fails Objection.no_arrival_due
}

test "jobs with the same time are done in any order, but arrivals in the order of the file" {
  var rehearsal = start(["z,2-way,,Mon 08:00,", "out,NS,E1,,Mon 08:00", "a,2-way,,Mon 08:00,"])
  play(edit rehearsal, "+eenrnn-")
  expect rehearsal.due_names() == ["out", "a"]
}

test "digging a pallet out is double handling" {
  var rehearsal = start(["back,NS,C1,,Mon 08:00", "front,NS,C2,,"])
  play(edit rehearsal, "eenr+ seenn- swwn+ sslsww-")
  expect rehearsal.moves.map(move => move.is_double_handling()) == [true, false]
  expect double_handling(rehearsal.moves) == 1 and rehearsal.jobs().is_empty()
}

test "putting a pallet straight back isn't a move, but turning it is" {
  var rehearsal = rehearsal_of(room_with(["#....", "#....", "D...."], ["a,EW,D1,,Mon 08:00"]))
  play(edit rehearsal, "eenrrn+-")
  expect rehearsal.moves.is_empty()

  play(edit rehearsal, "+l-")
  expect double_handling(rehearsal.moves) == 1
}

test "a pallet can't be left between the worker and the dock" {
  var rehearsal = rehearsal_of(room_with(["D...."], ["a,2-way,,Mon 08:00,"]))
  expect play(edit rehearsal, "+e-") fails Objection.shuts_worker_in
  expect rehearsal.room.carried() == 0 and rehearsal.moves.is_empty()
}

// Without that move, the crew would be sent for Rice with Door still in the way.
test "putting a pallet back is a move if that takes the jack to the other side of it" {
  room = room_with_door(each("EW", "4-way"))
  var rehearsal = rehearsal_of(room)
  play(edit rehearsal, "enrer+ eelwlw-")
  expect rehearsal.room.pallet_at(square("D2")) == 0

  play(edit rehearsal, "re+ srse-")
  crew.follow_list(room, rehearsal)
  expect rehearsal.moves.size == 2 and double_handling(rehearsal.moves) == 1
}

test "putting a pallet back from a side that the jack could drive around to isn't a move" {
  plan = ["#.....", "#.....", "#.....", "D....."]
  var rehearsal = rehearsal_of(room_with(plan, ["a,{each("EW", "4-way")},D2,,Mon 08:00"]))
  play(edit rehearsal, "eenrrn+ ellw-")
  expect rehearsal.room.pallet_at(square("D2")) == 0 and rehearsal.moves.is_empty()
}

test "a crew can follow the list, wherever I take the pallets" (seed: u64) {
  room = random_or_crowded_room(seed)
  var rehearsal = rehearsal_of(room), rng = random.new(seed)
  for _ in 0..100 { _ = go_astray(edit rehearsal, edit rng) }
  crew.follow_list(room, rehearsal)
}
