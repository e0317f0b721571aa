import ./fixtures { play, rehearsal_of, room_with, two_lanes }

fn start(rows: [Str]) -> Rehearsal { rehearsal_of(room_with(two_lanes, rows)) }

fn Rehearsal.due_names(self) -> List<Text> { @due().map(job => @room.pallets[job.id].name) }

test "jobs come in order of time, with departures before arrivals" {
  rehearsal = start([
    "late,NS,E1,,Tue 08:00",
    "in,2-way,,Mon 08:00,",
    "out,NS,C1,,Mon 08:00",
    "stays,NS,E2,,",
  ])

  expect rehearsal.due_names() == ["out", "in"] and rehearsal.jobs().size == 3
}

test "an arrival is stored, and later shipped" {
  var rehearsal = start(["a,2-way,,Mon 08:00,Tue 08:00"])
  play(edit rehearsal, "+")
  expect rehearsal.due()[0].kind == :arrival
  expect rehearsal.put_down() fails Objection.not_due

  play(edit rehearsal, "eenrn- +slsww-")
  expect rehearsal.jobs().is_empty() and rehearsal.room.places == [:shipped]
  expect rehearsal.moves.size == 2 and double_handling(rehearsal.moves) == 0
  expect rehearsal.pick_up() fails Objection.finished
}

test "an arrival waits until the jobs before it are done" {
  var rehearsal = start(["a,2-way,,Tue 08:00,", "b,NS,C1,,Mon 08:00"])
  expect rehearsal.pick_up() fails Objection.no_arrival_due
}

test "digging a pallet out is double handling" {
  var rehearsal = start(["back,NS,C1,,Mon 08:00", "front,NS,C2,,"])
  play(edit rehearsal, "eenr+ seenn- swwn+ sslsww-")
  expect rehearsal.moves.map(move => move.is_double_handling()) == [true, false]
  expect double_handling(rehearsal.moves) == 1 and rehearsal.jobs().is_empty()
}

test "putting a pallet straight back isn't a move, but turning it is" {
  var rehearsal = rehearsal_of(room_with(["#....", "#....", "D...."], ["a,EW,D1,,Mon 08:00"]))
  play(edit rehearsal, "eenrrn+-")
  expect rehearsal.moves.is_empty()

  play(edit rehearsal, "+l-")
  expect double_handling(rehearsal.moves) == 1
}

test "a pallet can't be left between the worker and the dock" {
  var rehearsal = rehearsal_of(room_with(["D...."], ["a,2-way,,Mon 08:00,"]))
  expect play(edit rehearsal, "+e-") fails Objection.shuts_worker_in
  expect rehearsal.room.carried() == 0 and rehearsal.moves.is_empty()
}
