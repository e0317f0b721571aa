import random
import ./fixtures {
  random_or_crowded_room, go_astray, play, rehearsal_of, room_with, scattered_room, two_lanes,
}
import ./geometry { Direction }
import ./pallets
import ./start { Starts }

fn saved_rows(room: Room) -> List<Text> {
  pallets.format(remaining(room)).lines()[1..].map(line => copy line)
}

test "a pallet that has left has no row, one that has come is stock, and the rest are to come" {
  var rehearsal = rehearsal_of(room_with(two_lanes, [
    "Tea,EW,,Tue 08:00,Wed 08:00",
    "Rice,NS,C2,,Mon 08:00",
    "Oil,2-way,,Mon 09:00,Fri 08:00",
    "Salt,4-way,E1,,",
  ]))

  play(edit rehearsal, "eenr+ slsww- +eenrnn-")
  expect saved_rows(rehearsal.room) == [
    "Tea,2-way,,2027-01-12 08:00,2027-01-13 08:00",
    "Oil,NS,C1,,2027-01-15 08:00",
    "Salt,4-way,E1,,",
  ]
}

// Starts another rehearsal from the saved stock, as the program would from the file.
fn reload(room: Room) -> Room {
  floor = room.floor.value
  Starts.of(floor, pallets.parse(pallets.format(remaining(room)), floor)).best().room
}

fn expect_same_stock(room: Room, next: Room) {
  staying = List.filled_by(room.places.size, id => id).filter(id => room.places[id] != :shipped)
  expect next.pallets.map(it => it.name) == staying.map(id => room.pallets[id].name)
  for new_id, id in staying {
    (before, after) = (room.pallets[id], next.pallets[new_id])
    expect after.leaves == before.leaves and after.is_four_way == before.is_four_way
    if room.places[id] is :standing(spot) {
      expect next.places[new_id] is :standing(it)
        and it.square == spot.square
        and Direction.all.all(side => after.accepts(it, side) == before.accepts(spot, side))
    } else {
      expect next.places[new_id] is :expected and after.origin == before.origin
    }
  }
}

// Checks the stock after each move, wherever the pallets are taken.
fn check_every_move(start: Room, seed: u64) {
  var rehearsal = rehearsal_of(start), rng = random.new(seed)
  for _ in 0..60 {
    if rehearsal.load is none { expect_same_stock(rehearsal.room, reload(rehearsal.room)) }
    _ = go_astray(edit rehearsal, edit rng)
  }
}

test "any stock that's saved loads, with each pallet as it stood" (seed: u64) {
  check_every_move(
    if each(false, true) { scattered_room(seed) } else { random_or_crowded_room(seed) },
    seed,
  )
}

test "the stock loads even if it stands on every square beside a wide dock" {
  rows: List<Str> = ["a,2-way,,Mon 08:00,Tue 08:00", "b,2-way,,Mon 08:00,"]
  var rehearsal = rehearsal_of(room_with(["DD.", "DD."], rows))
  play(edit rehearsal, "+rre- s+e-")
  next = reload(rehearsal.room)
  expect_same_stock(rehearsal.room, next)

  // The next rehearsal can be finished too.
  rehearsal = rehearsal_of(next)
  play(edit rehearsal, "er+w-")
  expect rehearsal.jobs().is_empty()
}

test "a random room that once left no place to start loads" {
  seed: u64 = 10942826535864482441
  check_every_move(scattered_room(seed), seed)
}
