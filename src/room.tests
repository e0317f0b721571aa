import ./fixtures { room_with, square, steps_for, two_lanes }

fn Room.follow(edit self, letters: Str) {
  for step in steps_for(letters) { @drive(step) }
}

test "neither the forks nor the worker go into a wall or a pallet" {
  var room = room_with(["D...."], ["a,NS,D1,,"])
  expect room.follow(each("w", "n")) fails :blocked
  room.follow("e")
  expect room.follow("e") fails :blocked
}

test "a turn needs the corner that the worker swings through" {
  plan = ["D...", "#..."]
  var open = room_with(plan, []), cramped = room_with(plan, ["a,NS,{each("B2", "C2")},,"])
  open.follow("er")
  expect open.pose.worker() == square("B2")
  expect cramped.follow("er") fails :no_room_to_turn
}

// The forks end at C3, facing the pallet at C2.
fn facing_lane(rows: [Str]) -> Room {
  var room = room_with(two_lanes, rows)
  room.follow("eenr")
  room
}

test "a pallet is lifted from an open side" {
  var room = facing_lane(["a,{each("NS", "4-way")},C2,,"])
  expect room.lift() == 0
  expect room.places == [:on_jack] and room.pose.forks == square("C2")
}

test "a closed side refuses the forks" {
  var room = facing_lane(["a,EW,C2,,"])
  expect room.lift() fails :closed_side
}

test "the jack carries one pallet" {
  var room = facing_lane(["a,NS,C2,,", "b,NS,C1,,"])
  _ = room.lift()
  expect room.lift() fails :already_loaded
}

test "a pallet is set down open toward the jack, which needs room to withdraw" {
  var room = room_with(["D..."], ["a,2-way,,Mon 08:00,"])
  room.receive(0)
  expect room.set_down() fails :not_storage

  room.follow("ee")
  expect room.set_down() fails :cannot_withdraw

  room.follow("w")
  expect room.set_down() == Spot { square: square("B1"), axis: :east_west }
  expect room.pose.forks == square("C1") and room.carried() is none
}

test "pallets come and go only at a dock" {
  var room = room_with(["D..."], ["a,2-way,,Mon 08:00,"])
  room.follow("e")
  expect room.receive(0) fails :not_at_dock

  room.follow("w")
  room.receive(0)
  room.follow("e")
  expect room.ship() fails :not_at_dock

  room.follow("w")
  room.ship()
  expect room.places == [:shipped]
}
