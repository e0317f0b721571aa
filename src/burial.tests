import ./fixtures { loaded, each_room, room_with, square, two_lanes }
import ./geometry { Direction }
import ./model

// Returns the names of what the first arrival would bury.
fn buried_from(plan: [Str], rows: [Str], forks: Str, facing: Direction) -> List<Text>? {
  room = loaded(room_with(plan, rows))
  forecast = Forecast.of(room)
  reach = try forecast.reach_after(Pose { forks: square(forks), facing })
  id = room.carried() else panic("it's loaded")
  forecast.buried_by(room, id, reach).map(buried => room.pallets[buried].name)
}

fn buries_in_lane(back_leaves: Str, front_leaves: Str) -> Bool {
  rows = ["back,NS,C1,,{back_leaves}", "new,2-way,,Mon 07:00,{front_leaves}"]
  buried_from(two_lanes, rows.map(row => row[..]), "C2", :north) == ["back"]
}

test buries_in_lane {
  "Tue 08:00", "Tue 08:01"        => true
  "Tue 08:00", "Tue 08:00"        => false
  "Tue 08:00", "Mon 08:00"        => false
  "Tue 08:00", ""                 => true
  "", "Tue 08:00"                 => false
  "", ""                          => false
  "9999-12-31 23:59", ""          => true
  "Tue 08:00", "9999-12-31 23:59" => true
}

test "a pallet buries one that it doesn't touch, by taking the room that the jack needs" {
  plan = ["###.#", "#....", "D...."]
  rows = ["far,NS,D1,,Mon 09:00", "new,2-way,,Mon 08:00,Fri 08:00"]
  expect buried_from(plan, rows, "D3", :east) == ["far"]
}

test "burying a pallet deeper counts too" {
  plan = ["D--....", "#--####"]
  rows = ["back,EW,G1,,Mon 09:00", "middle,EW,F1,,Fri 08:00", "new,2-way,,Mon 08:00,Tue 08:00"]
  expect Forecast.of(room_with(plan, rows)).layers == [1, 0, none]
  expect buried_from(plan, rows, "E1", :east) == ["back"]
}

test "a pallet whose open sides face walls can't be dug out" {
  expect Forecast.of(room_with(two_lanes, ["a,EW,C2,,Mon 08:00"])).layers == [none]
}

test "there's no placement that shuts the worker in" {
  expect buried_from(["D...."], ["new,2-way,,Mon 08:00,"], "B1", :west) is none
}

test "the forecast agrees with the model" (seed: u64) {
  room = each_room(seed)
  forecast = Forecast.of(room)
  for id, place in room.places {
    if place is not :standing(_) { continue }
    expect forecast.layers[id] == model.layers(room, id)
  }
}

test "each placement buries what the model says" (seed: u64) {
  room = loaded(each_room(seed))
  id = room.carried() else panic("it's loaded")
  forecast = Forecast.of(room)
  for pose in Reach.of(room).poses {
    if room.floor.tile(pose.forks) is not :storage { continue }
    found = forecast.reach_after(pose).map(reach => Set.of(forecast.buried_by(room, id, reach)))
    expect found == model.buried(room, model.jack_at(pose))
  }
}
