import ./fixtures { loaded, random_or_crowded_room, room_with, square, two_lanes }
import ./geometry { Direction }
import ./model

// Returns the names of what the first arrival would bury.
fn buried_from(plan: [Str], rows: [Str], forks: Str, facing: Direction) -> List<Text>? {
  room = loaded(room_with(plan, rows))
  forecast = Forecast.of(room)
  reach = try forecast.reach_after(Pose { forks: square(forks), facing })
  id = room.carried() else panic("it's loaded")
  forecast.buried_by(room, id, reach).map(buried => room.pallets[buried].name)
}

fn counts(room: Room) -> List<Size?> { Forecast.of(room).digs.map(dig => (try dig).count()) }

fn buries_in_lane(back_leaves: Str, front_leaves: Str) -> Bool {
  rows = ["back,NS,C1,,{back_leaves}", "new,2-way,,Mon 07:00,{front_leaves}"]
  buried_from(two_lanes, rows.map(row => row[..]), "C2", :north) == ["back"]
}

test buries_in_lane {
  "Tue 08:00", "Tue 08:01"        => true
  "Tue 08:00", "Tue 08:00"        => false
  "Tue 08:00", "Mon 08:00"        => false
  "Tue 08:00", ""                 => true
  "", "Tue 08:00"                 => false
  "", ""                          => false
  "9999-12-31 23:59", ""          => true
  "Tue 08:00", "9999-12-31 23:59" => true
}

test "a pallet buries one that it doesn't touch, by taking the room that the jack needs" {
  plan = ["###.#", "#....", "D...."]
  rows = ["far,NS,D1,,Mon 09:00", "new,2-way,,Mon 08:00,Fri 08:00"]
  expect buried_from(plan, rows, "D3", :east) == ["far"]
}

test "burying a pallet deeper counts too" {
  plan = ["D--....", "#--####"]
  rows = ["back,EW,G1,,Mon 09:00", "middle,EW,F1,,Fri 08:00", "new,2-way,,Mon 08:00,Tue 08:00"]
  expect counts(room_with(plan, rows)) == [1, 0, none]
  expect buried_from(plan, rows, "E1", :east) == ["back"]
}

test "pallets for the same truck or an earlier one aren't counted" {
  rows = [
    "back,EW,H1,,Tue 08:00",
    "same,EW,G1,,Tue 08:00",
    "stays,EW,F1,,",
    "early,EW,E1,,Mon 08:00",
  ]
  expect counts(room_with(["D--.....", "#--#####"], rows)) == [1, 1, none, 0]
}

test "a pallet that's only in a blocker's way is counted" {
  plan = ["#.###", "#....", "#....", "D----"]
  rows = ["back,NS,B1,,Mon 08:00", "sideways,EW,B2,,", "beside,NS,C2,,"]
  expect counts(room_with(plan, rows)) == [2, none, none]
}

test "beyond three pallets, adding a layer buries a departure" {
  plan = ["D--.......", "#--#######"]
  rows = ["back,EW,J1,,Mon 09:00", "a,EW,I1,,", "b,EW,H1,,", "c,EW,G1,,", "d,EW,F1,,"]
  expect Forecast.of(room_with(plan, rows)).digs[0] == :deep(4)
  expect buried_from(plan, rows + ["new,2-way,,Mon 08:00,"], "E1", :east) == ["back"]
}

test "a pallet whose open sides face walls can't be dug out" {
  expect Forecast.of(room_with(two_lanes, ["a,EW,C2,,Mon 08:00"])).digs == [none]
}

test "there's no placement that shuts the worker in" {
  expect buried_from(["D...."], ["new,2-way,,Mon 08:00,"], "B1", :west) is none
}

test "the forecast agrees with the model" (seed: u64) {
  room = random_or_crowded_room(seed)
  for id, dig in Forecast.of(room).digs {
    match dig {
      none => expect model.layers(room, id) is none
      some(:counted(ways)) => expect ways.all(way => model.fewest(room, id) == way.size)
      some(:deep(layers)) =>
        expect model.fewest(room, id) is none and model.layers(room, id) == layers
    }
  }
}

test "each placement buries what the model says" (seed: u64) {
  room = loaded(random_or_crowded_room(seed))
  id = room.carried() else panic("it's loaded")
  forecast = Forecast.of(room)
  for pose in Reach.of(room).poses() {
    if room.floor.tile(pose.forks) is not :storage { continue }
    found = forecast.reach_after(pose).map(reach => Set.of(forecast.buried_by(room, id, reach)))
    expect found == model.buried(room, model.jack_at(pose))
  }
}
