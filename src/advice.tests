import ./fixtures { crowded_room, random_or_crowded_room, loaded, room_with, square, two_lanes }
import ./model
import ./reach { route }

fn suggestions(room: Room) -> List<Placement> {
  (Adviser.of(room) else panic("a pallet is on the jack")).suggest()
}

// Returns the squares suggested for a pallet that leaves on Wednesday.
fn suggested(stock: [Str]) -> List<Text> {
  room = loaded(room_with(two_lanes, stock + ["new,2-way,,Mon 07:00,Wed 08:00"]))
  suggestions(room).map(placement => placement.pose.forks.name())
}

test "an empty lane is filled from the back" {
  expect Set.of(suggested([])[..2]) == Set.of(["C1", "E1"])
}

test "a spot that buries something isn't offered while there's one that doesn't" {
  expect suggested(["a,NS,C1,,Tue 08:00", "b,NS,E1,,Thu 08:00"]) == ["E2"]
  expect suggested(["a,NS,C1,,Thu 08:00", "b,NS,E1,,Tue 08:00"]) == ["C2"]
}

test "a pallet goes against the one that leaves soonest after it" {
  expect suggested(["a,NS,C1,,Thu 08:00", "b,NS,E1,,Fri 08:00"]) == ["C2", "E2"]
  expect suggested(["a,NS,C1,,", "b,NS,E1,,Fri 08:00"]) == ["E2", "C2"]
  expect suggested(["a,NS,C1,,Fri 08:00"]) == ["C2", "E1", "E2"]
}

test "if every spot buries something, the one that does so latest is first" {
  expect suggested(["a,NS,C1,,Mon 08:00", "b,NS,E1,,Tue 08:00"]) == ["E2", "C2"]
  expect suggested(["a,NS,C1,,Tue 08:00", "b,NS,E1,,Mon 08:00"]) == ["C2", "E2"]
}

test "a preferred spot goes first, unless it buries something and another doesn't" {
  room = loaded(room_with(two_lanes, ["a,NS,C1,,Tue 08:00", "new,2-way,,Mon 07:00,Wed 08:00"]))
  adviser = Adviser.of(room) else panic("a pallet is on the jack")
  (harmless, burying) =
    (Pose { forks: square("E2"), facing: :north }, Pose { forks: square("C2"), facing: :north })
  expect adviser.suggest()[0].pose != harmless
  expect adviser.suggest(preferred: harmless)[0].pose == harmless
  expect adviser.suggest(preferred: burying) == adviser.suggest()
}

test "a full room has no suggestions" { expect suggested(["a,NS,C2,,", "b,NS,E2,,"]).is_empty() }

test "suggestions bury nothing whenever the model can reach such a spot" (seed: u64) {
  room = loaded(random_or_crowded_room(seed))
  jacks = model.reachable(model.clear_points(room), model.jack_at(room.pose))
  outcomes = jacks.keys().filter_map(jack => model.buried(room, jack))
  found = suggestions(room)
  expect found.is_empty() == outcomes.is_empty()

  for placement in found {
    jack = model.jack_at(placement.pose)
    expect jacks.has(jack) and model.buried(room, jack) == Set.of(placement.buries)
    expect placement.buries.is_empty() == outcomes.any(buried => buried.is_empty())
  }
}

test "a spot that buries nothing adds no pallet to an earlier departure's digging" (seed: u64) {
  room = loaded(crowded_room(seed))
  adviser = Adviser.of(room) else panic("a pallet is on the jack")
  for goal in adviser.reach.poses() {
    if not (adviser.judge(goal) is some(placement) and placement.buries.is_empty()) { continue }

    var after = copy room
    for step in route(room, pose => pose == goal) else panic("it's within reach") {
      after.drive(step)
    }

    _ = after.set_down()
    for id, pallet in room.pallets {
      leaves = pallet.leaves else continue
      if room.pallets[adviser.id].leaves is some(own) and own <= leaves { continue }
      if model.fewest(room, id) is some(count) { expect model.fewest(after, id) == count }
    }
  }
}
