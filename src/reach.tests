import ./fixtures { random_room, room_with, square, steps_for, two_lanes }
import ./model

fn Reach.jacks(self) -> Set<model.Jack> { Set.of(@poses().map(model.jack_at)) }

test "a jack can't turn the corner of a passage that's one square wide" {
  reach = Reach.of(room_with(["D...", "###.", "###."], []))
  expect reach.touches(square("C1")) and not reach.touches(square("D2"))
}

test "the back of a lane opens up when the pallet in front has gone" {
  room = room_with(two_lanes, ["back,NS,C1,,", "front,NS,C2,,"])
  :standing(back) = room.places[0] else panic("it's in stock")
  var reach = Reach.of(room)
  expect not reach.can_lift(room.pallets[0], back)

  reach.remove_pallet(square("C2"))
  expect reach.can_lift(room.pallets[0], back)
}

test "a route rolls along the aisle instead of shunting" {
  room = room_with(["D------", "#------"], [])
  goal = Pose { forks: square("F1"), facing: :north }
  expect route(room, pose => pose == goal) == steps_for("eeeeer")
  expect route(room, pose => pose.forks == square("A2")) is none
}

test "the reach agrees with the model as pallets are taken away" (seed: u64) {
  room = random_room(seed)
  var reach = Reach.of(room), clear = model.clear_points(room)
  expect reach.jacks() == model.reachable(clear, model.jack_at(room.pose))

  for place in room.places {
    :standing(spot) = place else continue
    reach.remove_pallet(spot.square)
    clear.add(model.point(spot.square))
    expect reach.jacks() == model.reachable(clear, model.jack_at(room.pose))
  }
}

test "the jack can be driven to each pose within reach" (seed: u64) {
  var room = random_room(seed)
  for goal in Reach.of(room).poses() {
    for step in route(room, pose => pose == goal) else panic("there's no route") {
      room.drive(step)
    }

    expect room.pose == goal
  }
}
