import ./fixtures { parted_room, scattered_room }
import ./model

test "the worker starts at the best of all the places where he could" (seed: u64) {
  room = if each(false, true) { parted_room(seed) } else { scattered_room(seed) }
  expect Starts.of(room.floor.value, room.pallets.value).best().room.pose
    == model.starts(room)[0].pose
}
