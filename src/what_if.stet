// Tries a move on a copy of the room, for a search to see what would follow.
import ./digging { Stored, stored_in }
import ./geometry { Pose }
import ./pallets { Id }
import ./reach { Reach, route, route_to_pallet }
import ./room { Room }

// Returns the pallets that the jack can be driven to and lift.
pub fn liftable(room: Room) -> List<Stored> {
  reach = Reach.of(room)
  stored_in(room).filter(it => reach.can_lift(room.pallets[it.id], it.spot))
}

// The pallet has to be one that's `liftable`.
pub fn after_lifting(take room: Room, id: Id) -> Room {
  room.drive_along(route_to_pallet(room, id) else panic("the pallet is within reach"))
  _ = room.lift() catch _ { panic("the forks point at an open side") }
  room
}

// The goal has to be within reach, and a place where the jack's pallet can be left.
pub fn after_setting_down(take room: Room, goal: Pose) -> Room {
  room.drive_along(route(room, pose => pose == goal) else panic("the spot is within reach"))
  _ = room.set_down() catch _ { panic("it can be left there") }
  room
}
