// Finds one move from the floor to the floor that gives an arrival a spot. As in a dig, only a spot
// that could be suggested will do.
import ./advice { Adviser }
import ./driving { can_drive }
import ./floor { Floor }
import ./geometry { Pose }
import ./pallets { Id }
import ./reach { Reach }
import ./room { Room, can_leave }
import ./what_if { after_lifting, liftable }

// How many empty spots a move leaves in reach, and whether it buries nothing. Higher is better.
pub type Score = (Int, Bool)

// Returns the best pallet to move, or none if an arrival has a spot already or no move makes one.
pub fn pallet_to_move(room: Room) -> Id? {
  if has_spot(room.floor.value, Reach.of(room)) { return none }

  var best: Id? = none, to_beat: Score = (0, true)
  for pallet in liftable(room) {
    (_, score) = best_spot(after_lifting(copy room, pallet.id), to_beat) else continue
    (best, to_beat) = (pallet.id, score)
  }

  best
}

// Returns where to put the pallet on the jack so as to make room, if that can beat a score.
pub fn best_spot(room: Room, to_beat: Score = (0, true)) -> (Pose, Score)? {
  floor = room.floor.value
  reach = Reach.of(room)

  // At best, it takes one spot and cuts off no others.
  if (reach.count_spots(floor) - 1, true) <= to_beat { return none }

  options = reach.poses().reversed().filter_map(pose => {
    after = try after_leaving(floor, reach, pose)
    spots = after.count_spots(floor)
    if (spots, true) > to_beat and has_spot(floor, after) { (pose, spots) } else { none }
  })

  // Judging what's buried is the slow part, so it's done for as few poses as it can be.
  ranked = options.sorted_by(((_, spots)) => -spots)
  (first, most) = try ranked.first()
  adviser = Adviser.of(room) else panic("a pallet is on the jack")
  if ranked.first_where(((pose, _)) => is_harmless(adviser, pose)) is some((pose, spots)) {
    return (pose, (spots, true))
  }

  if (most, false) <= to_beat or reach.poses().any(pose => is_harmless(adviser, pose)) {
    return none
  }

  (first, (most, false))
}

fn is_harmless(adviser: Adviser, pose: Pose) -> Bool {
  adviser.judge(pose) is some(placement) and placement.buries.is_empty()
}

// Says whether there's anywhere to leave a pallet. That's the same for every pallet.
fn has_spot(floor: Floor, reach: Reach) -> Bool {
  claim every room: Room {
    if identical(room.floor.value, floor) and identical(room.open(), reach.open()) {
      result == any pose: Pose {
        can_drive(room.open(), reach.starts(), pose) and can_leave(room, pose, pose.pulled())
      }
    }
  }

  reach.poses().reversed().any(pose => after_leaving(floor, reach, pose) is not none)
}

fn after_leaving(floor: Floor, reach: Reach, pose: Pose) -> Reach? {
  claim every room: Room {
    if identical(room.floor.value, floor) and identical(room.open(), reach.open()) {
      (result is not none) == can_leave(room, pose, pose.pulled())
    }
  }

  if floor.tile(pose.forks) is not :storage { return none }
  reach.grid().reach_after(pose, floor.squares(:dock))
}
