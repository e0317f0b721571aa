// Chooses where the worker starts. The jack can't always be driven from one dock to another, or
// even from one side of a dock to the next, so a poor start could shut it out of the room for good.
import ./burial { Forecast }
import ./floor { Floor }
import ./geometry { Pose }
import ./pallets { Pallet }
import ./reach { Reach }
import ./room { Room }

pub data DocksBlocked {}

// Returns the pose at a dock that has the best prospects, and among equals the first.
pub fn best_start(floor: Floor, pallets: [Pallet]) -> Pose {
  var options = List<(Pose, (Int, Int, Int))>(), covered = Set<Pose>()
  for pose in floor.dock_poses() {
    if covered.has(pose) { continue }
    room = Room.new(copy floor, copy pallets, pose) else continue
    reach = Reach.of(room)
    covered.extend(reach.poses())
    options.push((pose, prospects(room, reach)))
  }

  (best, _) = options.max_by(((_, score)) => score) else fail DocksBlocked {}
  best
}

// Returns how many departures have a way out, and then how many empty spots and poses are in reach.
fn prospects(room: Room, reach: Reach) -> (Int, Int, Int) {
  departures = Forecast.of(room).digs.count(dig => dig is not none)
  (departures, reach.count_spots(room.floor.value), reach.poses().size)
}
