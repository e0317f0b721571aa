// Chooses where the worker starts. The jack can't always be driven from one dock to another, or
// even from one side of a dock to the next, so a poor start could shut it out of the room for good.
import ./burial { Forecast }
import ./floor { Floor }
import ./geometry { Pose }
import ./pallets { Pallet }
import ./reach { Reach }
import ./room { Room }

pub data DocksBlocked {}

// The worker stands in a dock only if there's nowhere else. A rehearsal can fill every square
// beside a wide dock, and the stock that it leaves has to load.
pub fn best_start(floor: Floor, pallets: [Pallet]) -> Pose {
  best_of(floor.dock_poses(), floor, pallets)
    else best_of(floor.poses_across_docks(), floor, pallets)
    else fail DocksBlocked {}
}

// Returns the pose at a dock that has the best prospects, and among equals the first.
fn best_of(poses: [Pose], floor: Floor, pallets: [Pallet]) -> Pose? {
  var options = List<(Pose, (Int, Int, Int))>(), covered = Set<Pose>()
  for pose in poses {
    if covered.has(pose) { continue }
    room = Room.new(copy floor, copy pallets, pose) else continue
    reach = Reach.of(room)
    covered.extend(reach.poses())
    options.push((pose, prospects(room, reach)))
  }

  (best, _) = try options.max_by(((_, score)) => score)
  best
}

// Returns how many departures have a way out, and then how many empty spots and poses are in reach.
fn prospects(room: Room, reach: Reach) -> (Int, Int, Int) {
  departures = Forecast.of(room).digs.count(dig => dig is not none)
  (departures, reach.count_spots(room.floor.value), reach.poses().size)
}
