// Chooses where the worker starts. The jack can't always be driven from one dock to another, or
// even from one side of a dock to the next, so a poor start could shut it out of the room for good.
import ./burial { Forecast }
import ./digging { max_counted }
import ./floor { Floor }
import ./geometry { Pose }
import ./pallets { Pallet }
import ./reach { Reach }
import ./room { Room }

pub data DocksBlocked {}

// Returns the pose at a dock that has the best prospects, and among equals the first.
pub fn best_start(floor: Floor, pallets: [Pallet]) -> Pose {
  starts = distinct_starts(floor, pallets)
  if starts is [only] { return only }

  options = starts.map(pose => {
    (pose, prospects(Room.new(copy floor, copy pallets, pose) else panic("there's room there")))
  })

  (best, _) = options.max_by(((_, score)) => score) else fail DocksBlocked {}
  best
}

// Returns one pose at a dock for each part of the floor that the jack can't be driven out of. Those
// that have the worker off the docks come first, and otherwise they're in reading order.
pub fn distinct_starts(floor: Floor, pallets: [Pallet]) -> List<Pose> {
  var starts = List<Pose>(), covered = Set<Pose>()
  for pose in floor.dock_poses() + floor.poses_across_docks() {
    if covered.has(pose) { continue }
    room = Room.new(copy floor, copy pallets, pose) else continue
    covered.extend(Reach.of(room).poses())
    starts.push(pose)
  }

  starts
}

// More is better, and each counts only if those before it are equal.
data Prospects {
  ways_out: Int,
  spots_for_deliveries: Int,
  less_digging: Int,
  spots: Int,
  poses: Int,
}

Prospects is Ordered

fn prospects(room: Room) -> Prospects {
  reach = Reach.of(room)
  spots = reach.count_spots(room.floor.value)
  depths = Forecast.of(room).digs.filter_map(dig => dig.map(it => it.count() else max_counted + 1))
  Prospects {
    ways_out: depths.size,
    spots_for_deliveries: min(spots, room.places.count(place => place is :expected)),
    less_digging: -depths.sum(),
    spots,
    poses: reach.poses().size,
  }
}
