// Chooses where the worker starts. The jack can't always be driven from one dock to another, or
// even from one side of a dock to the next, so a poor start could shut it out of the room for good.
import ./burial { Forecast }
import ./digging { max_counted }
import ./floor { Floor }
import ./geometry { Pose }
import ./pallets { Pallet }
import ./reach { Reach }
import ./rehearsal { Rehearsal }
import ./room { Room }

pub data DocksBlocked {}

// A fresh rehearsal for each part of the floor that has a dock, and that the jack can't be driven
// out of.
pub type Starts { rehearsals: List<Rehearsal> }
  claim not @rehearsals.is_empty() and every start in @rehearsals { start.is_fresh() }

pub fn Starts.of(floor: Floor, pallets: [Pallet]) -> Starts {
  var rehearsals = List<Rehearsal>(), covered = Set<Pose>()

  // Within one part, the prospects differ only in `is_off_docks`, so this meets its best pose
  // first.
  for pose in floor.dock_poses().sorted_by(pose => not floor.is_off_docks(pose)) {
    if covered.has(pose) { continue }
    start = Rehearsal.starting_at(copy floor, copy pallets, pose) else continue
    covered.extend(Reach.of(start.room).poses())
    rehearsals.push(start)
  }

  if rehearsals.is_empty() { fail DocksBlocked {} }
  Starts { rehearsals }
}

pub fn Starts.pallets(self) -> [Pallet] { @rehearsals[0].room.pallets.value }

// Returns the start with the best prospects.
pub fn Starts.best(self) -> Rehearsal {
  claim result.is_fresh()

  if @rehearsals is [only] { return only }
  @rehearsals.max_by(start => prospects(start.room)) else panic("there's a start")
}

// Returns the start where the most of a list can be made, or the best if none can make any of it.
// The first move decides that, since a move names a pose, which only one start can get to.
pub fn Starts.best_for_list(self, can_make_first_move: fn(Rehearsal) -> Bool) -> Rehearsal {
  claim result.is_fresh()

  if @rehearsals is [only] { return only }
  @rehearsals.first_where(can_make_first_move) else @best()
}

// More is better, and each counts only if those before it are equal. If they all are, the first
// dock in reading order wins.
data Prospects {
  ways_out: Int,
  spots_for_deliveries: Int,
  less_digging: Int,
  spots: Int,
  poses: Int,
  is_off_docks: Bool,
}

Prospects is Ordered

fn prospects(room: Room) -> Prospects {
  reach = Reach.of(room)
  spots = reach.count_spots(room.floor.value)
  depths = Forecast.of(room).digs.filter_map(dig => dig.map(it => it.count() else max_counted + 1))
  Prospects {
    ways_out: depths.size,
    spots_for_deliveries: min(spots, room.places.count(place => place is :expected)),
    less_digging: -depths.sum(),
    spots,
    poses: reach.poses().size,
    is_off_docks: room.floor.is_off_docks(room.pose),
  }
}
