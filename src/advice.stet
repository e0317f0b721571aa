// Suggests where to put the pallet on the jack.
import ./burial { Forecast, is_earlier, is_spared }
import ./driving { can_drive }
import ./geometry { Pose, Square }
import ./pallets { Id }
import ./reach { Reach }
import ./room { Room, can_leave }
import ./way_out { scene_after, standing }

pub const max_suggestions = 3

// What would follow from setting the pallet down at `pose`. `cuts_off` counts the other empty
// storage squares that the jack could no longer get to.
pub data Placement { pose: Pose, buries: List<Id>, cuts_off: Int }

// Judges placements for one pallet. It holds until a pallet is lifted or set down, wherever the
// jack is driven.
pub type Adviser {
  pub readonly room: Room,
  pub readonly id: Id,
  forecast: Forecast,
  reach: Reach,
  open_storage: List<Square>,
}
  claim @id < @room.places.size and @room.places[@id] is :on_jack
  claim @forecast.is_of(@room)
  claim identical(@reach.open(), @room.open()) and @reach.starts() == [@room.pose]

// Returns none if the jack is empty.
pub fn Adviser.of(room: Room) -> Adviser? {
  claim if result is some(adviser) {
    identical(adviser.room, room)
  } else {
    not room.places.has(:on_jack)
  }

  id = try room.carried()
  reach = Reach.of(room)
  open_storage = room.floor.squares(:storage).filter(square => reach.touches(square))
  Adviser { room, id, forecast: Forecast.of(room), reach, open_storage }
}

// Returns none if the pallet can't be left there.
pub fn Adviser.judge(self, pose: Pose) -> Placement? {
  claim if result is some(placement) { placement.pose == pose }
  claim (result is not none) == can_leave(@room, pose, pose.pulled())

  // With the pallet left there, every earlier departure that it isn't said to bury still gets out.
  claim if result is some(placement) {
    every pallet in standing(@room) {
      if is_earlier(@room, pallet, @id) and not placement.buries.has(pallet.id) {
        is_spared(@room, scene_after(@room, pose, pose.pulled()), pallet, @forecast.digs[pallet.id])
      }
    }
  }

  // Only an earlier departure is said to be buried.
  claim if result is some(placement) {
    every id in placement.buries {
      any pallet in standing(@room) { pallet.id == id and is_earlier(@room, pallet, @id) }
    }
  }

  if @room.floor.tile(pose.forks) is not :storage { return none }

  after = try @forecast.reach_after(pose)
  cuts_off = @open_storage.count(square => square != pose.forks and not after.touches(square))
  Placement { pose, buries: @forecast.buried_by(@room, @id, after), cuts_off }
}

// Returns the best few placements, each on a different square. `preferred` comes first, unless it
// buries something and another doesn't.
pub fn Adviser.suggest(self, preferred: Pose? = none) -> List<Placement> {
  // The jack can be driven to each suggestion, which says truly what it would bury.
  claim every placement in result {
    can_drive(@room.open(), [@room.pose], placement.pose)
      and @judge(placement.pose) == some(placement)
  }

  // If the jack can be driven to any spot, there's a suggestion. If that spot buries nothing, no
  // suggestion buries anything.
  claim every pose: Pose {
    if can_drive(@room.open(), [@room.pose], pose) and @judge(pose) is some(possible) {
      not result.is_empty()
        and if possible.buries.is_empty() {
          every placement in result { placement.buries.is_empty() }
        }
    }
  }

  // Each pose costs a search of the room, so the likeliest go first, and this stops once nothing
  // later could make the list. Among equals, the one farthest away is first.
  poses = @reach.poses().reversed().sorted_by(pose => (pose != preferred, @looseness(pose)))
  prove every pose: Pose {
    poses.has(pose) == can_drive(@room.open(), [@room.pose], pose)
  }

  var judged = List<Placement>(), faultless = Set<Square>()
  for at, pose in poses {
    invariant every placement in judged {
      poses.has(placement.pose) and @judge(placement.pose) == some(placement)
    }

    invariant if faultless.size > 0 { judged.any(found => found.buries.is_empty()) }
    invariant every earlier in poses[..at] {
      if @judge(earlier) is some(placement) { judged.has(placement) }
    }

    if faultless.size == max_suggestions { break }
    placement = @judge(pose) else continue
    if placement.buries.is_empty() and placement.cuts_off == 0 { faultless.add(pose.forks) }
    judged.push(placement)
  }

  @best_of(judged, preferred)
}

fn Adviser.best_of(self, judged: [Placement], preferred: Pose?) -> List<Placement> {
  claim result.is_empty() == judged.is_empty()
  claim every placement in result { judged.has(placement) }
  claim if judged.any(placement => placement.buries.is_empty()) {
    every placement in result { placement.buries.is_empty() }
  }

  harmless = judged.filter(placement => placement.buries.is_empty())
  ranked = if harmless.is_empty() {
    // The pallet will have to be moved again, so put that off for as long as possible.
    judged.sorted_by(placement => (-@first_trouble(placement), placement.cuts_off))
  } else {
    harmless.sorted_by(placement => placement.cuts_off)
  }

  best_squares(ranked.sorted_by(placement => placement.pose != preferred))
}

fn best_squares(ranked: [Placement]) -> List<Placement> {
  claim result.is_empty() == ranked.is_empty()
  claim every placement in result { ranked.has(placement) }

  var best = List<Placement>()
  for placement in ranked {
    is_new = best.all(other => other.pose.forks != placement.pose.forks)
    if is_new and best.size < max_suggestions { best.push(placement) }
  }

  best
}

fn Adviser.first_trouble(self, placement: Placement) -> Int {
  (@room.pallets[placement.buries[0]].leaves else panic("only a departure is buried")).ms()
}

// What a pallet would stand against, from the best to the worst. This order keeps empty lanes and
// long-staying pallets free for what can't go anywhere else.
type Backing =
  | pallet_that_leaves_no_sooner
  | pallet_that_stays
  | wall
  | pallet_that_leaves_sooner
  | empty_floor

// Lower is better. Of the pallets that leave no sooner than this one, the next to leave is best.
fn Adviser.looseness(self, pose: Pose) -> (Int, Int) {
  if @reach.grid().is_clear(pose.ahead()) { return (Int(Backing.empty_floor), 0) }
  neighbor = @room.pallet_at(pose.ahead()) else return (Int(Backing.wall), 0)
  theirs = @room.pallets[neighbor].leaves else return (Int(Backing.pallet_that_stays), 0)
  if @room.pallets[@id].leaves is some(own) and own <= theirs {
    (Int(Backing.pallet_that_leaves_no_sooner), theirs.ms())
  } else {
    (Int(Backing.pallet_that_leaves_sooner), 0)
  }
}
