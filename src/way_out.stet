// What it means for a pallet to have a way out. The claims about digging and burying are stated in
// these terms, and none of this runs.
part proofs/way_out

import ./digging { Stored }
import ./driving { can_drive }
import ./geometry { Pose, Square }
import ./pallets { Pallet }
import ./reach { Reach }
import ./room { Room, faces_open_side }

pub spec fn stands_in(room: Room, pallet: Stored) -> Bool {
  pallet.id < room.places.size and room.places[pallet.id] == :standing(pallet.spot)
}

pub spec fn standing(room: Room) -> [Stored] {
  opaque

  claim every pallet: Stored { result.has(pallet) == stands_in(room, pallet) }

  var found: [Stored] = []
  for id, place in room.places {
    invariant every pallet: Stored {
      found.has(pallet) == (pallet.id < id and stands_in(room, pallet))
    }

    if place is :standing(spot) { found = found + [Stored { id, spot }] }
  }

  found
}

pub spec fn leaves_at(room: Room, pallet: Stored, time: Moment) -> Bool {
  stands_in(room, pallet) and room.pallets[pallet.id].leaves == some(time)
}

pub spec fn leaves_before(room: Room, pallet: Stored, time: Moment) -> Bool {
  stands_in(room, pallet) and room.pallets[pallet.id].leaves is some(leaves) and leaves < time
}

pub spec fn load_at(room: Room, time: Moment) -> [Stored] {
  claim every pallet: Stored { result.has(pallet) == leaves_at(room, pallet, time) }

  standing(room).filter(pallet => leaves_at(room, pallet, time))
}

// The squares that are open, and where the jack starts from.
pub spec data Scene { pallets: [Pallet], open: SpecSet<Square>, starts: [Pose] }

pub spec fn scene_in(room: Room) -> Scene {
  Scene { pallets: room.pallets.value, open: room.open(), starts: [room.pose] }
}

// The jack's pallet has been left at `pose`, where it stays, and the jack has pulled back.
pub spec fn scene_after(room: Room, pose: Pose, withdrawn: Pose) -> Scene {
  Scene { pallets: room.pallets.value, open: room.open().without(pose.forks), starts: [withdrawn] }
}

pub spec fn scene_of(room: Room, reach: Reach) -> Scene {
  Scene { pallets: room.pallets.value, open: reach.open(), starts: reach.starts() }
}

// The jack can be driven up to an open side of the pallet.
pub spec fn Scene.can_lift(self, pallet: Stored) -> Bool {
  opaque
  pallet.id < @pallets.size and any pose: Pose {
    can_drive(@open, @starts, pose) and faces_open_side(pose, @pallets[pallet.id], pallet.spot)
  }
}

pub spec fn Scene.without(self, gone: [Stored]) -> Scene {
  claim identical(result.pallets, @pallets) and result.starts == @starts
  claim every square: Square {
    result.open.has(square)
      == (@open.has(square) or any pallet in gone { pallet.spot.square == square })
  }

  last = gone.last() else return self
  earlier = @without(gone[..gone.size - 1])
  Scene { ..earlier, open: earlier.open.with_key(last.spot.square) }
}

// Each of these pallets can be lifted once those before it have been taken away.
pub spec fn Scene.can_take(self, order: [Stored]) -> Bool {
  last = order.last() else return true
  earlier = order[..order.size - 1]
  @can_take(earlier) and @without(earlier).can_lift(last)
}

pub spec data Choice { pallets: [Stored] }

// The target can be taken out, in some order that moves no pallets but these, which include it.
pub spec fn Scene.can_free(self, movable: [Stored], target: Stored) -> Bool {
  opaque
  any order: Choice {
    @can_take(order.pallets)
      and order.pallets.has(target)
      and every pallet in order.pallets { movable.has(pallet) }
  }
}

// The pallets for the trucks before `time` have gone.
pub spec fn Scene.at(self, room: Room, time: Moment) -> Scene {
  @without(standing(room).filter(pallet => leaves_before(room, pallet, time)))
}

// The target can be got out for its truck at `time`, moving only that truck's pallets and `others`.
pub spec fn Scene.gets_out(
  self,
  room: Room,
  target: Stored,
  time: Moment,
  others: [Stored],
) -> Bool {
  @at(room, time).can_free(others + load_at(room, time), target)
}

// All that's open here is open there too.
pub spec fn Scene.is_within(self, wider: Scene) -> Bool {
  identical(@pallets, wider.pallets) and @starts == wider.starts and wider.open.has_all(@open)
}

pub spec fn Scene.is_like(self, other: Scene) -> Bool {
  @is_within(other) and other.is_within(self)
}

// None of these pallets that's still standing can be lifted.
pub spec fn Scene.is_done_with(self, pallets: [Stored]) -> Bool {
  every pallet in pallets { @open.has(pallet.spot.square) or not @can_lift(pallet) }
}
