// Looks ahead to each departure, to see how much digging it will take and what would make it worse.
//
// By the time that a truck comes, the pallets for earlier trucks have gone and all others are where
// they stand now.
part proofs/burial

import ./digging { Dig, Stored, Truck, are_in, is_way, stored_in }
import ./geometry { Pose, Square }
import ./pallets { Id }
import ./reach { Grid, Reach, are_docks }
import ./room { Room, can_leave }
import ./way_out {
  Choice, Scene, leaves_at, leaves_before, load_at, scene_in, scene_of, standing, stands_in,
}

// `digs[id]` is none for a pallet that no digging can get out, and for one that isn't standing in
// the room or doesn't leave.
pub type Forecast {
  pub readonly digs: List<Dig?>,
  trucks: List<Truck>,
  grid: Grid,
  docks: List<Square>,
}

pub spec fn Forecast.is_of(self, room: Room) -> Bool {
  identical(@grid.open, room.open())
    and are_docks(room.floor.value, @docks)
    and is_timetable(room, @trucks)
    and are_in(room, @digs)
    and every truck in @trucks { foresees(room, @digs, truck) }
}

// The trucks are in order of time, and have every standing pallet that leaves.
spec fn is_timetable(room: Room, trucks: [Truck]) -> Bool {
  opaque
  (every truck in trucks { truck.is_in(room) })
    and (every j in 0..trucks.size {
      every i in 0..j { trucks[i].time < trucks[j].time }
    })
    and every pallet in standing(room) {
      if room.pallets[pallet.id].leaves is some(time) {
        any truck in trucks { truck.time == time }
      }
    }
}

// Each of the truck's pallets that has a way out has a dig, which is empty if it needs no digging.
spec fn foresees(room: Room, digs: [Dig?], truck: Truck) -> Bool {
  every pallet in truck.load {
    pallet.id < digs.size and is_foreseen(room, digs[pallet.id], pallet, truck.time)
  }
}

spec fn is_foreseen(room: Room, dig: Dig?, pallet: Stored, time: Moment) -> Bool {
  opaque
  match dig {
    some(known) => known.is_free() or not scene_in(room).gets_out(room, pallet, time, [])
    none => not scene_in(room).gets_out(room, pallet, time, standing(room))
  }
}

pub fn Forecast.of(room: Room) -> Forecast {
  claim result.is_of(room)

  trucks = trucks_for(room)
  var reach = Reach.of(room), digs = List<Dig?>.filled(room.pallets.size, none)
  grid = copy reach.grid()
  for at, truck in trucks {
    invariant are_in(room, digs)
    invariant scene_of(room, reach).is_like(scene_in(room).without(loads(trucks[..at])))
    invariant every done in trucks[..at] { foresees(room, digs, done) }
    invariant every later in trucks[at..] {
      every pallet in later.load { pallet.id < digs.size and digs[pallet.id] is none }
    }

    proof is_next(room, scene_in(room), scene_of(room, reach), trucks, at)
    spec before = scene_of(room, reach)
    note_digs(room, truck, edit reach, edit digs)
    proof has_gone(scene_in(room), before, scene_of(room, reach), trucks, at)
  }

  Forecast { digs, trucks, grid, docks: room.floor.squares(:dock) }
}

fn note_digs(room: Room, truck: Truck, edit reach: Reach, edit digs: List<Dig?>) {
  proved require truck.is_waiting(room, reach) and are_in(room, digs)
  proved require scene_of(room, reach).is_like(scene_in(room).at(room, truck.time))
  claim scene_of(room, reach).is_like(scene_of(room, old reach).without(truck.load))
  claim are_in(room, digs)
  claim if every pallet in truck.load { (old digs)[pallet.id] is none } {
    foresees(room, digs, truck)
  }

  claim every id in 0..digs.size {
    room.pallets[id].leaves == some(truck.time) or digs[id] == (old digs)[id]
  }

  spec before = scene_of(room, reach)
  found = truck.digs(room, edit reach)
  for at, (id, dig) in found {
    invariant are_in(room, digs)
    invariant every other in 0..digs.size {
      if any (done, _) in found[..at] { done == other } {
        any (done, known) in found { done == other and digs[other] == some(known) }
      } else {
        digs[other] == (old digs)[other]
      }
    }

    digs[id] = dig
  }

  prove every pallet in truck.load {
    (old digs)[pallet.id] is not none or is_foreseen(room, digs[pallet.id], pallet, truck.time)
  } by {
    way_out.frees_with_more(
      scene_in(room).at(room, truck.time),
      before,
      [] + load_at(room, truck.time),
      truck.load,
      pallet,
    )
    way_out.frees_with_more(
      scene_in(room).at(room, truck.time),
      before,
      standing(room) + load_at(room, truck.time),
      standing(room),
      pallet,
    )
  }
}

fn trucks_for(room: Room) -> List<Truck> {
  claim is_timetable(room, result)

  var loads = Map<Moment, List<Stored>>()
  stored = stored_in(room)
  for at, pallet in stored {
    invariant every time, load in loads {
      every it: Stored {
        load.has(it) == (stored[..at].has(it) and leaves_at(room, it, time))
      }
    }

    invariant every it in stored[..at] {
      if room.pallets[it.id].leaves is some(time) { loads.has(time) }
    }

    if room.pallets[pallet.id].leaves is some(time) { loads.get_or_insert(time, []).push(pallet) }
  }

  loads.map((time, load) => Truck { time, load }).sorted_by(truck => truck.time)
}

spec fn loads(trucks: [Truck]) -> [Stored] {
  claim every pallet: Stored {
    result.has(pallet) == any truck in trucks { truck.load.has(pallet) }
  }

  last = trucks.last() else return []
  loads(trucks[..trucks.size - 1]) + last.load
}

// Returns where the jack could go once it had left its pallet at `pose`, if it can be left there.
pub fn Forecast.reach_after(self, pose: Pose) -> Reach? {
  claim every room: Room {
    if @is_of(room) and room.floor.tile(pose.forks) is :storage {
      match result {
        some(reach) => can_leave(room, pose, pose.pulled())
          and identical(reach.open(), room.open().without(pose.forks))
          and reach.starts() == [pose.pulled()]
        none => not can_leave(room, pose, pose.pulled())
      }
    }
  }

  @grid.reach_after(pose, @docks)
}

// Returns the earlier departures that the pallet on the jack would bury, soonest first, given the
// result of `reach_after`. Those are the ones that would take more digging, or couldn't be got out.
pub fn Forecast.buried_by(self, room: Room, id: Id, take reach: Reach) -> List<Id> {
  proved require @is_of(room) and room.open().has_all(reach.open())
  spec start = scene_of(room, old reach)
  claim every other in result {
    any pallet in standing(room) { pallet.id == other and is_earlier(room, pallet, id) }
  }

  claim every pallet in standing(room) {
    if is_earlier(room, pallet, id) and not result.has(pallet.id) {
      is_spared(room, start, pallet, @digs[pallet.id])
    }
  }

  var buried = List<Id>()
  for at, truck in @trucks {
    invariant scene_of(room, reach).is_like(start.without(loads(@trucks[..at])))
    invariant every other in buried {
      any pallet in standing(room) { pallet.id == other and is_earlier(room, pallet, id) }
    }

    invariant every done in @trucks[..at] {
      every pallet in done.load {
        buried.has(pallet.id)
          or (pallet.id < @digs.size and is_spared(room, start, pallet, @digs[pallet.id]))
      }
    }

    if room.pallets[id].leaves is some(leaves) and truck.time >= leaves { break }
    spec before = scene_of(room, reach)
    proof is_next(room, start, before, @trucks, at)
    harder = truck.harder_than(@digs, room, edit reach)
    prove every pallet in truck.load {
      harder.has(pallet.id) or is_spared(room, start, pallet, @digs[pallet.id])
    } by {
      if not harder.has(pallet.id) { spares(room, start, before, truck, pallet, @digs[pallet.id]) }
    }

    buried.append(harder)
    proof has_gone(start, before, scene_of(room, reach), @trucks, at)
  }

  buried
}

// It leaves before the pallet with this id, or that one stays.
pub spec fn is_earlier(room: Room, pallet: Stored, id: Int) -> Bool {
  stands_in(room, pallet)
    and 0 <= id < room.pallets.size
    and room.pallets[pallet.id].leaves is some(time)
    and not (room.pallets[id].leaves is some(own) and own <= time)
}

// A departure is no worse off in the scene `after` than it is in the room now, where `dig` is what
// the schedule shows for it.
pub spec fn is_spared(room: Room, after: Scene, pallet: Stored, dig: Dig?) -> Bool {
  opaque
  if not stands_in(room, pallet) { return false }
  time = room.pallets[pallet.id].leaves else return false
  now = scene_in(room)
  keeps_a_way = not now.gets_out(room, pallet, time, standing(room))
    or after.gets_out(room, pallet, time, standing(room))
  stays_free = not now.gets_out(room, pallet, time, []) or after.gets_out(room, pallet, time, [])
  keeps_count = if dig is some(:counted(ways)) and ways.size > 0 {
    any moved: Choice {
      is_way(room, moved.pallets, ways[0].size)
        and after.gets_out(room, pallet, time, moved.pallets)
    }
  } else {
    true
  }

  keeps_a_way and stays_free and keeps_count
}
