// Looks ahead to each departure, to see how much digging it will take and what would make it worse.
//
// By the time that a truck comes, the pallets for earlier trucks have gone and all others are where
// they stand now.
import ./digging { Dig, Stored, Truck, stored_in }
import ./geometry { Pose, Square }
import ./pallets { Id }
import ./reach { Grid, Reach, are_docks }
import ./room { Room, can_leave }

// `digs[id]` is none for a pallet that no digging can get out, and for one that isn't standing in
// the room or doesn't leave.
pub type Forecast {
  pub readonly digs: List<Dig?>,
  trucks: List<Truck>,
  grid: Grid,
  docks: List<Square>,
}

pub spec fn Forecast.is_of(self, room: Room) -> Bool {
  identical(@grid.open, room.open()) and are_docks(room.floor.value, @docks)
}

pub fn Forecast.of(room: Room) -> Forecast {
  claim result.is_of(room)

  var loads = Map<Moment, List<Stored>>()
  for pallet in stored_in(room) {
    if room.pallets[pallet.id].leaves is some(time) { loads.get_or_insert(time, []).push(pallet) }
  }

  trucks = loads.map((time, load) => Truck { time, load }).sorted_by(truck => truck.time)
  var reach = Reach.of(room), digs = List<Dig?>.filled(room.pallets.size, none)
  grid = copy reach.grid()
  for truck in trucks {
    for (id, dig) in truck.digs(room, edit reach) { digs[id] = dig }
  }

  Forecast { digs, trucks, grid, docks: room.floor.squares(:dock) }
}

// Returns where the jack could go once it had left its pallet at `pose` and withdrawn. That's none
// if it couldn't withdraw, or if the worker would be shut away from every dock.
pub fn Forecast.reach_after(self, pose: Pose) -> Reach? {
  claim every room: Room {
    if @is_of(room) and room.floor.tile(pose.forks) is :storage {
      match result {
        some(reach) => can_leave(room, pose, pose.pulled())
          and identical(reach.open(), room.open().without(pose.forks))
          and reach.starts() == [pose.pulled()]
        none => not can_leave(room, pose, pose.pulled())
      }
    }
  }

  withdrawn = pose.pulled()
  if not (@grid.has_room_for(pose) and @grid.has_room_for(withdrawn)) { return none }

  var grid = copy @grid
  grid.fill(pose.forks)
  reach = Reach.from(grid, [withdrawn])
  if reach.has_dock(@docks) { reach } else { none }
}

// Returns the earlier departures that the pallet on the jack would bury, soonest first, given the
// result of `reach_after`. Those are the ones that would take more digging, or couldn't be got out.
pub fn Forecast.buried_by(self, room: Room, id: Id, take reach: Reach) -> List<Id> {
  var buried = List<Id>()
  for truck in @trucks {
    if room.pallets[id].leaves is some(leaves) and truck.time >= leaves { break }
    buried.append(truck.harder_than(@digs, room, edit reach))
  }

  buried
}
