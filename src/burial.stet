// Looks ahead to each departure, to see how much digging it will take and what would make it worse.
//
// Digging is measured in layers. One layer is every pallet that the jack can lift at that point.
// By the time that a truck comes, the pallets for earlier trucks have gone and all others are where
// they stand now.
import ./geometry { Pose, Square }
import ./pallets { Id, Spot }
import ./reach { Grid, Reach }
import ./room { Room }

data Stored { id: Id, spot: Spot }

// The pallets that leave at one time, which can be loaded in any order.
data Truck { time: Moment, load: List<Stored> }

// `layers[id]` is 0 for a pallet that will be free to leave. It's none for one that no digging can
// get out, and for one that isn't standing in the room or doesn't leave.
pub type Forecast {
  pub readonly layers: List<Size?>,
  trucks: List<Truck>,
  stored: List<Stored>,
  grid: Grid,
  docks: List<Square>,
}

pub fn Forecast.of(room: Room) -> Forecast {
  stored = stored_in(room)
  var loads = Map<Moment, List<Stored>>()
  for pallet in stored {
    if room.pallets[pallet.id].leaves is some(time) { loads.get_or_insert(time, []).push(pallet) }
  }

  trucks = loads.map((time, load) => Truck { time, load }).sorted_by(truck => truck.time)
  var reach = Reach.of(room), layers = List<Size?>.filled(room.pallets.size, none)
  grid = copy reach.grid
  for truck in trucks {
    for (id, count) in serve(room, edit reach, truck, stored, max_layers: stored.size) {
      layers[id] = count
    }
  }

  Forecast { layers, trucks, stored, grid, docks: room.floor.squares(:dock) }
}

// Returns where the jack could go once it had left its pallet at `pose` and withdrawn. That's none
// if it couldn't withdraw, or if the worker would be shut away from every dock.
pub fn Forecast.reach_after(self, pose: Pose) -> Reach? {
  withdrawn = pose.pulled()
  if not @grid.is_clear(withdrawn.worker()) { return none }

  var grid = copy @grid
  grid.fill(pose.forks)
  reach = Reach.from(grid, withdrawn)
  if @docks.any(dock => reach.touches(dock)) { reach } else { none }
}

// Returns the earlier departures that the pallet on the jack would bury, soonest first, given the
// result of `reach_after`. Those are the ones that, with it left in place, would take more layers
// of digging or couldn't be got out.
pub fn Forecast.buried_by(self, room: Room, id: Id, take reach: Reach) -> List<Id> {
  var buried = List<Id>()
  for truck in @trucks {
    if room.pallets[id].leaves is some(leaves) and truck.time >= leaves { break }

    max_layers = truck.load.filter_map(pallet => @layers[pallet.id]).max() else 0
    found = Map.of_pairs(serve(room, edit reach, truck, @stored, max_layers))
    for pallet in truck.load {
      before = @layers[pallet.id] else continue
      if not (found.get(pallet.id) is some(after) and after <= before) { buried.push(pallet.id) }
    }
  }

  buried
}

// Returns pallets to move, in order, to get this one out now. None of them could be left without
// making the dig deeper. Given a choice, it leaves those with the lowest `willingness` standing.
// The result is none if no digging would do it.
pub fn in_the_way(room: Room, id: Id, willingness: fn(Id) -> (Int, Int)) -> List<Id>? {
  stored = stored_in(room)
  target = stored.first_where(pallet => pallet.id == id) else panic("it's standing in the room")
  reach = Reach.of(room)
  others = stored.filter(pallet => pallet.id != id)
  var layers = try dig(room, reach, target, others, max_layers: others.size)
  for spared in layers.flat_map(layer => copy layer).sorted_by(pallet => willingness(pallet.id)) {
    rest = layers.flat_map(layer => layer.filter(pallet => pallet != spared))
    if dig(room, copy reach, target, rest, max_layers: layers.size) is some(fewer) {
      layers = fewer
    }
  }

  layers.flat_map(layer => layer.map(pallet => pallet.id))
}

// Returns the layers of `movable` that come out before the target can be lifted.
fn dig(
  room: Room,
  take reach: Reach,
  target: Stored,
  take movable: List<Stored>,
  max_layers: Size,
) -> List<List<Stored>>? {
  var layers = List<List<Stored>>()
  while not reach.can_lift(room.pallets[target.id], target.spot) {
    if layers.size == max_layers { return none }
    layer = remove_layer(room, edit reach, edit movable)
    if layer.is_empty() { return none }
    layers.push(layer)
  }

  layers
}

fn stored_in(room: Room) -> List<Stored> {
  var stored = List<Stored>()
  for id, place in room.places {
    if place is :standing(spot) { stored.push(Stored { id, spot }) }
  }

  stored
}

// Takes a truck's load out of `reach`. Returns the layers that each of its pallets takes, leaving
// out those that take more than `max_layers`.
fn serve(
  room: Room,
  edit reach: Reach,
  truck: Truck,
  stored: [Stored],
  max_layers: Size,
) -> List<(Id, Size)> {
  var waiting = copy truck.load
  var found: List<(Id, Size)> =
    remove_all_free(room, edit reach, edit waiting).map(pallet => (pallet.id, 0))

  if not waiting.is_empty() and max_layers > 0 {
    // What's dug out is taken to be put back, so this works on a copy.
    var dug = copy reach
    var others = stored.filter(pallet => {
      not (room.pallets[pallet.id].leaves is some(leaves) and leaves <= truck.time)
    })

    for layers in 1..=max_layers {
      if waiting.is_empty() or remove_layer(room, edit dug, edit others).is_empty() { break }
      for pallet in remove_all_free(room, edit dug, edit waiting) {
        found.push((pallet.id, layers))
      }
    }
  }

  for pallet in truck.load { reach.remove_pallet(pallet.spot.square) }
  found
}

// Removes and returns those of `pallets` that can be lifted now.
fn remove_layer(room: Room, edit reach: Reach, edit pallets: List<Stored>) -> List<Stored> {
  layer = pallets.filter(pallet => reach.can_lift(room.pallets[pallet.id], pallet.spot))
  for pallet in layer { reach.remove_pallet(pallet.spot.square) }
  pallets.retain(pallet => not reach.grid.is_clear(pallet.spot.square))
  layer
}

// Removes and returns those of `pallets` that only others of them are in the way of.
fn remove_all_free(room: Room, edit reach: Reach, edit pallets: List<Stored>) -> List<Stored> {
  var removed = List<Stored>()
  loop {
    layer = remove_layer(room, edit reach, edit pallets)
    if layer.is_empty() { return removed }
    removed.append(layer)
  }
}
