// Works out what has to be moved before one truck's pallets can be lifted.
//
// The crew's work is counted in pallets. A quicker, rougher measure is layers, where one layer is
// every pallet that the jack can lift at that point. A dig takes at least a pallet for each layer.
import ./geometry { Direction, Pose, Square, opposite }
import ./pallets { Id, Spot }
import ./reach { Reach }
import ./room { Room }
import ./way_out { scene_of }

// Counting takes several times as long for each pallet more.
pub const max_counted = 3

pub data Stored { id: Id, spot: Spot }

// Given a choice, a dig moves the pallets that are nearest to its target, and then those listed
// last.
pub fn Stored.remoteness(self, target: Stored) -> (Int, Int) {
  (here, there) = (@spot.square, target.spot.square)
  ((here.x - there.x).abs() + (here.y - there.y).abs(), -@id)
}

// Pallets that are enough to move, in some order.
pub type Way = List<Stored>

pub type Dig =
  // Every way that takes the fewest pallets. For a pallet that's free, the only way is empty.
  | counted(ways: List<Way>)
  // It takes more than `max_counted` pallets.
  | deep(layers: Size)

// Returns the fewest pallets that have to be moved, if they were counted.
pub fn Dig.count(self) -> Size? {
  if self is :counted(ways) { ways[0].size } else { none }
}

pub fn stored_in(room: Room) -> List<Stored> {
  var stored = List<Stored>()
  for id, place in room.places {
    if place is :standing(spot) { stored.push(Stored { id, spot }) }
  }

  stored
}

// The pallets that leave at one time. They can be loaded in any order, so moving one costs nothing.
pub data Truck { time: Moment, load: List<Stored> }

// Returns the dig for each of a truck's pallets, leaving out those that no digging can get at.
// What's dug out for one is taken to be put back. This takes the load out of `reach`.
pub fn Truck.digs(self, room: Room, edit reach: Reach) -> List<(Id, Dig)> {
  var waiting = copy @load
  var digs: List<(Id, Dig)> =
    remove_all_free(room, edit reach, edit waiting).map(pallet => (pallet.id, Dig.counted([[]])))

  if not waiting.is_empty() {
    site = Site.of(room, reach, @time, waiting)
    for pallet in waiting {
      if site.dig_for(pallet) is some(dig) { digs.push((pallet.id, dig)) }
    }
  }

  for pallet in waiting { reach.remove_pallet(pallet.spot.square) }
  digs
}

// Returns those of a truck's pallets that take more than `digs[id]`, now that `reach` has one more
// pallet in it. This takes the load out of `reach`.
//
// A way that moves the new pallet would have been shorter without it. So a count stays the same
// just if one of its old ways still works.
pub fn Truck.harder_than(self, digs: [Dig?], room: Room, edit reach: Reach) -> List<Id> {
  var waiting = copy @load, harder = List<Id>()
  _ = remove_all_free(room, edit reach, edit waiting)
  deepest = waiting.filter_map(pallet => if digs[pallet.id] is some(:deep(n)) { n } else { none })
  layers = if deepest.max() is some(most) {
    layers_over(room, reach, @time, waiting, most)
  } else {
    []
  }

  for pallet in waiting {
    dig = digs[pallet.id] else continue
    is_no_harder = match dig {
      :counted(ways) => ways.any(way => frees(room, reach, copy way + copy waiting, pallet))
      :deep(before) => layers[pallet.id] is some(after) and after <= before
    }

    if not is_no_harder { harder.push(pallet.id) }
  }

  for pallet in waiting { reach.remove_pallet(pallet.spot.square) }
  harder
}

// Says whether the target can be lifted if only these pallets are moved.
pub fn frees(room: Room, reach: Reach, take movable: List<Stored>, target: Stored) -> Bool {
  claim if result { scene_of(room, reach).can_free(old movable, target) }

  var dug = copy reach
  removed = remove_all_free(room, edit dug, edit movable)
  proof if removed.has(target) {
    way_out.frees_by(scene_of(room, reach), removed, old movable, target)
  }

  removed.has(target)
}

// Returns, by id, how many layers come out before each pallet can be lifted for the truck at
// `time`. It looks no deeper than `max_layers`, or than `waiting` and the ways to it could be.
fn layers_over(
  room: Room,
  reach: Reach,
  time: Moment,
  take waiting: List<Stored>,
  max_layers: Size,
) -> List<Size?> {
  var dug = copy reach, found = List<Size?>.filled(room.pallets.size, none)
  var others = stored_in(room).filter(pallet => {
    not (room.pallets[pallet.id].leaves is some(leaves) and leaves <= time)
  })

  for layers in 0..max_layers {
    if waiting.is_empty() and layers >= max_counted { break }
    layer = remove_layer(room, edit dug, edit others)
    if layer.is_empty() { break }
    for pallet in layer { found[pallet.id] = layers }
    for pallet in remove_all_free(room, edit dug, edit waiting) { found[pallet.id] = layers + 1 }
  }

  found
}

// The room as a truck finds it, once all that's free has been loaded. `waiting` is the rest of the
// load. `shallow_at` has that, and the other pallets that lie shallow enough to be part of a way.
type Site {
  room: read Room,
  reach: read Reach,
  waiting: [Stored],
  layers: List<Size?>,
  shallow_at: Map<Square, Stored>,
}

fn Site.of(room: Room, reach: Reach, time: Moment, waiting: [Stored]) -> Site {
  layers = layers_over(room, reach, time, waiting, max_layers: room.pallets.size)
  shallow = stored_in(room).filter(pallet => layers[pallet.id] is some(n) and n <= max_counted)
  Site { room, reach, waiting, layers, shallow_at: Map.of(shallow, it => (it.spot.square, it)) }
}

fn Site.dig_for(self, target: Stored) -> Dig? {
  layers = try @layers[target.id]
  for count in layers..=max_counted {
    ways = @ways_to(target, count)
    if not ways.is_empty() { return :counted(ways) }
  }

  :deep(layers)
}

// Returns every way of `count` pallets, given that there's none of fewer. It works outward from the
// target, so it never looks at pallets elsewhere in the room.
fn Site.ways_to(self, target: Stored, count: Size) -> List<Way> {
  var choices: Set<Way> = Set.of([Way()])
  for _ in 0..count {
    var longer = Set<Way>()
    for chosen in choices {
      for blocker in @next_blockers(target, chosen) {
        way = (copy chosen + [blocker]).sorted_by(pallet => (-@layers_on(pallet), -pallet.id))

        // The last pallet to be moved has at most `count - 1` layers on it, and so on.
        if every at in 0..way.size { @layers_on(way[at]) + at < count } { longer.add(way) }
      }
    }

    choices = longer
  }

  choices.keys().filter(way => frees(@room, @reach, way + @waiting, target))
}

fn Site.layers_on(self, pallet: Stored) -> Size { @layers[pallet.id] else panic("it lies shallow") }

// Given that `chosen` isn't enough, returns pallets of which any way that includes it has one more.
fn Site.next_blockers(self, target: Stored, chosen: Way) -> Set<Stored> {
  var dug = copy @reach, left = chosen + @waiting
  _ = remove_all_free(@room, edit dug, edit left)

  // The jack has to get to one of the goals first, while they're all still standing.
  var goals = Set.of(chosen.filter(pallet => left.has(pallet)))
  if goals.is_empty() { goals.add(target) }
  loop {
    var blockers = Set<Stored>(), same_truck = List<Stored>()
    poses = goals.keys().flat_map(goal => approaches(@room, goal))
    for squares in dug.grid().barriers_around(poses) {
      pallets = squares.filter_map(square => @shallow_at.get(square))
      if pallets.size < squares.size or pallets.any(it => it == target or goals.has(it)) {
        continue
      }

      if pallets.first_where(pallet => not left.has(pallet)) is some(blocker) {
        blockers.add(blocker)
      } else {
        same_truck.extend(pallets)
      }
    }

    if same_truck.is_empty() { return blockers }

    // These cost nothing to move, but what's in their way does.
    goals.extend(same_truck)
  }
}

fn approaches(room: Room, pallet: Stored) -> List<Pose> {
  Direction.all
    .filter(facing => room.pallets[pallet.id].accepts(pallet.spot, facing))
    .map(facing => Pose { forks: pallet.spot.square.toward(opposite(facing)), facing })
}

fn can_lift(room: Room, reach: Reach, pallet: Stored) -> Bool {
  claim result == scene_of(room, reach).can_lift(pallet)

  reach.can_lift(room.pallets[pallet.id], pallet.spot)
}

// `left` is just those of `pallets` that haven't been taken out of `reach`.
spec fn keeps_standing(pallets: [Stored], left: [Stored], reach: Reach) -> Bool {
  every pallet: Stored {
    left.has(pallet) == (pallets.has(pallet) and not reach.open().has(pallet.spot.square))
  }
}

// Removes and returns those of `pallets` that can be lifted now.
pub fn remove_layer(room: Room, edit reach: Reach, edit pallets: List<Stored>) -> List<Stored> {
  spec before = scene_of(room, old reach)
  claim every pallet: Stored {
    result.has(pallet) == ((old pallets).has(pallet) and before.can_lift(pallet))
  }

  claim before.can_take(result) and identical(scene_of(room, reach), before.without(result))
  claim keeps_standing(old pallets, pallets, reach)
  claim pallets.size <= old pallets.size - if result.is_empty() { 0 } else { 1 }

  layer = pallets.filter(pallet => can_lift(room, reach, pallet))
  proof way_out.takes_layer(before, layer)
  for at, pallet in layer {
    invariant identical(scene_of(room, reach), before.without(layer[..at]))

    reach.remove_pallet(pallet.spot.square)
  }

  pallets.retain(pallet => not reach.grid().is_clear(pallet.spot.square))
  layer
}

// Removes and returns those of `pallets` that only others of them are in the way of.
fn remove_all_free(room: Room, edit reach: Reach, edit pallets: List<Stored>) -> List<Stored> {
  spec before = scene_of(room, old reach)
  claim every pallet in result { (old pallets).has(pallet) }
  claim before.can_take(result) and identical(scene_of(room, reach), before.without(result))
  claim keeps_standing(old pallets, pallets, reach)
    and scene_of(room, reach).is_done_with(old pallets)

  var removed = List<Stored>()
  loop {
    invariant before.can_take(removed) and identical(scene_of(room, reach), before.without(removed))
    invariant every pallet in removed { (old pallets).has(pallet) }
    invariant every pallet in pallets { (old pallets).has(pallet) }
    invariant every pallet in old pallets {
      pallets.has(pallet) or reach.open().has(pallet.spot.square)
    }

    layer = remove_layer(room, edit reach, edit pallets)
    proof way_out.takes_in_turn(before, removed, layer)
    if layer.is_empty() { return removed }
    removed.append(layer)
  }
}
