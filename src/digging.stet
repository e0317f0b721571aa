// Works out what has to be moved before one truck's pallets can be lifted.
//
// The crew's work is counted in pallets. A quicker, rougher measure is layers, where one layer is
// every pallet that the jack can lift at that point. A dig takes at least a pallet for each layer.
part proofs/digging

import ./geometry { Direction, Pose, Square, opposite }
import ./pallets { Id, Spot }
import ./reach { Reach }
import ./room { Room }
import ./way_out { Scene, leaves_at, leaves_before, scene_of, standing, stands_in }

// Counting takes several times as long for each pallet more.
pub const max_counted = 3

pub data Stored { id: Id, spot: Spot }

// Given a choice, a dig moves the pallets that are nearest to its target, and then those listed
// last.
pub fn Stored.remoteness(self, target: Stored) -> (Int, Int) {
  (here, there) = (@spot.square, target.spot.square)
  ((here.x - there.x).abs() + (here.y - there.y).abs(), -@id)
}

// Pallets that are enough to move, in some order.
pub type Way = List<Stored>

pub type Dig =
  // Every way that takes the fewest pallets. For a pallet that's free, the only way is empty.
  | counted(ways: List<Way>)
  // It takes more than `max_counted` pallets.
  | deep(layers: Size)

// Returns the fewest pallets that have to be moved, if they were counted.
pub fn Dig.count(self) -> Size? {
  if self is :counted(ways) { ways[0].size } else { none }
}

// Its ways are all as long as its count, and move only pallets that are there.
pub spec fn Dig.is_in(self, room: Room) -> Bool {
  :counted(ways) = self else return true
  ways.size > 0 and every way in ways { is_way(room, way, ways[0].size) }
}

pub spec fn are_in(room: Room, digs: [Dig?]) -> Bool {
  digs.size == room.pallets.size
    and every dig in digs { dig is not some(known) or known.is_in(room) }
}

pub spec fn is_way(room: Room, way: [Stored], size: Int) -> Bool {
  way.size == size and every pallet in way { stands_in(room, pallet) }
}

pub spec fn Dig.is_free(self) -> Bool {
  self is :counted(ways) and every way in ways { way.size == 0 }
}

pub fn stored_in(room: Room) -> List<Stored> {
  claim every pallet: Stored { result.has(pallet) == stands_in(room, pallet) }
  claim result.size <= room.places.size

  var stored = List<Stored>()
  for id, place in room.places {
    if place is :standing(spot) { stored.push(Stored { id, spot }) }
  }

  stored
}

// The pallets that leave at one time. They can be loaded in any order, so moving one costs nothing.
pub data Truck { time: Moment, load: List<Stored> }

// It has just the pallets that leave at its time.
pub spec fn Truck.is_in(self, room: Room) -> Bool {
  every pallet: Stored { @load.has(pallet) == leaves_at(room, pallet, @time) }
}

pub spec fn Truck.is_waiting(self, room: Room, reach: Reach) -> Bool {
  @is_in(room) and every pallet in @load { not reach.open().has(pallet.spot.square) }
}

// Returns the dig for each of a truck's pallets, leaving out those that no digging can get at.
// What's dug out for one is taken to be put back. This takes the load out of `reach`.
pub fn Truck.digs(self, room: Room, edit reach: Reach) -> List<(Id, Dig)> {
  proved require @is_waiting(room, reach)
  spec before = scene_of(room, old reach)
  claim scene_of(room, reach).is_like(before.without(@load))
  claim every (id, dig) in result {
    dig.is_in(room) and any pallet in @load { pallet.id == id }
  }

  // A pallet that only its own truck's are in the way of is free.
  claim every pallet in @load {
    if before.can_free(@load, pallet) {
      every (id, dig) in result { id != pallet.id or dig.is_free() }
    }
  }

  // Once the earlier trucks have gone, no pallet that has a way out is left out.
  claim if every pallet: Stored {
    not leaves_before(room, pallet, @time) or before.open.has(pallet.spot.square)
  } {
    every pallet in @load {
      if before.can_free(standing(room), pallet) {
        any (id, _) in result { id == pallet.id }
      }
    }
  }

  var waiting = copy @load
  free = @load_free(room, edit reach, edit waiting)
  var digs: List<(Id, Dig)> = free.map(pallet => (pallet.id, Dig.counted([[]])))
  spec loaded = scene_of(room, reach)
  prove every pallet in waiting { not before.can_free(@load, pallet) } by {
    way_out.greed_is_enough(before, loaded, @load, pallet)
  }

  prove every pallet in waiting {
    if before.can_free(standing(room), pallet) { loaded.can_free(standing(room), pallet) }
  } by {
    way_out.frees_with_more(before, loaded, standing(room), standing(room), pallet)
  }

  if not waiting.is_empty() { digs.append(buried_digs(room, reach, @time, waiting)) }

  proof way_out.goes_in_parts(before, free, waiting, @load)
  remove_all(room, edit reach, waiting)
  digs
}

// Takes out all of the load that's free, and leaves the rest in `waiting`.
fn Truck.load_free(
  self,
  room: Room,
  edit reach: Reach,
  edit waiting: List<Stored>,
) -> List<Stored> {
  proved require @is_waiting(room, reach) and waiting == @load
  spec before = scene_of(room, old reach)
  claim before.can_take(result) and identical(scene_of(room, reach), before.without(result))
  claim scene_of(room, reach).is_done_with(@load)
  claim every pallet: Stored {
    @load.has(pallet) == (result.has(pallet) or waiting.has(pallet))
  }

  claim every pallet in waiting {
    not reach.open().has(pallet.spot.square) and not result.has(pallet)
  }

  free = remove_all_free(room, edit reach, edit waiting)
  proof way_out.opens_only_own(room, before, free)
  free
}

fn buried_digs(room: Room, reach: Reach, time: Moment, waiting: [Stored]) -> List<(Id, Dig)> {
  proved require are_waiting(room, reach, time, waiting)
  claim every (id, dig) in result {
    dig.is_in(room) and any pallet in waiting { pallet.id == id }
  }

  claim if is_loaded(room, reach, time, waiting) {
    every pallet in waiting {
      if scene_of(room, reach).can_free(standing(room), pallet) {
        any (id, _) in result { id == pallet.id }
      }
    }
  }

  site = Site.of(room, reach, time, waiting)
  var digs = List<(Id, Dig)>()
  for at, pallet in waiting {
    invariant every (id, dig) in digs {
      dig.is_in(room) and any other in waiting { other.id == id }
    }

    invariant every done in waiting[..at] {
      site.layers[done.id] is none or any (id, _) in digs { id == done.id }
    }

    if site.dig_for(pallet) is some(dig) { digs.push((pallet.id, dig)) }
  }

  digs
}

// Returns those of a truck's pallets that take more than `digs[id]`, now that `reach` has one more
// pallet in it. This takes the load out of `reach`.
//
// A way that moves the new pallet would have been shorter without it. So a count stays the same
// just if one of its old ways still works.
pub fn Truck.harder_than(self, digs: [Dig?], room: Room, edit reach: Reach) -> List<Id> {
  proved require @is_waiting(room, reach) and are_in(room, digs)
  spec before = scene_of(room, old reach)
  claim scene_of(room, reach).is_like(before.without(@load))
  claim every id in result {
    any pallet in @load { pallet.id == id }
  }

  claim every pallet in @load {
    if digs[pallet.id] is some(dig) and not result.has(pallet.id) {
      dig.is_enough(room, before, @load, pallet)
    }
  }

  var waiting = copy @load, harder = List<Id>()
  free = @load_free(room, edit reach, edit waiting)
  deepest = waiting.filter_map(pallet => if digs[pallet.id] is some(:deep(n)) { n } else { none })
  layers = if deepest.max() is some(most) {
    layers_over(room, reach, @time, waiting, most)
  } else {
    []
  }

  spec loaded = scene_of(room, reach)
  for at, pallet in waiting {
    invariant every done in waiting[..at] {
      if digs[done.id] is some(dig) and not harder.has(done.id) {
        dig.is_enough(room, loaded, waiting, done)
      }
    }

    dig = digs[pallet.id] else continue
    is_no_harder = match dig {
      :counted(ways) => ways.any(way => frees(room, reach, copy way + copy waiting, pallet))
      :deep(before_layers) => layers[pallet.id] is some(after) and after <= before_layers
    }

    if not is_no_harder { harder.push(pallet.id) }
  }

  prove every pallet in @load {
    if digs[pallet.id] is some(dig) and not harder.has(pallet.id) {
      dig.is_enough(room, before, @load, pallet)
    }
  } by {
    if digs[pallet.id] is some(dig) {
      is_enough_after(dig, room, before, free, waiting, @load, pallet)
    }
  }

  proof way_out.goes_in_parts(before, free, waiting, @load)
  remove_all(room, edit reach, waiting)
  harder
}

// One of its ways gets the target out, along with the rest of the load. If it's too deep to have
// been counted, some way does.
pub spec fn Dig.is_enough(self, room: Room, scene: Scene, load: [Stored], target: Stored) -> Bool {
  match self {
    :counted(ways) => any way in ways { scene.can_free(way + load, target) }
    :deep(_) => scene.can_free(standing(room), target)
  }
}

// Says whether the target can be lifted if only these pallets are moved.
pub fn frees(room: Room, reach: Reach, take movable: List<Stored>, target: Stored) -> Bool {
  require movable.has(target)
  claim if result { scene_of(room, reach).can_free(old movable, target) }

  var dug = copy reach
  remove_all_free(room, edit dug, edit movable).has(target)
}

// Returns, by id, how many layers come out before each pallet can be lifted for the truck at
// `time`. It looks no deeper than `max_layers`, or than `waiting` and the ways to it could be.
fn layers_over(
  room: Room,
  reach: Reach,
  time: Moment,
  take waiting: List<Stored>,
  max_layers: Size,
) -> List<Size?> {
  proved require are_waiting(room, reach, time, waiting)
  spec before = scene_of(room, reach)
  claim result.size == room.pallets.size
  claim every pallet in old waiting {
    if result[pallet.id] is not none { before.can_free(standing(room), pallet) }
  }

  // Given enough layers, and a room that the truck has taken all that it can from, none is missed.
  claim if max_layers >= room.pallets.size and is_loaded(room, reach, time, old waiting) {
    every pallet in old waiting {
      if before.can_free(standing(room), pallet) { result[pallet.id] is not none }
    }
  }

  var dug = copy reach, found = List<Size?>.filled(room.pallets.size, none)
  var others = stored_in(room).filter(pallet => {
    not (room.pallets[pallet.id].leaves is some(leaves) and leaves <= time)
  })

  spec all_others = others
  prove every pallet in standing(room) {
    all_others.has(pallet) != (leaves_before(room, pallet, time) or leaves_at(room, pallet, time))
  }

  spec var order: [Stored] = []
  for layers in 0..max_layers {
    invariant found.size == room.pallets.size and others.size + layers <= room.pallets.size
    invariant before.can_take(order) and identical(scene_of(room, dug), before.without(order))
    invariant every pallet in order { stands_in(room, pallet) }
    invariant every pallet in others { all_others.has(pallet) }
    invariant every pallet in all_others {
      others.has(pallet) or dug.open().has(pallet.spot.square)
    }

    invariant every pallet in waiting {
      (old waiting).has(pallet) and not dug.open().has(pallet.spot.square)
    }

    invariant every pallet in old waiting {
      if found[pallet.id] is not none { order.has(pallet) }
    }

    invariant every pallet in old waiting {
      waiting.has(pallet) or (found[pallet.id] is not none and dug.open().has(pallet.spot.square))
    }

    invariant if before.is_done_with(old waiting) { scene_of(room, dug).is_done_with(waiting) }

    if waiting.is_empty() and layers >= max_counted { break }
    layer = remove_layer(room, edit dug, edit others)
    if layer.is_empty() { break }
    proof way_out.opens_only_own(room, before.without(order), layer)
    proof way_out.takes_in_turn(before, order, layer)
    spec order = order + layer
    prove every pallet in waiting {
      not layer.has(pallet) and not dug.open().has(pallet.spot.square)
    }

    note_depth(room, edit found, layer, layers)

    loaded = remove_all_free(room, edit dug, edit waiting)
    proof way_out.takes_in_turn(before, order, loaded)
    spec order = order + loaded
    note_depth(room, edit found, loaded, layers + 1)
  }

  prove if max_layers >= room.pallets.size and is_loaded(room, reach, time, old waiting) {
    every pallet in waiting { not before.can_free(standing(room), pallet) }
  } by {
    prove every pallet in waiting { not before.can_free(standing(room), pallet) } by {
      prove scene_of(room, dug).is_done_with(all_others)
      prove scene_of(room, dug).is_done_with(old waiting)
      prove before.is_within(scene_of(room, dug))
      way_out.greed_is_enough(before, scene_of(room, dug), standing(room), pallet)
    }
  }

  found
}

fn note_depth(room: Room, edit found: List<Size?>, pallets: [Stored], layers: Size) {
  proved require found.size == room.pallets.size
    and every pallet in pallets { stands_in(room, pallet) }
  claim found.size == old found.size
  claim every pallet: Stored {
    if stands_in(room, pallet) {
      (found[pallet.id] is not none) == ((old found)[pallet.id] is not none or pallets.has(pallet))
    }
  }

  for pallet in pallets { found[pallet.id] = layers }
}

spec fn are_waiting(room: Room, reach: Reach, time: Moment, pallets: [Stored]) -> Bool {
  every pallet in pallets {
    leaves_at(room, pallet, time) and not reach.open().has(pallet.spot.square)
  }
}

// All that leaves by `time` has gone, apart from `waiting`, which can't be lifted.
spec fn is_loaded(room: Room, reach: Reach, time: Moment, waiting: [Stored]) -> Bool {
  scene_of(room, reach).is_done_with(waiting) and every pallet: Stored {
    if leaves_before(room, pallet, time) or leaves_at(room, pallet, time) {
      waiting.has(pallet) or reach.open().has(pallet.spot.square)
    }
  }
}

// The room as a truck finds it, once all that's free has been loaded. `waiting` is the rest of the
// load. `shallow_at` has that, and the other pallets that lie shallow enough to be part of a way.
type Site {
  room: read Room,
  reach: read Reach,
  waiting: [Stored],
  layers: List<Size?>,
  shallow_at: Map<Square, Stored>,
}
  claim @layers.size == @room.pallets.size
  claim every _, pallet in @shallow_at { stands_in(@room, pallet) }

fn Site.of(room: Room, reach: Reach, time: Moment, waiting: [Stored]) -> Site {
  proved require are_waiting(room, reach, time, waiting)

  layers = layers_over(room, reach, time, waiting, max_layers: room.pallets.size)
  shallow = stored_in(room).filter(pallet => layers[pallet.id] is some(n) and n <= max_counted)
  Site { room, reach, waiting, layers, shallow_at: Map.of(shallow, it => (it.spot.square, it)) }
}

fn Site.dig_for(self, target: Stored) -> Dig? {
  claim if result is some(dig) {
    dig.is_in(@room)
  } else {
    target.id < @layers.size and @layers[target.id] is none
  }

  layers = try @layers[target.id]
  for count in layers..=max_counted {
    ways = @ways_to(target, count)
    if not ways.is_empty() { return :counted(ways) }
  }

  :deep(layers)
}

// Returns every way of `count` pallets, given that there's none of fewer. It works outward from the
// target, so it never looks at pallets elsewhere in the room.
fn Site.ways_to(self, target: Stored, count: Size) -> List<Way> {
  claim every way in result { is_way(@room, way, count) }

  var choices: Set<Way> = Set.of([Way()])
  for size in 0..count {
    invariant every way in choices { is_way(@room, way, size) }

    var longer = Set<Way>()
    for chosen in choices {
      invariant every way in longer { is_way(@room, way, size + 1) }

      for blocker in @next_blockers(target, chosen) {
        way = (copy chosen + [blocker]).sorted_by(pallet => (-@layers_on(pallet), -pallet.id))

        // The last pallet to be moved has at most `count - 1` layers on it, and so on.
        if every at in 0..way.size { @layers_on(way[at]) + at < count } { longer.add(way) }
      }
    }

    choices = longer
  }

  choices.keys().filter(way => frees(@room, @reach, way + @waiting, target))
}

fn Site.layers_on(self, pallet: Stored) -> Size { @layers[pallet.id] else panic("it lies shallow") }

// Given that `chosen` isn't enough, returns pallets of which any way that includes it has one more.
fn Site.next_blockers(self, target: Stored, chosen: Way) -> Set<Stored> {
  claim every pallet in result { stands_in(@room, pallet) }

  var dug = copy @reach, left = chosen + @waiting
  _ = remove_all_free(@room, edit dug, edit left)

  // The jack has to get to one of the goals first, while they're all still standing.
  var goals = Set.of(chosen.filter(pallet => left.has(pallet)))
  if goals.is_empty() { goals.add(target) }
  loop {
    var blockers = Set<Stored>(), same_truck = List<Stored>()
    poses = goals.keys().flat_map(goal => approaches(@room, goal))
    for squares in dug.grid().barriers_around(poses) {
      pallets = squares.filter_map(square => @shallow_at.get(square))
      if pallets.size < squares.size or pallets.any(it => it == target or goals.has(it)) {
        continue
      }

      if pallets.first_where(pallet => not left.has(pallet)) is some(blocker) {
        blockers.add(blocker)
      } else {
        same_truck.extend(pallets)
      }
    }

    if same_truck.is_empty() { return blockers }

    // These cost nothing to move, but what's in their way does.
    goals.extend(same_truck)
  }
}

fn approaches(room: Room, pallet: Stored) -> List<Pose> {
  Direction.all
    .filter(facing => room.pallets[pallet.id].accepts(pallet.spot, facing))
    .map(facing => Pose { forks: pallet.spot.square.toward(opposite(facing)), facing })
}

fn remove_all(room: Room, edit reach: Reach, pallets: [Stored]) {
  claim identical(scene_of(room, reach), scene_of(room, old reach).without(pallets))

  for pallet in pallets { reach.remove_pallet(pallet.spot.square) }
}

fn can_lift(room: Room, reach: Reach, pallet: Stored) -> Bool {
  claim result == scene_of(room, reach).can_lift(pallet)

  reach.can_lift(room.pallets[pallet.id], pallet.spot)
}

// `left` is just those of `pallets` that haven't been taken out of `reach`.
spec fn keeps_standing(pallets: [Stored], left: [Stored], reach: Reach) -> Bool {
  every pallet: Stored {
    left.has(pallet) == (pallets.has(pallet) and not reach.open().has(pallet.spot.square))
  }
}

// Removes and returns those of `pallets` that can be lifted now.
pub fn remove_layer(room: Room, edit reach: Reach, edit pallets: List<Stored>) -> List<Stored> {
  spec before = scene_of(room, old reach)
  claim every pallet: Stored {
    result.has(pallet) == ((old pallets).has(pallet) and before.can_lift(pallet))
  }

  claim before.can_take(result) and identical(scene_of(room, reach), before.without(result))
  claim keeps_standing(old pallets, pallets, reach)
  claim pallets.size <= old pallets.size - if result.is_empty() { 0 } else { 1 }

  layer = pallets.filter(pallet => can_lift(room, reach, pallet))
  proof way_out.takes_layer(before, layer)
  remove_all(room, edit reach, layer)
  pallets.retain(pallet => not reach.grid().is_clear(pallet.spot.square))
  layer
}

// Removes and returns those of `pallets` that only others of them are in the way of.
fn remove_all_free(room: Room, edit reach: Reach, edit pallets: List<Stored>) -> List<Stored> {
  spec before = scene_of(room, old reach)
  claim every pallet in result { (old pallets).has(pallet) }
  claim before.can_take(result) and identical(scene_of(room, reach), before.without(result))
  claim keeps_standing(old pallets, pallets, reach)
    and scene_of(room, reach).is_done_with(old pallets)

  var removed = List<Stored>()
  loop {
    invariant before.can_take(removed) and identical(scene_of(room, reach), before.without(removed))
    invariant every pallet in removed { (old pallets).has(pallet) }
    invariant every pallet in pallets { (old pallets).has(pallet) }
    invariant every pallet in old pallets {
      pallets.has(pallet) or reach.open().has(pallet.spot.square)
    }

    layer = remove_layer(room, edit reach, edit pallets)
    proof way_out.takes_in_turn(before, removed, layer)
    if layer.is_empty() { return removed }
    removed.append(layer)
  }
}
