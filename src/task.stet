// Chooses which of a truck's pallets to dig out next, and by which way.
import ./digging { Stored, Truck, Way, frees, remove_layer, stored_in }
import ./pallets { Id }
import ./reach { Reach }
import ./room { Room }

// Moving `in_way`, in order, frees `wanted`. Moving any of `helpful` leaves one fewer to move, by
// that way or by another that's as short.
pub data Task { time: Moment, wanted: Stored, in_way: List<Id>, helpful: Set<Id> }

// Returns the easiest dig for the truck at `time`, or none if no digging would free anything for
// it.
pub fn Task.easiest(room: Room, time: Moment) -> Task? {
  if counted(room, time) is some(task) { return task }

  tasks = load_of(room, time).filter_map(wanted => {
    in_way = try in_the_way(room, wanted)
    Task { time, wanted, helpful: Set.of(in_way), in_way }
  })

  copy (try tasks.min_by(task => task.in_way.size))
}

// Returns what's left, given the room once a pallet has been moved. A dig that's too deep to count
// keeps to its way unless a fresh one is as short, since a fresh one might be longer.
pub fn Task.after_moving(self, moved: Id, room: Room) -> Task {
  if counted(room, @time) is some(task) { return task }

  var in_way = @in_way.filter(id => id != moved)
  movable = stored_in(room).filter(pallet => pallet == @wanted or in_way.has(pallet.id))
  if not frees(room, Reach.of(room), movable, @wanted) { in_way.insert(0, moved) }
  if in_the_way(room, @wanted) is some(fresh) and fresh.size <= in_way.size { in_way = fresh }

  Task { ..self, helpful: Set.of(in_way), in_way }
}

fn load_of(room: Room, time: Moment) -> List<Stored> {
  stored_in(room).filter(pallet => room.pallets[pallet.id].leaves == time)
}

// Returns the easiest dig, if it's shallow enough to count.
fn counted(room: Room, time: Moment) -> Task? {
  var reach = Reach.of(room), options = List<(Stored, Way)>()
  load = load_of(room, time)
  for (id, dig) in Truck { time, load }.digs(room, edit reach) {
    :counted(ways) = dig else continue
    wanted = load.first_where(pallet => pallet.id == id) else panic("it's part of the load")
    for way in ways.sorted_by(
      it => it.map(pallet => pallet.remoteness(wanted)).sorted().reversed()
    ) {
      options.push((wanted, way))
    }
  }

  (wanted, best) = try options.min_by(((_, way)) => way.size)
  shortest = options.filter(((_, way)) => way.size == best.size)
  helpful = Set.of(shortest.flat_map(((_, way)) => way.map(pallet => pallet.id)))
  Task { time, wanted, in_way: best.reversed().map(pallet => pallet.id), helpful }
}

// Returns pallets to move, in order, to get this one out now. None of them could be left without
// adding a layer. Given a choice, it leaves the farthest standing. The result is none if no digging
// would do it.
fn in_the_way(room: Room, target: Stored) -> List<Id>? {
  reach = Reach.of(room)
  others = stored_in(room).filter(pallet => pallet != target)
  var layers = try dig(room, reach, target, others, max_layers: others.size)

  // Most of them can be spared, so this tries a group at a time, and halves any group that can't.
  nearest_first = layers.flat_map(layer => copy layer).sorted_by(it => it.remoteness(target))
  var groups: List<List<Stored>> = [nearest_first]
  while groups.pop() is some(group) {
    spared = Set.of(group)
    rest = layers.flat_map(layer => layer.filter(pallet => not spared.has(pallet)))
    if dig(room, copy reach, target, rest, max_layers: layers.size) is some(fewer) {
      layers = fewer
    } else if group.size > 1 {
      groups.push(copy group[..group.size / 2])
      groups.push(copy group[group.size / 2..])
    }
  }

  layers.flat_map(layer => layer.map(pallet => pallet.id))
}

// Returns the layers of `movable` that come out before the target can be lifted.
fn dig(
  room: Room,
  take reach: Reach,
  target: Stored,
  take movable: List<Stored>,
  max_layers: Size,
) -> List<List<Stored>>? {
  var layers = List<List<Stored>>()
  while not reach.can_lift(room.pallets[target.id], target.spot) {
    if layers.size == max_layers { return none }
    layer = remove_layer(room, edit reach, edit movable)
    if layer.is_empty() { return none }
    layers.push(layer)
  }

  layers
}
