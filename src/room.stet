// Where every pallet and the jack are, and what the jack can physically do. Nothing else can move
// them. This module doesn't know the time.
import ./driving { fits, gets_to_dock, is_step }
import ./floor { Floor }
import ./geometry { Pose, Square, Step }
import ./pallets { Id, Pallet, Spot }

pub type Place = expected | standing(Spot) | on_jack | shipped

// `places[id]` is where `pallets[id]` is. The parts that never change are shared between copies.
pub type Room {
  pub readonly floor: Frozen<Floor>,
  pub readonly pallets: Frozen<List<Pallet>>,
  pub readonly places: List<Place>,
  pub readonly pose: Pose,
}
  // Every pallet has exactly one place.
  claim @places.size == @pallets.size
  // No two pallets share a square, or the jack.
  claim are_apart(@places)
  // Pallets stand only on storage squares.
  claim every place in @places {
    if place is :standing(spot) { @floor.tile(spot.square) is :storage }
  }
  // Only a delivery can be still to come.
  claim every id in 0..@places.size {
    if @places[id] is :expected { @pallets[id].origin is :arrives(_) }
  }
  // Neither the forks nor the worker is ever in a wall or a standing pallet.
  claim is_empty(@floor.value, @places, @pose.forks)
  claim is_empty(@floor.value, @places, @pose.worker())

spec fn stands_at(place: Place, square: Square) -> Bool {
  place is :standing(spot) and spot.square == square
}

spec fn collide(first: Place, second: Place) -> Bool {
  (first is :on_jack and second is :on_jack)
    or (first is :standing(spot) and stands_at(second, spot.square))
}

spec fn are_apart(places: [Place]) -> Bool {
  every i in 0..places.size {
    every j in 0..places.size { i == j or not collide(places[i], places[j]) }
  }
}

pub spec fn is_empty(floor: Floor, places: [Place], square: Square) -> Bool {
  floor.tile(square) is not :wall and every place in places { not stands_at(place, square) }
}

// Returns the squares that have no wall and no standing pallet.
pub spec fn open_squares(floor: Floor, places: [Place]) -> SpecSet<Square> {
  opaque

  claim every square: Square { result.has(square) == is_empty(floor, places, square) }

  var open = SpecSet<Square>()
  for y in 0..floor.height() {
    invariant every square: Square {
      open.has(square) == (square.y < y and is_empty(floor, places, square))
    }

    for x in 0..floor.width {
      invariant every square: Square {
        open.has(square)
          == ((square.y < y or (square.y == y and square.x < x))
            and is_empty(floor, places, square))
      }

      if is_empty(floor, places, Square { x, y }) { open = open.with_key(Square { x, y }) }
    }
  }

  open
}

pub spec fn Room.open(self) -> SpecSet<Square> { open_squares(@floor.value, @places) }

// A pallet could be left under the forks at `pose`, and the jack go from `withdrawn` to a dock.
pub spec fn can_leave(room: Room, pose: Pose, withdrawn: Pose) -> Bool {
  room.floor.tile(pose.forks) is :storage
    and fits(room.open(), pose)
    and gets_to_dock(room.floor.value, room.open().without(pose.forks), withdrawn)
}

spec fn starting_place(pallet: Pallet) -> Place {
  if pallet.origin is :stock(spot) { :standing(spot) } else { :expected }
}

spec fn has_load(places: [Place]) -> Bool {
  any place in places { place is :on_jack }
}

spec fn only_moved(before: [Place], after: [Place], id: Int) -> Bool {
  before.size == after.size and every i in 0..before.size { i == id or after[i] == before[i] }
}

spec fn unloaded(places: [Place], destination: Place) -> [Place] {
  places.map(place => if place is :on_jack { destination } else { place })
}

// The forks are next to the pallet and point at it, and that side of it is open.
pub spec fn faces_open_side(pose: Pose, pallet: Pallet, spot: Spot) -> Bool {
  spot.square.x == pose.forks.x + pose.facing.dx
    and spot.square.y == pose.forks.y + pose.facing.dy
    and (pallet.is_four_way or match spot.axis {
      :north_south => pose.forks.x == spot.square.x
      :east_west => pose.forks.y == spot.square.y
    })
}

pub spec fn is_offered(room: Room, id: Int) -> Bool {
  0 <= id < room.places.size
    and not has_load(room.places)
    and room.places[id] is :standing(spot)
    and faces_open_side(room.pose, room.pallets[id], spot)
}

pub table Refusal | message: Str {
  blocked         | "There's no room to move that way."
  no_room_to_turn | "There's no room to turn: the worker has to swing around the forks."
  already_loaded  | "There's already a pallet on the jack."
  nothing_ahead   | "There's no pallet in front of the forks."
  closed_side     | "That side of the pallet is closed to the forks."
  not_loaded      | "There's no pallet on the jack."
  not_storage     | "Pallets can't stand here."
  cannot_withdraw | "There's no room behind the worker to pull the forks out."
  not_at_dock     | "The forks aren't in a dock."
}

// Returns none if the stock leaves no room for the jack at this pose, which is at a dock.
pub fn Room.new(take floor: Floor, take pallets: List<Pallet>, pose: Pose) -> Room? {
  require floor.tile(pose.forks) is :dock
  claim if result is some(room) {
    room.pallets.value == pallets
      and room.is_at_dock()
      and every id in 0..pallets.size { room.places[id] == starting_place(pallets[id]) }
  }

  var places = List<Place>()
  for pallet in pallets {
    match pallet.origin {
      :arrives(_) => places.push(:expected)
      :stock(spot) => {
        if floor.tile(spot.square) is not :storage or holder(places, spot.square) is not none {
          panic("pallets.parse gives each pallet in stock its own storage square")
        }

        places.push(:standing(spot))
      }
    }
  }

  if not (is_clear(floor, places, pose.forks) and is_clear(floor, places, pose.worker())) {
    return none
  }

  Room { floor: Frozen.of(floor), pallets: Frozen.of(pallets), places, pose }
}

fn holder(places: [Place], square: Square) -> Id? {
  places.find_where(place => place is :standing(spot) and spot.square == square)
}

fn is_clear(floor: Floor, places: [Place], square: Square) -> Bool {
  floor.tile(square) is not :wall and holder(places, square) is none
}

pub fn Room.is_clear(self, square: Square) -> Bool { is_clear(@floor.value, @places, square) }

pub fn Room.pallet_at(self, square: Square) -> Id? { holder(@places, square) }

pub fn Room.carried(self) -> Id? { @places.find_where(place => place is :on_jack) }

pub fn Room.is_at_dock(self) -> Bool { @floor.tile(@pose.forks) is :dock }

pub fn Room.drive(edit self, step: Step) {
  claim succeeds
    == every square in (old @pose).swept(step) { is_empty(@floor.value, @places, square) }
  claim succeeds == is_step(@open(), old @pose, (old @pose).after(step))
  claim if succeeds { @pose == (old @pose).after(step) } else { @pose == old @pose }
  claim @places == old @places

  [first, second] = @pose.swept(step)
  if not (@is_clear(first) and @is_clear(second)) {
    fail if step is :move(_) { Refusal.blocked } else { Refusal.no_room_to_turn }
  }

  @pose = @pose.after(step)
}

// Takes each step of a route that was found for the room as it is.
pub fn Room.drive_along(edit self, route: [Step]) {
  claim @places == old @places
  claim if gets_to_dock(@floor.value, @open(), old @pose) {
    gets_to_dock(@floor.value, @open(), @pose)
  }

  for step in route {
    spec before = @pose
    @drive(step) catch _ { panic("a route takes only steps that are clear") }
    proof {
      if gets_to_dock(@floor.value, @open(), before) {
        driving.keeps_dock_after_step(@floor.value, @open(), before, @pose)
      }
    }
  }
}

// Says whether `lift` would raise this pallet.
pub fn Room.can_lift(self, id: Id) -> Bool {
  claim result == is_offered(self, id)

  @carried() is none
    and @pallet_at(@pose.ahead()) == id
    and @places[id] is :standing(spot)
    and @pallets[id].accepts(spot, @pose.facing)
}

// Slides the forks under the pallet ahead, and raises it.
pub fn Room.lift(edit self) -> Id {
  claim succeeds == any id in 0..@places.size { is_offered(old self, id) }
  claim if succeeds {
    is_offered(old self, result)
      and @places[result] is :on_jack
      and only_moved(old @places, @places, result)
  }

  claim if fails { @places == old @places and @pose == old @pose }

  if @carried() is not none { fail Refusal.already_loaded }
  id = @pallet_at(@pose.ahead()) else fail Refusal.nothing_ahead
  :standing(spot) = @places[id] else panic("pallet_at finds a pallet that's standing")
  if not @pallets[id].accepts(spot, @pose.facing) { fail Refusal.closed_side }

  @pose = @pose.pushed()
  @places[id] = :on_jack
  id
}

// Lowers the pallet where it is, and pulls the forks out from under it.
pub fn Room.set_down(edit self) -> Spot {
  claim succeeds
    == (has_load(old @places)
      and @floor.tile((old @pose).forks) is :storage
      and is_empty(@floor.value, old @places, (old @pose).pulled().worker()))
  claim if succeeds {
    result == Spot { square: (old @pose).forks, axis: (old @pose).facing.axis }
      and @pose == (old @pose).pulled()
      and @places == unloaded(old @places, :standing(result))
  }

  claim if succeeds { @open() == (old self).open().without(result.square) }
  claim if fails { @places == old @places and @pose == old @pose }

  id = @carried() else fail Refusal.not_loaded
  if @floor.tile(@pose.forks) is not :storage { fail Refusal.not_storage }
  withdrawn = @pose.pulled()
  if not @is_clear(withdrawn.worker()) { fail Refusal.cannot_withdraw }

  spot = Spot { square: @pose.forks, axis: @pose.facing.axis }
  @places[id] = :standing(spot)
  @pose = withdrawn
  spot
}

// Takes a pallet off a truck.
pub fn Room.receive(edit self, id: Id) {
  require id < @places.size and @places[id] is :expected

  claim succeeds == (not has_load(old @places) and @floor.tile(@pose.forks) is :dock)
  claim if succeeds {
    @places[id] is :on_jack and only_moved(old @places, @places, id)
  }

  claim if fails { @places == old @places }

  if @carried() is not none { fail Refusal.already_loaded }
  if not @is_at_dock() { fail Refusal.not_at_dock }
  @places[id] = :on_jack
}

// Leaves the jack's pallet on a truck.
pub fn Room.ship(edit self) {
  claim succeeds == (has_load(old @places) and @floor.tile(@pose.forks) is :dock)
  claim @places == if succeeds { unloaded(old @places, :shipped) } else { old @places }

  id = @carried() else fail Refusal.not_loaded
  if not @is_at_dock() { fail Refusal.not_at_dock }
  @places[id] = :shipped
}
