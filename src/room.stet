// Where every pallet and the jack are, and what the jack can physically do. Nothing else can move
// them. This module doesn't know the time.
import ./floor { Floor }
import ./geometry { Pose, Square, Step }
import ./pallets { Id, Pallet, Spot }

pub type Place = expected | standing(Spot) | on_jack | shipped

// `places[id]` is where `pallets[id]` is. The parts that never change are shared between copies.
pub type Room {
  pub readonly floor: Frozen<Floor>,
  pub readonly pallets: Frozen<List<Pallet>>,
  pub readonly places: List<Place>,
  pub readonly pose: Pose,
}

pub table Refusal | message: Str {
  blocked         | "There's no room to move that way."
  no_room_to_turn | "There's no room to turn: the worker has to swing around the forks."
  already_loaded  | "There's already a pallet on the jack."
  nothing_ahead   | "There's no pallet in front of the forks."
  closed_side     | "That side of the pallet is closed to the forks."
  not_loaded      | "There's no pallet on the jack."
  not_storage     | "Pallets can't stand here."
  cannot_withdraw | "There's no room behind the worker to pull the forks out."
  not_at_dock     | "The forks aren't in a dock."
}

pub data DocksBlocked {}

// The worker starts at the first dock that the stock leaves room at.
pub fn Room.new(take floor: Floor, take pallets: List<Pallet>) -> Room {
  var places = List<Place>()
  for pallet in pallets {
    match pallet.origin {
      :arrives(_) => places.push(:expected)
      :stock(spot) => {
        if floor.tile(spot.square) is not :storage or holder(places, spot.square) is not none {
          panic("pallets.parse gives each pallet in stock its own storage square")
        }

        places.push(:standing(spot))
      }
    }
  }

  pose = floor.dock_poses().first_where(pose => {
    is_clear(floor, places, pose.forks) and is_clear(floor, places, pose.worker())
  }) else fail DocksBlocked {}

  Room { floor: Frozen.of(floor), pallets: Frozen.of(pallets), places, pose }
}

fn holder(places: [Place], square: Square) -> Id? {
  places.find_where(place => place is :standing(spot) and spot.square == square)
}

fn is_clear(floor: Floor, places: [Place], square: Square) -> Bool {
  floor.tile(square) is not :wall and holder(places, square) is none
}

pub fn Room.is_clear(self, square: Square) -> Bool { is_clear(@floor.value, @places, square) }

pub fn Room.pallet_at(self, square: Square) -> Id? { holder(@places, square) }

pub fn Room.carried(self) -> Id? { @places.find_where(place => place is :on_jack) }

pub fn Room.is_at_dock(self) -> Bool { @floor.tile(@pose.forks) is :dock }

pub fn Room.drive(edit self, step: Step) {
  [first, second] = @pose.swept(step)
  if not (@is_clear(first) and @is_clear(second)) {
    fail if step is :move(_) { Refusal.blocked } else { Refusal.no_room_to_turn }
  }

  @pose = @pose.after(step)
}

// Slides the forks under the pallet ahead, and raises it.
pub fn Room.lift(edit self) -> Id {
  if @carried() is not none { fail Refusal.already_loaded }
  id = @pallet_at(@pose.ahead()) else fail Refusal.nothing_ahead
  :standing(spot) = @places[id] else panic("pallet_at finds a pallet that's standing")
  if not @pallets[id].accepts(spot, @pose.facing) { fail Refusal.closed_side }

  @pose = @pose.pushed()
  @places[id] = :on_jack
  id
}

// Lowers the pallet where it is, and pulls the forks out from under it.
pub fn Room.set_down(edit self) -> Spot {
  id = @carried() else fail Refusal.not_loaded
  if @floor.tile(@pose.forks) is not :storage { fail Refusal.not_storage }
  withdrawn = @pose.pulled()
  if not @is_clear(withdrawn.worker()) { fail Refusal.cannot_withdraw }

  spot = Spot { square: @pose.forks, axis: @pose.facing.axis }
  @places[id] = :standing(spot)
  @pose = withdrawn
  spot
}

// Takes a pallet off a truck.
pub fn Room.receive(edit self, id: Id) {
  require id < @places.size and @places[id] is :expected

  if @carried() is not none { fail Refusal.already_loaded }
  if not @is_at_dock() { fail Refusal.not_at_dock }
  @places[id] = :on_jack
}

// Leaves the jack's pallet on a truck.
pub fn Room.ship(edit self) {
  id = @carried() else fail Refusal.not_loaded
  if not @is_at_dock() { fail Refusal.not_at_dock }
  @places[id] = :shipped
}
