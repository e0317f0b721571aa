// Decides what the worker should do next, and finds the way there.
import ./advice { Adviser, Placement }
import ./burial { in_the_way }
import ./geometry { Step }
import ./pallets { Id }
import ./reach { Reach, route }
import ./rehearsal { Rehearsal }
import ./room { Room }

pub type Errand =
  | unload(Id)
  | fetch(Id)
  // The pallets in the way have to be moved, beginning with the first.
  | dig_out(Id, in_the_way: List<Id>)
  | out_of_reach(Id)
  | ship(Id)
  // The list is empty if there's nowhere to put the pallet.
  | store(Id, suggestions: List<Placement>)
  | finished

pub fn next_errand(rehearsal: Rehearsal) -> Errand {
  room = rehearsal.room
  if rehearsal.load is some(load) {
    if room.pallets[load.id].leaves == load.time { return :ship(load.id) }
    adviser = Adviser.of(room) else panic("the load is on the jack")
    return :store(load.id, adviser.suggest())
  }

  due = rehearsal.due()
  leaving = due.filter(job => job.kind is :departure).map(job => job.id)
  reach = Reach.of(room)
  for id in leaving {
    if room.places[id] is :standing(spot) and reach.can_lift(room.pallets[id], spot) {
      return :fetch(id)
    }
  }

  digs = leaving.filter_map(id => blockers(rehearsal, id).map(others => (id, others)))
  if digs.min_by(((_, others)) => others.size) is some((id, others)) { return :dig_out(id, others) }
  if due.first_where(job => job.kind is :arrival) is some(job) { return :unload(job.id) }
  if leaving.first() is some(id) { :out_of_reach(id) } else { :finished }
}

// Where there's a choice, this spares the pallets that were moved last, so that a dig doesn't undo
// its own work, and then those farthest from the one that's wanted.
fn blockers(rehearsal: Rehearsal, wanted: Id) -> List<Id>? {
  in_the_way(rehearsal.room, wanted, id => {
    last_moved =
      rehearsal.moves.find_last_where(move => move.id == id and move.is_double_handling())
    (if last_moved is some(at) { -1 - at } else { 0 }, -distance(rehearsal.room, id, wanted))
  })
}

fn distance(room: Room, first: Id, second: Id) -> Int {
  (:standing(a), :standing(b)) =
    (room.places[first], room.places[second]) else panic("both are standing in the room")
  (a.square.x - b.square.x).abs() + (a.square.y - b.square.y).abs()
}

// Returns the steps to where the errand's pallet is picked up or put down, or none if there's no
// such place. `choice` says which suggestion to go to.
pub fn Errand.route(self, room: Room, choice: Size) -> List<Step>? {
  match self {
    :unload(_) | :ship(_) => route(room, pose => room.floor.tile(pose.forks) is :dock)
    :fetch(id) => route_to_pallet(room, id)
    :dig_out(_, others) => route_to_pallet(room, others[0])
    :store(_, suggestions) => {
      goal = (try suggestions.get(choice)).pose
      route(room, pose => pose == goal)
    }
    :out_of_reach(_) | :finished => none
  }
}

fn route_to_pallet(room: Room, id: Id) -> List<Step>? {
  :standing(spot) = room.places[id] else panic("it's standing in the room")
  route(room, pose => pose.ahead() == spot.square and room.pallets[id].accepts(spot, pose.facing))
}
