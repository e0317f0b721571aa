// Decides what the worker should do next, and finds the way there.
import ./advice { Adviser, Placement }
import ./geometry { Pose, Step }
import ./making_room { best_spot, pallet_to_move }
import ./pallets { Id }
import ./plan { Plan }
import ./reach { Reach, route, route_to_dock, route_to_pallet }
import ./rehearsal { Load, Rehearsal }
import ./room { Room }
import ./task { Task }

pub type Errand =
  | unload(Id)
  // The arrival has no spot until another pallet has been moved.
  | make_room(Id, to_move: Id)
  | fetch(Id)
  // The pallets in the way have to be moved, beginning with the first.
  | dig_out(Id, in_the_way: List<Id>)
  // Digging would free it, but no plan was found that has a spot for all that's dug out.
  | no_way(Id)
  | out_of_reach(Id)
  | ship(Id)
  // The list is empty if there's nowhere to put the pallet.
  | store(Id, suggestions: List<Placement>)
  | finished

// `plan` is the dig that's under way. The guide keeps to it for as long as the worker does, and
// each plan leaves less to dig than the last, so the errands come to an end.
//
// `given_up_on` is a due pallet that there's still no way to get out, while another is on the jack.
//
// `stalled_at` is how many pallets were left in a dig that could go no further, while room is being
// made for an arrival. That move may undo part of the dig, and the two could then take turns for
// ever. So the dig goes on ahead of the arrival only with a plan that leaves fewer.
pub data Guide {
  errand: Errand,
  plan: Plan? = none,
  given_up_on: Id? = none,
  stalled_at: Size? = none,
}

// Returns the guide for a worker who isn't in the middle of anything.
pub fn Guide.of(rehearsal: Rehearsal) -> Guide { Guide { errand: :finished }.next(rehearsal) }

// Returns the guide for after a pallet has been picked up or put down.
pub fn Guide.next(self, rehearsal: Rehearsal) -> Guide {
  so_far = if @plan is some(plan) { plan.rest_after(rehearsal.room) } else { none }
  match rehearsal.load {
    none => @what_to_pick_up(rehearsal, so_far)
    some(load) => @where_to_take(rehearsal.room, load, so_far)
  }
}

// With an empty jack, the first of these steps that applies gives the errand.
fn Guide.what_to_pick_up(self, rehearsal: Rehearsal, so_far: Plan?) -> Guide {
  // A plan that's being kept to is only ever replaced once it's done, by one that leaves less to
  // dig.
  claim if so_far is some(begun)
      and result.plan is some(next)
      and rehearsal.room.carried() is none {
    if begun.shifts.is_empty() {
      next.task.in_way.size < begun.task.in_way.size
    } else {
      next == begun
    }
  }

  // A dig that has stalled is only taken up again by a plan that gets further.
  claim if so_far is none and @stalled_at is some(left) and result.plan is some(next) {
    next.task.in_way.size < left
  }

  room = rehearsal.room
  due = rehearsal.due()
  time = due.first()?.time else return Guide { errand: :finished }

  // 1. Fetch a departure that's free.
  leaving = due.filter(job => job.kind is :departure).map(job => job.id)
  if first_free(room, leaving) is some(id) { return Guide { errand: :fetch(id) } }

  // 2. Dig one out.
  task = task_for(room, time, so_far)
  if plan_for(room, task, so_far) is some(plan) and not @is_still_stalled(plan) {
    return Guide { errand: :dig_out(plan.task.wanted.id, plan.to_move()), plan }
  }

  // 3. Unload an arrival, after making room for it if that's needed and possible.
  if due.first_where(job => job.kind is :arrival) is some(arrival) {
    id = pallet_to_move(room) else return Guide { errand: :unload(arrival.id) }
    return Guide { errand: :make_room(arrival.id, id), stalled_at: task?.in_way.size }
  }

  // 4. Say why nothing can be done.
  Guide {
    errand: if task is some(dig) { :no_way(dig.wanted.id) } else { :out_of_reach(leaving[0]) },
  }
}

fn Guide.is_still_stalled(self, plan: Plan) -> Bool {
  @stalled_at is some(left) and plan.task.in_way.size >= left
}

// With a pallet on the jack, the first of these steps that applies gives the errand.
fn Guide.where_to_take(self, room: Room, load: Load, so_far: Plan?) -> Guide {
  // 1. If the guide had given up, put it back, since there's no reason to have it moved.
  if @errand is :no_way(id) | :out_of_reach(id) and load.from is :floor(pose) {
    return Guide { errand: store(room, preferred: pose), given_up_on: id }
  }

  // 2. If an arrival needs room, make it with whichever pallet this is, or else put it back.
  if @errand is :make_room(_, _) and load.from is :floor(pose) {
    preferred = best_spot(room).map(((spot, _)) => spot) else pose
    return Guide { errand: store(room, preferred), stalled_at: @stalled_at }
  }

  // 3. Ship it if it's due.
  if room.pallets[load.id].leaves == load.time { return Guide { errand: :ship(load.id) } }

  // 4. Store it, where the plan for any dig that's due would have it.
  task = task_for(room, load.time, so_far)
  plan = plan_for(room, task, so_far)
  errand = store(room, preferred: plan.map(found => found.shifts[0].to))

  // An arrival with no spot ends the errands before the guide has said that it can't dig.
  if errand is :store(_, []) and task is some(dig) and not dig.in_way.is_empty() {
    return Guide { errand, given_up_on: dig.wanted.id }
  }

  Guide { errand, plan }
}

// Returns what's left of the dig that's under way, or else the easiest one for the truck at `time`.
fn task_for(room: Room, time: Moment, so_far: Plan?) -> Task? {
  claim if so_far is some(begun) { result == some(begun.task) }

  copy so_far?.task else Task.easiest(room, time)
}

// Keeps to the plan that's under way until its shifts are done, and then finds one for the task.
fn plan_for(room: Room, task: Task?, so_far: Plan?) -> Plan? {
  claim if so_far is some(begun) and not begun.shifts.is_empty() {
    result == so_far
  } else if result is some(found) and room.carried() is none {
    task is some(dig) and found.task.in_way.size < dig.in_way.size
  }

  if so_far is some(begun) and not begun.shifts.is_empty() { return so_far }
  Plan.find(room, try task)
}

fn first_free(room: Room, ids: [Id]) -> Id? {
  reach = Reach.of(room)
  ids.first_where(id => {
    room.places[id] is :standing(spot) and reach.can_lift(room.pallets[id], spot)
  })
}

fn store(room: Room, preferred: Pose?) -> Errand {
  adviser = Adviser.of(room) else panic("a pallet is on the jack")
  :store(adviser.id, adviser.suggest(preferred))
}

// Returns the pallet that the worker is sent to lift from the floor.
pub fn Errand.to_lift(self) -> Id? {
  if self is :fetch(id) | :make_room(_, id) | :dig_out(_, [id, ..]) { id } else { none }
}

// Returns the steps to where the errand's pallet is picked up or put down, or none if there's no
// such place. `choice` says which suggestion to go to.
pub fn Errand.route(self, room: Room, choice: Size) -> List<Step>? {
  match self {
    :unload(_) | :ship(_) => route_to_dock(room)
    :fetch(id) | :make_room(_, id) => route_to_pallet(room, id)
    :dig_out(_, others) => route_to_pallet(room, others[0])
    :store(_, suggestions) => {
      goal = (try suggestions.get(choice)).pose
      route(room, pose => pose == goal)
    }
    :no_way(_) | :out_of_reach(_) | :finished => none
  }
}
