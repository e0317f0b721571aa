// Finds moves that get a due pallet out. Unlike the count of digging, a plan has to find a spot for
// each pallet that it moves, and only a spot that could be suggested will do.
import ./advice { Adviser, max_suggestions }
import ./geometry { Pose }
import ./pallets { Id, Spot }
import ./reach { Reach }
import ./room { Place, Room }
import ./task { Task }
import ./what_if { after_lifting, after_setting_down, liftable }

// Following a lead costs a few searches of the floor, so a larger floor is allowed fewer leads.
// They're counted rather than timed, so that the same room always gets the same plan.
const leads_times_squares = 400_000
const min_leads = 500

// A lift needs a new forecast and new suggestions, so it counts as this many.
const leads_per_lift = 10

// A move from the floor to the floor.
pub data Shift { id: Id, to: Pose }

// `task` is what's left to dig after the shifts, which is nothing unless the search was cut short.
pub data Plan { shifts: List<Shift>, task: Task }

// Returns the pallets that the dig moves, in order.
pub fn Plan.to_move(self) -> List<Id> { Set.of(@shifts.map(it => it.id) + @task.in_way).keys() }

// Returns what's left once a pallet has been picked up or put down, or none if the plan wasn't kept
// to.
pub fn Plan.rest_after(self, room: Room) -> Plan? {
  shift = @shifts[0]
  if room.carried() == shift.id { return self }
  is_made = room.pallet_at(shift.to.forks) == shift.id and room.pose == shift.to.pulled()
  if is_made { Plan { ..copy self, shifts: copy @shifts[1..] } } else { none }
}

// Returns a plan that leaves fewer pallets to move than the task has, counting any on the jack.
//
// It tries the shortest plans first. Once the leads are piling up, it settles for the plan that has
// got furthest. If it has run out of leads, the dig can't be finished, so it doesn't make a start.
pub fn Plan.find(room: Room, task: Task) -> Plan? {
  claim if result is some(plan) {
    not plan.shifts.is_empty()
      and plan.task.in_way.size < task.in_way.size + if room.carried() is none { 0 } else { 1 }
  }

  var search = Search {}, best: Plan? = none, to_beat = task.in_way.size
  _ = search.visit(room)
  start = Position { room, plan: Plan { shifts: [], task } }
  if room.carried() is none {
    search.add_lifts(start)
  } else {
    search.add_placements(start, left: to_beat)
    to_beat += 1
  }

  max_leads = max(leads_times_squares / (room.floor.width * room.floor.height()), min_leads)
  var effort = 0
  while effort < max_leads {
    lead = try search.leads.pop(is_better)
    effort += if lead.action is :lift(_) { leads_per_lift } else { 1 }
    if search.follow(lead) is some(plan) and plan.task.in_way.size < to_beat {
      to_beat = plan.task.in_way.size
      best = plan
    }

    if best is not none and (to_beat == 0 or search.lead_count > max_leads / 4) { break }
  }

  best
}

// The room after a plan's shifts, and perhaps with one more pallet lifted.
data Position { room: Room, plan: Plan }

type Action = lift(Id) | set_down(Pose, Frozen<Adviser>, must_be_harmless: Bool)

// Something to try. At best, it leaves `left` pallets to move after the one that it's moving.
data Lead { from: Frozen<Position>, action: Action, left: Int, order: Int }

fn Lead.rank(self) -> (Int, Int, Int) { (@from.plan.shifts.size + @left, @left, @order) }

fn is_better(first: Lead, second: Lead) -> Bool { first.rank() < second.rank() }

type Search { leads: Heap<Lead> = Heap(), lead_count: Int = 0, visited: Set<List<Place>> = Set() }

// Adds the leads that follow from this one, and returns the plan so far if it has a new shift.
fn Search.follow(edit self, lead: Lead) -> Plan? {
  so_far = lead.from.plan
  match lead.action {
    :lift(id) => {
      room = after_lifting(lead.from.room, id)
      if @visit(room) { @add_placements(Position { room, plan: so_far }, lead.left) }
      none
    }
    :set_down(pose, adviser, must_be_harmless) => {
      placement = try adviser.judge(pose)
      if must_be_harmless and not placement.buries.is_empty() { return none }
      room = after_setting_down(lead.from.room, pose)
      if not @visit(room) { return none }

      id = lead.from.room.carried() else panic("it has been lifted")
      shifts = so_far.shifts + [Shift { id, to: pose }]
      plan = Plan { shifts, task: so_far.task.after_moving(id, room) }
      @add_lifts(Position { room, plan })
      plan
    }
  }
}

// Says whether the pallets are somewhere new. Turning a four-way pallet changes nothing.
fn Search.visit(edit self, room: Room) -> Bool {
  var places = copy room.places
  for id, edit place in places {
    if place is :standing(spot) and room.pallets[id].is_four_way {
      place = :standing(Spot { ..spot, axis: :north_south })
    }
  }

  @visited.add(places)
}

fn Search.add_lifts(edit self, take position: Position) {
  from = Frozen.of(position)
  task = from.plan.task
  for pallet in liftable(from.room).sorted_by(
    it => (task.in_way.find(it.id) else task.in_way.size, it.remoteness(task.wanted))
  ) {
    left = task.in_way.size - if task.helpful.has(pallet.id) { 1 } else { 0 }
    @add(from, :lift(pallet.id), left)
  }
}

// The usual suggestions go first. Any other spot will do if it's as harmless as they are.
fn Search.add_placements(edit self, take position: Position, left: Int) {
  from = Frozen.of(position)
  adviser = Frozen.of(Adviser.of(from.room) else panic("a pallet is on the jack"))
  suggestions = adviser.suggest()
  must_be_harmless = suggestions.any(placement => placement.buries.is_empty())
  others = Reach.of(from.room).poses().filter(pose => {
    // A short list of suggestions has every square that will do.
    if suggestions.size < max_suggestions {
      return suggestions.any(it => it.pose.forks == pose.forks)
    }

    from.room.floor.tile(pose.forks) is :storage
  })

  for pose in Set.of(suggestions.map(placement => placement.pose) + others.reversed()) {
    @add(from, :set_down(pose, adviser, must_be_harmless), left)
  }
}

fn Search.add(edit self, from: Frozen<Position>, take action: Action, left: Int) {
  @leads.push(Lead { from, action, left, order: @lead_count }, is_better)
  @lead_count += 1
}
