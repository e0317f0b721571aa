// Makes a saved list's moves again. It works the jack just as the supervisor does, by driving,
// picking up and putting down, so the rehearsal holds each move to the usual rules.
import unicode
import ./advice { Adviser }
import ./geometry { Pose, Square }
import ./list_reader { Listed, plain }
import ./pallets { Id, Pallet }
import ./reach { route, route_to_dock }
import ./rehearsal { End, Job, Move, Rehearsal, is_next_off, is_same_square }
import ./start { Starts }

pub table Obstacle | reason: Str {
  no_such_pallet   | "there's no such pallet"
  not_there        | "it isn't there"
  not_due          | "it isn't due"
  not_next         | "it isn't due, since another pallet comes off the truck first"
  finished         | "every job is done"
  cannot_lift      | "the jack can't lift it from that side"
  cannot_leave     | "it can't be left there"
}

pub type Finding = buries(at: Square, shipments: List<Id>) | put_back | stopped(Obstacle)

// `number` counts the list's moves from 1, in the order of their lines.
pub data Remark { number: Size, name: Text, finding: Finding }

// The first `made` of the `listed` moves were resumed.
pub data Report { made: Size, listed: Size, remarks: List<Remark> }

// `past` is how things were as each move began.
pub data Resumed { rehearsal: Rehearsal, past: List<Rehearsal>, report: Report }

// No move is left half made. There's one earlier state for each move, with just the moves before
// it.
pub spec fn Resumed.is_whole(self) -> Bool {
  @rehearsal.load is none and @past.size == @rehearsal.moves.size and every at, earlier in @past {
    earlier.load is none and earlier.moves == @rehearsal.moves[..at]
  }
}

spec fn is_as_listed(move: Move, listed: Listed) -> Bool {
  move.from == listed.from and move.to == listed.to
}

// Makes up to `through` of the moves, and stops at the first that isn't possible. The start doesn't
// depend on `through`.
pub fn replay(starts: Starts, moves: [Listed], through: Size) -> Resumed {
  claim result.is_whole()
  claim result.rehearsal.moves.size <= result.report.made <= min(through, moves.size)

  // Nothing is made of the move that stops it, or of any later one.
  claim every move in result.rehearsal.moves {
    any listed in moves[..result.report.made] { is_as_listed(move, listed) }
  }

  ids = ids_by_name(starts.pallets())
  var rehearsal = starts.best_for_list(start => can_make_first_move(start, ids, moves))
  var past = List<Rehearsal>(), report = Report { made: 0, listed: moves.size, remarks: [] }
  for at, move in moves.first_items(through) {
    number = at + 1
    id = find(ids, move.name) else {
      report.remarks.push(Remark { number, name: move.name, finding: :stopped(:no_such_pallet) })
      break
    }

    name = copy rehearsal.room.pallets[id].name
    Made { before, after, buries } = make(rehearsal, id, move.from, move.to) catch obstacle {
      report.remarks.push(Remark { number, name, finding: :stopped(obstacle) })
      break
    }

    if after.moves.size == before.moves.size {
      report.remarks.push(Remark { number, name, finding: :put_back })
    } else {
      past.push(before)
      if move.to is :floor(pose) and not buries.is_empty() {
        report.remarks.push(Remark { number, name, finding: :buries(pose.forks, buries) })
      }
    }

    rehearsal = after
    report.made = number
  }

  Resumed { rehearsal, past, report }
}

// Two pallets' names may differ only in their spacing, so a name's own spacing wins.
fn ids_by_name(pallets: [Pallet]) -> Map<Text, Id> {
  var ids = Map<Text, Id>()
  for id, pallet in pallets { ids[plain(pallet.name)] = id }
  for id, pallet in pallets { ids[unicode.name_key(pallet.name)] = id }
  ids
}

fn find(ids: Map<Text, Id>, name: Str) -> Id? {
  ids.get(unicode.name_key(name)) else ids.get(plain(name))
}

fn can_make_first_move(start: Rehearsal, ids: Map<Text, Id>, moves: [Listed]) -> Bool {
  require start.is_fresh()

  first = moves.first() else return false
  id = find(ids, first.name) else return false
  _ = make(start, id, first.from, first.to) catch _ { return false }
  true
}

// `before` has the jack where it picks the pallet up.
data Made { before: Rehearsal, after: Rehearsal, buries: List<Id> }

// Works on a copy, so that nothing is left of a move that fails partway.
fn make(rehearsal: Rehearsal, id: Id, from: End, to: End) -> Made {
  proved require rehearsal.load is none
  claim if succeeds {
    result.before.load is none
      and result.before.moves == rehearsal.moves
      and result.after.load is none
  }

  // It makes just the move that it's given, unless that leaves the pallet on the same square.
  claim if succeeds {
    made = result.after.moves
    (made.last() is some(last)
        and made == rehearsal.moves + [Move { time: last.time, id, from, to }])
      or (made == rehearsal.moves and is_same_square(from, to))
  }

  check_job(rehearsal, id, from, to)

  var before = copy rehearsal
  if from is :floor(under) {
    // The list may name a square that's far off the plan, so this works from the jack's own pose.
    is_there = drive_to(edit before, pose => pose.pushed() == under)
    if not (is_there and before.room.can_lift(id)) { fail Obstacle.cannot_lift }
  } else {
    drive_to_dock(edit before)
  }

  var after = copy before, buries = List<Id>()
  after.pick_up(wanted: id) catch _ { panic("it's the next arrival, or the jack can lift it") }
  prove after.load is some(load) and load.id == id and load.from == from
  if to is :floor(goal) {
    adviser = Adviser.of(after.room) else panic("a pallet is on the jack")
    if not drive_to(edit after, pose => pose == goal) { fail Obstacle.cannot_leave }
    buries = (adviser.judge(goal) else fail Obstacle.cannot_leave).buries
  } else {
    drive_to_dock(edit after)
  }

  after.put_down() catch _ {
    panic("it's due, or the adviser found that it can be left there")
  }

  Made { before, after, buries }
}

// Fails unless the pallet is where the move begins, and any truck that it meets is waiting for it.
fn check_job(rehearsal: Rehearsal, id: Id, from: End, to: End) {
  claim if succeeds and from is :truck {
    any job: Job { job.id == id and is_next_off(rehearsal, job) }
  }

  is_there = match from {
    :truck => rehearsal.room.places[id] is :expected
    :floor(pose) => rehearsal.room.pallet_at(pose.forks) == id
  }

  if not is_there { fail Obstacle.not_there }

  due = rehearsal.due()
  if from is :truck {
    if not due.any(job => job.kind is :arrival and job.id == id) { fail Obstacle.not_due }
    if due.any(job => job.kind is :arrival and job.id < id) { fail Obstacle.not_next }
  }

  if to is :truck and not due.any(job => job.kind is :departure and job.id == id) {
    fail Obstacle.not_due
  }

  if due.is_empty() { fail Obstacle.finished }
}

// Returns false if the jack can't get there. Routes aren't proved, so it checks where it ends up.
fn drive_to(edit rehearsal: Rehearsal, is_goal: fn(Pose) -> Bool) -> Bool {
  claim is_only_driven(old rehearsal, rehearsal) and if result { is_goal(rehearsal.room.pose) }

  rehearsal.drive_along(route(rehearsal.room, is_goal) else return false)
  is_goal(rehearsal.room.pose)
}

spec fn is_only_driven(before: Rehearsal, after: Rehearsal) -> Bool {
  after.moves == before.moves
    and after.load == before.load
    and after.room.places == before.room.places
    and identical(after.room.pallets, before.room.pallets)
    and identical(after.room.floor, before.room.floor)
}

fn drive_to_dock(edit rehearsal: Rehearsal) {
  claim is_only_driven(old rehearsal, rehearsal) and rehearsal.room.is_at_dock()

  rehearsal.drive_along(route_to_dock(rehearsal.room) else panic("the worker can get to a dock"))
  if not rehearsal.room.is_at_dock() { panic("a route to a dock ends at one") }
}
