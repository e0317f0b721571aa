import random
import ./crew
import ./fixtures {
  random_or_crowded_room, parted_room, scattered_room, stray, play, rehearsal_of, room_with,
  room_with_door, sample_floor, sample_pallets, square, starts_of, try_jack, two_lanes, week_list,
}
import ./geometry { Direction }
import ./guide { Guide }
import ./list_reader
import ./model
import ./move_list { sheet }
import ./rehearsal { Move }
import ./room { Room }

fn resume(room: Room, list: Str) -> Resumed {
  moves = list_reader.parse(list)
  replay(starts_of(room), moves, through: moves.size)
}

fn resume_lines(room: Room, lines: [Str]) -> Resumed {
  resume(room, "MOVE LIST\n{lines.join("\n")}")
}

test "the sample's week comes back whole, and buries nothing" {
  resumed = resume(room_with(sample_floor.lines(), sample_pallets.lines()[1..]), week_list)
  expect resumed.report == Report { made: 32, listed: 32, remarks: [] }
  expect sheet(resumed.rehearsal) == week_list
}

fn monday() -> Room {
  room_with(two_lanes, [
    "Rice,NS,C1,,Mon 08:00",
    "Salt,NS,C2,,",
    "Oil,2-way,,Mon 08:00,Wed 08:00",
    "Tea,2-way,,Mon 08:00,",
    "Jam,2-way,,Tue 08:00,",
  ])
}

test "a move that isn't possible is refused with its reason, and nothing of it is made" {
  (line, obstacle) = each(
    ("Wine truck E1, forks north", Obstacle.no_such_pallet),
    ("Salt E2, forks north E1, forks north", Obstacle.not_there),
    ("Salt C1, forks north E1, forks north", Obstacle.not_there),
    ("Salt truck E1, forks north", Obstacle.not_there),
    ("Oil C2, forks north E1, forks north", Obstacle.not_there),
    ("Jam truck E1, forks north", Obstacle.not_due),
    ("Salt C2, forks north truck", Obstacle.not_due),
    ("Oil truck truck", Obstacle.not_due),
    ("Tea truck E1, forks north", Obstacle.not_next),
    ("Rice C1, forks north truck", Obstacle.cannot_lift),
    ("Salt C2, forks east E1, forks north", Obstacle.cannot_lift),
    ("Oil truck C1, forks north", Obstacle.cannot_leave),
    ("Oil truck E1, forks south", Obstacle.cannot_leave),
    ("Oil truck E3, forks north", Obstacle.cannot_leave),
    ("Oil truck A4, forks west", Obstacle.cannot_leave),
    ("Oil truck CRPXNLSKVLJFHG72057594037927936, forks west", Obstacle.cannot_leave),
  )

  resumed = resume_lines(monday(), [line, "Oil truck E1, forks north"])
  remark = Remark { number: 1, name: line.cut(' ').0, finding: :stopped(obstacle) }
  expect resumed.report == Report { made: 0, listed: 2, remarks: [remark] }
  expect resumed.rehearsal == rehearsal_of(monday()) and resumed.past.is_empty()
}

fn only_finding(resumed: Resumed) -> Finding {
  [remark] = resumed.report.remarks else panic("there's one remark")
  remark.finding
}

test "a departure that's listed as going to a dock's square isn't loaded" {
  room = room_with(two_lanes, ["Rice,NS,C1,,Mon 08:00"])
  resumed = resume_lines(room, ["Rice C1, forks north A4, forks west"])
  expect only_finding(resumed) == :stopped(:cannot_leave)
}

test "a pallet can't be left between the worker and the dock" {
  room = room_with(["D...."], ["a,2-way,,Mon 08:00,"])
  expect only_finding(resume_lines(room, ["a truck B1, forks west"])) == :stopped(:cannot_leave)
}

test "nothing is moved once every job is done" {
  resumed = resume_lines(room_with(two_lanes, ["a,NS,C2,,"]), ["a C2, forks north C1, forks north"])
  expect only_finding(resumed) == :stopped(:finished)
}

test "a pallet is lifted from a dock where an arrival is waiting, but only from an open side" {
  plan: List<Str> = ["#----", "#----", "#-DD."]
  line = "Rice E3, forks east truck"
  open = room_with(plan, ["Rice,EW,E3,,Mon 08:00", "Oil,2-way,,Mon 08:00,"])
  expect resume_lines(open, [line]).rehearsal.room.places == [:shipped, :expected]

  closed = room_with(plan, ["Rice,NS,E3,,Mon 08:00", "Oil,2-way,,Mon 08:00,"])
  expect only_finding(resume_lines(closed, [line])) == :stopped(:cannot_lift)
}

test "a pallet that's put back as it was isn't a move, and doesn't stop those after it" {
  lines: List<Str> = ["Salt C2, forks north C2, forks north", "Oil truck E1, forks north"]
  resumed = resume_lines(monday(), lines)
  expect resumed.report.made == 2 and only_finding(resumed) == :put_back
  expect resumed.rehearsal.moves.size == 1 and resumed.past.size == 1
}

test "a move that buries something still stands" {
  room = room_with(two_lanes, ["Rice,NS,C1,,Tue 08:00", "Oil,2-way,,Mon 08:00,"])
  resumed = resume_lines(room, ["oil truck c2, forks north"])
  remark = Remark { number: 1, name: "Oil", finding: :buries(square("C2"), [0]) }
  expect resumed.report == Report { made: 1, listed: 1, remarks: [remark] }
}

test "spacing in a name counts only where it tells two pallets apart" {
  rows: List<Str> = ["a b,NS,C2,,Mon 08:00", "a  b,NS,E2,,Mon 08:00", "c  d,NS,C1,,Mon 08:00"]
  lines: List<Str> = [
    "A  B E2, forks north truck",
    "A B C2, forks north truck",
    "C D C1, forks north truck",
  ]
  expect resume_lines(room_with(two_lanes, rows), lines).rehearsal.moves.map(move => move.id)
    == [1, 0, 2]
}

// Without that move, the jack would be on the wrong side of Door for the next.
test "a put-back that takes the jack to the other side of a pallet comes back as a move" {
  room = room_with_door(each("EW", "4-way"))
  var rehearsal = rehearsal_of(room)
  play(edit rehearsal, "enrer+ eelwlw- re+ srse-")
  expect resume(room, sheet(rehearsal)).rehearsal == rehearsal
}

// Any kind of small room, with names that are easy to misread.
fn oddly_named_room(seed: u64) -> Room {
  room = match each("scattered", "parted", "small") {
    "scattered" => scattered_room(seed)
    "parted" => parted_room(seed)
    else => random_or_crowded_room(seed)
  }

  odd = ["truck", "7", "08:00", "a b", "a  b", "Straße 米", "DOUBLE HANDLING", "B2, forks north"]
  var rng = random.new(seed), listed = copy room.pallets.value
  for name in odd {
    if listed.is_empty() { break }
    at = rng.below(listed.size)
    listed[at].name = name
  }

  Starts.of(room.floor.value, listed).best().room
}

// Starts anywhere, as a rehearsal with other pallets might have. It sometimes follows the guide and
// sometimes strays, and may end with a pallet on the jack.
fn rehearse(room: Room, edit rng: random.Rng) -> Rehearsal {
  starts = model.starts(room)
  start = starts[if rng.below(2) == 0 { 0 } else { rng.below(starts.size) }].pose
  var rehearsal = Rehearsal.starting_at(room.floor.value, room.pallets.value, start)
    else panic("there's room there")
  for _ in 0..rng.below(60) {
    guided = if rng.below(3) == 0 {
      Guide.of(rehearsal).errand.route(rehearsal.room, 0)
    } else {
      none
    }

    rehearsal.drive_along(guided else stray(rehearsal.room, edit rng))
    _ = try_jack(edit rehearsal)
  }

  rehearsal
}

test "any list that's saved comes back whole, and saves again as the same text" (seed: u64) {
  room = oddly_named_room(seed)
  var rng = random.new(seed)
  saved = rehearse(room, edit rng)
  Resumed { rehearsal, report, .. } = resume(room, sheet(saved))
  expect report.made == saved.moves.size and report.listed == saved.moves.size
  expect rehearsal.moves == saved.moves and sheet(rehearsal) == sheet(saved)
}

fn any_end(room: Room, edit rng: random.Rng) -> End {
  if rng.below(4) == 0 { return :truck }
  forks = Square { x: rng.below(room.floor.width + 1), y: rng.below(room.floor.height() + 1) }
  :floor(Pose { forks, facing: Direction.all[rng.below(4)] })
}

fn edit_one(edit moves: List<Move>, room: Room, edit rng: random.Rng) {
  (at, other) = (rng.below(moves.size), rng.below(moves.size))
  match rng.below(8) {
    0 => _ = moves.remove(at)
    1 => moves.swap(at, other)
    2 => moves.insert(at, moves[other])
    3 => moves[at].id = rng.below(room.pallets.size)
    4 => moves[at].from = any_end(room, edit rng)
    5 => moves[at].to = any_end(room, edit rng)
    6 => moves.insert(at, Move { ..moves[at], to: moves[at].from })
    else => if moves[at].from is :floor(pose) {
      moves[at].from = :floor(Pose { ..pose, facing: Direction.all[rng.below(4)] })
    }
  }
}

// Returns the moves that the model crew gets through, each under the job that's due by then.
fn followed(room: Room, moves: [Move]) -> List<Move> {
  var done = List<Move>()
  for move in moves {
    due = model.jobs_after(room, done).first() else break
    longer = done + [Move { ..move, time: due.time }]
    if not model.can_follow(room, longer) { break }
    done = longer
  }

  done
}

test "however a list is edited, it's resumed just as far as a crew could follow it" (seed: u64) {
  room = oddly_named_room(seed)
  var rng = random.new(seed), moves = copy rehearse(room, edit rng).moves
  for _ in 0..1 + rng.below(2) {
    if not moves.is_empty() { edit_one(edit moves, room, edit rng) }
  }

  listed = moves.map(it => Listed { name: room.pallets[it.id].name, from: it.from, to: it.to })
  through = if rng.below(4) == 0 { rng.below(moves.size + 1) } else { moves.size + 1 }
  Resumed { rehearsal, report, .. } = replay(starts_of(room), listed, through)
  starts = model.starts(room)
  start = starts.max_by(it => followed(it, moves).size) else panic("there's a start")
  var expected = followed(start, moves.first_items(through))
  expect report.made == expected.size and report.listed == moves.size

  stops = report.remarks.filter(it => it.finding is :stopped(_)).map(it => it.number)
  expect stops == if expected.size < min(through, moves.size) { [expected.size + 1] } else { [] }

  for remark in report.remarks.filter(it => it.finding is :put_back).reversed() {
    move = expected.remove(remark.number - 1)
    expect move.from is :floor(from) and move.to is :floor(to) and from.forks == to.forks
  }

  expect rehearsal.moves == expected and rehearsal.load is none
  if report.made == 0 { expect rehearsal.room.pose == start.pose }
  crew.follow_list(start, rehearsal)
}

test "the report names just what each move buries" (seed: u64) {
  room = random_or_crowded_room(seed)
  var rng = random.new(seed)
  Resumed { rehearsal, past, report } = resume(room, sheet(rehearse(room, edit rng)))
  var expected = List<(Size, Square, Set<Id>)>()
  for at, move in rehearsal.moves {
    :floor(pose) = move.to else continue
    var lifted = copy past[at]
    lifted.pick_up(wanted: move.id)
    buried = model.buried(lifted.room, model.jack_at(pose)) else panic("it was left there")
    if not buried.is_empty() { expected.push((at + 1, pose.forks, buried)) }
  }

  expect expected == report.remarks.map(remark => {
    :buries(at, shipments) = remark.finding else panic("every move is made")
    (remark.number, at, Set.of(shipments))
  })
}

fn expect_name_comes_back(name: Str) {
  row = "\"{name.replace("\"", "\"\"")}\",2-way,,Mon 08:00,"

  // Some names are refused in the pallets file.
  room = room_with(two_lanes, [row]) catch _ { return }
  var rehearsal = rehearsal_of(room)
  play(edit rehearsal, "+eenrn-")
  expect resume(room, sheet(rehearsal)).rehearsal.moves == rehearsal.moves
}

test "a pallet comes back whatever it's called" (name: Text) { expect_name_comes_back(name) }

test "a pallet comes back if its name has invisible characters" {
  mark = each("\u{200e}", "\u{200f}", "\u{61c}", "\u{200b}", "\u{feff}", "\u{a0}", "\u{301}")
  expect_name_comes_back(each(mark, "{mark}a", "a{mark}", "a{mark}b", "{mark} a"))
}
