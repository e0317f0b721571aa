import random
import sim { Sim }
import ./crew
import ./fixtures {
  crowded_room, random_or_crowded_room, overbooked, random_room, room_with, sample_floor,
  sample_pallets, scattered_room, square, starts_of, stray, two_lanes, week_list,
}
import ./geometry { Direction, Pose, Step }
import ./guide { Guide }
import ./list_reader
import ./model
import ./pallets { Spot }
import ./reach { route }
import ./rehearsal { Rehearsal }
import ./resume { replay }
import ./room { Room }
import ./run { Run, moves_on }

const up = "\x1b[A"
const down = "\x1b[B"
const right = "\x1b[C"
const left = "\x1b[D"
const page_down = "\x1b[6~"

// From the dock to C3, facing up the first lane.
const to_first_lane = "{right}{right}{up}x"

const week: List<Str> = [
  "Rice,NS,C1,,Tue 08:00",
  "Salt,4-way,E1,,",
  "Oil,2-way,,Mon 08:00,Wed 08:00",
]

fn start(rows: [Str] = week, plan: [Str] = two_lanes, size: (Int, Int) = (80, 24)) -> Run {
  Run.of(room_with(plan, rows), size)
}

fn screen_after(keys: Str, rows: [Str] = week) -> Text {
  var run = start(rows)
  run.press(keys)
}

test "the plan shows each pallet's open sides and day, and the jack" {
  var run = start(plan: two_lanes + ["#"; 8], size: (80, 16))
  screen = run.press("")
  expect screen.contains("Mon 11 Jan 08:00")
  expect screen.contains("   A   B   C   D   E   F")
  expect screen.contains("1 ████████↕Tu ████+-- ████")
  expect screen.contains("4 <<<  @")
}

test "pallets are named when there's room, and marked when they're due" {
  screen = screen_after("", ["Rice,EW,C1,,Mon 08:00", "Tea,NS,E1,,2027-01-25 08:00"])
  expect screen.contains("Rice") and screen.contains("↔Mo *") and screen.contains("↕2w")
}

test "a pallet is marked with its weekday for six days ahead, and then with up to nine weeks" {
  rows = [
    "Tea,NS,B1,,2027-01-17 23:00",
    "Rice,NS,C1,,2027-01-18 07:00",
    "Salt,NS,D1,,2027-03-21 08:00",
    "Wax,NS,E1,,2027-03-22 08:00",
    "Oil,2-way,,2027-01-11 08:00,",
  ]

  var run = start(rows, ["#....", "#----", "D----"])
  screen = run.press("")
  expect screen.lines()[2].words().list()[2..6] == ["↕Su", "↕1w", "↕9w", "↕++"]
  expect screen.lines()[3].words().list()[1..5] == ["Tea", "Rice", "Salt", "Wax"]
}

test "a name that's shortened keeps its final digits" {
  rows = sample_pallets
    .replace("Rice", "PO-2027-00413")
    .replace("Jars", "Chocolate 12")
    .replace("Soap", "Chocolate")

  var small = start(rows.lines()[1..], sample_floor.lines())
  expect small.press("").contains("14:00 out PO-2027…0413 1 deep")

  var large = start(rows.lines()[1..], sample_floor.lines(), size: (140, 40))
  plan = large.press("")
  expect ["PO…0413", "Choc…12", "Chocol…"].all(name => plan.contains(name))

  _ = large.follow_guide(errands: 64)
  list = sheet(large.app.rehearsal)
  expect ["PO-2027-00413", "Chocolate 12", "Chocolate  "].all(name => list.contains(name))
}

// `ending` is what has to be kept of the name's end, if it doesn't all fit.
fn expect_fitted(shown: Str, name: Str, ending: Str, columns: Size) {
  if tui.display_width(name) <= columns {
    expect shown == name
    return
  }

  (beginning, rest) = shown.cut_text("…")
  expect name.starts_with(beginning) and rest == ending

  next = name[beginning.size..].char_list()[0]
  expect tui.display_width(shown) <= columns < tui.display_width("{shown}{next}")
}

test "any name is shown in full, or else by its beginning and its final digits" (seed: u64) {
  var rng = random.new(seed)
  stem = List.filled_by(rng.below(16), _ => ["P", "o", "é", "米", "-", "7x"][rng.below(6)]).join("")
  digits = List.filled_by(rng.below(each(6, 22)), _ => "{rng.below(10)}").join("")
  name = "{if stem.is_empty() and digits.is_empty() { "P" } else { stem }}{digits}"

  (terminal_width, on_plan) = each((80, 5), (140, 7))
  (entry, state, in_schedule) = each(("NS", "", 18), ("EW", "stuck", 13))
  var run = start(["{name},{entry},C1,,Mon 08:00"], size: (terminal_width, 24))
  screen = run.press("")

  square = screen.lines()[3].trim().trim_prefix("█".repeat(2 * on_plan + 2)).cut_text("█").0
  expect_fitted(square.trim(), name, digits.last_bytes(4), on_plan)

  (_, some(rest)) = screen.cut_text("08:00 out ") else panic("it's on the schedule")
  expect_fitted(rest.lines()[0].trim_suffix(state).trim(), name, digits.last_bytes(4), in_schedule)
}

test "a pallet is taken off the truck, walked to a lane and set down" {
  screen = screen_after(" {to_first_lane}{up} ")
  expect screen.contains("1 move, 0 double handled") and screen.contains("Tue 12 Jan 08:00")
}

test "a refusal is explained until the next step" {
  expect screen_after(down).contains("There's no room to move that way.")
  expect not screen_after("{down}{right}").contains("no room")
  expect screen_after("{to_first_lane} ", ["a,EW,C2,,Mon 08:00"]).contains("closed to the forks")
}

test "a plan that's too large scrolls with the jack" {
  var run = start([], ["D{".".repeat(59)}"])
  screen = run.press(right.repeat(40))
  expect screen.contains("AO") and screen.contains("<<<") and not screen.contains("=D=")
}

test "any size of terminal can be drawn on" {
  var run = start(size: (each(0, 1, 5, 30, 300), each(0, 1, 3, 8, 90)))
  _ = run.press(" {right}")
  expect run.app.rehearsal.load is not none
}

test "a placement that would bury a shipment says so before it's made" {
  var run = start()
  screen = run.press(" {to_first_lane}{up}")
  expect screen.contains("At C2 it would bury 1 shipment: Rice (leaves Tue 12 Jan 08:00)")
  expect screen.contains("↕Tu !") and screen.contains("! BURIES")

  moved_on = run.press("{down}{right}{right}{up}")
  expect moved_on.contains("At E2 it buries nothing.") and not moved_on.contains("!")
}

test "the screen names and marks just the shipments that a placement would bury" (seed: u64) {
  var run = Run.of(crowded_room(seed), size: (400, 60))
  var rng = random.new(seed)
  _ = run.press(" ")
  for _ in 0..4 {
    screen = run.press(stray(run.app.rehearsal.room, edit rng).map(key_for).join(""))
    room = run.app.rehearsal.room
    buried = model.buried(room, model.jack_at(room.pose)) else Set()
    warning = screen.lines().first_where(line => line.contains("it would bury")) else ""
    expect warning.contains("bury {buried.size} shipment") == not buried.is_empty()

    for id, pallet in room.pallets {
      in_schedule = screen.lines()
        .any(line => line.contains("out {pallet.name} ") and line.contains("! BURIES"))
      expect in_schedule == buried.has(id) and warning.contains("{pallet.name} (") == buried.has(id)
    }
  }
}

test "every shipment that a placement would bury is named in full, on an 80 by 24 terminal" {
  names = List.filled_by(4, at => "PO-2027-0041{at}")
  rows = List.filled_by(4, at => "{names[at]},NS,C{at + 1},,Thu {14 - at}:00")
    + ["a,NS,E3,,Tue 08:00", "Oil,2-way,,Mon 08:00,"]
  var run = start(rows.map(row => row[..]), List.filled(5, "##.#.") + ["#----", "D----"])
  _ = run.press(" ")
  screen = run.drive_to("C5", :north)
  expect screen.contains("would bury 4 shipments") and names.all(it => screen.contains(it))
}

test "however many shipments would be buried, I can page through all their names" (seed: u64) {
  var rng = random.new(seed)
  depth = 1 + rng.below(40)
  names = List.filled_by(depth, at => "{"P".repeat(rng.below(24))}-{at.zero_pad(3)}")
  rows =
    List.filled_by(depth, at => "{names[at]},NS,C{at + 1},,Thu 08:00") + ["Oil,2-way,,Mon 08:00,"]
  var run = start(
    rows.map(row => row[..]),
    List.filled(depth + 1, "##.#") + ["#---", "D---"],
    size: (80 + rng.below(40), 24 + rng.below(20)),
  )

  _ = run.press(" {page_down.repeat(rng.below(3))}")
  var seen = run.drive_to("C{depth + 1}", :north)
  for _ in 0..3 { seen.add(run.press(page_down)) }
  expect names.filter(it => not seen.contains(it)).is_empty()
}

test "the warning stays in sight when the jack bumps into the pallet ahead" {
  screen = screen_after(" {to_first_lane}{up}{up}")
  expect screen.contains("no room to move") and screen.contains("At C2 it would bury 1 shipment")
}

test "the schedule shows how deep each departure is buried" {
  expect not screen_after("").contains("deep")
  expect screen_after(" {to_first_lane}{up} ").contains("08:00 out Rice         1 deep")
  expect screen_after("", ["Rice,EW,C1,,Mon 08:00"]).contains("08:00 out Rice          stuck")
}

// Rice can be dug out from the south, or from the east. Either way takes two pallets.
fn two_ways_in() -> Run {
  rows = ["Rice,4-way,B1,,Mon 09:00", "Salt,4-way,B2,,", "Tea,NS,B3,,", "Oil,4-way,C1,,"]
  start(rows + ["Jam,NS,D1,,"], ["#...", "#...", "#...", "#---", "D---"])
}

// Rice takes one pallet from the south, or two from the east. Tea is on the truck.
fn short_and_long_way_in() -> Run {
  rows = ["Rice,4-way,B1,,Mon 10:00", "Salt,NS,B2,,Mon 12:00", "Oil,NS,C1,,", "Jam,NS,D1,,"]
  start(rows + ["Tea,2-way,,Mon 08:00,Mon 11:00"], ["#....", "#....", "#....", "#----", "D----"])
}

// Drives there with the arrow keys, z and x, and returns the screen.
fn Run.drive_to(edit self, forks: Str, facing: Direction) -> Text {
  goal = Pose { forks: square(forks), facing }
  steps = route(@app.rehearsal.room, pose => pose == goal) else panic("it's within reach")
  @press(steps.map(key_for).join(""))
}

table key_for(step: Step) -> Str {
  :move(:north) => up
  :move(:east)  => right
  :move(:south) => down
  :move(:west)  => left
  :turn_left    => "z"
  :turn_right   => "x"
}

fn suggestions_on(screen: Str) -> List<Str> {
  screen.lines().filter(line => line.starts_with("[")).map(line => line.trim())
}

test "the schedule counts pallets, even those that could be lifted in either order" {
  var run = two_ways_in()
  expect run.press("").contains("09:00 out Rice         2 deep")
}

test "the schedule counts up to three pallets, and says when there are more" {
  rows = ["Rice,EW,H1,,Mon 09:00", "a,EW,G1,,Mon 10:00", "b,EW,F1,,", "c,EW,E1,,", "d,EW,D1,,"]
  var run = start(rows, ["D--.....", "#--#####"])
  screen = run.press("")
  expect screen.contains("Rice        4+ deep") and screen.contains("a            3 deep")
}

test "a blocker buries what's due wherever it would have to be moved again" {
  var run = two_ways_in()
  _ = run.drive_to("C2", :north)
  expect suggestions_on(run.press(" "))
    == ["[1] C3, forks north: buries nothing, but cuts off 2 empty spots"]

  spot = each("C1", "C2", "D2", "D3")
  expect run.drive_to(spot, :north).contains("At {spot} it would bury 1 shipment: Rice")
}

test "a spot that leaves only a longer way in buries the departure" {
  var run = short_and_long_way_in()
  offered = suggestions_on(run.press(" "))
  expect offered.size == 3
  expect offered.all(line => line.contains("buries nothing") and not line.contains("B3"))

  for facing in [Direction.north, :west] {
    screen = run.drive_to("B3", facing)
    expect screen.contains("At B3 it would bury 1 shipment: Rice") and screen.contains("+Mo  !")
  }

  for spot in ["C2", "E1"] {
    expect run.drive_to(spot, :north).contains("At {spot} it buries nothing.")
  }
}

test "the schedule counts the pallet that a placement adds, until it's undone" {
  var run = short_and_long_way_in()
  expect run.press(" ").contains("10:00 out Rice         1 deep")

  _ = run.drive_to("B3", :north)
  expect run.press(" ").contains("10:00 out Rice         2 deep")
  expect run.press("u").contains("10:00 out Rice         1 deep")
}

test "the pallet in front of the forks is named" {
  expect screen_after("{to_first_lane}{up}").contains("Ahead: Rice, which leaves Tue 12 Jan 08:00.")
}

test "suggested spots are listed, and numbered on the plan" {
  screen = screen_after(" ")
  expect screen.contains("Find a spot for Oil, which leaves Wed 13 Jan 08:00.")
  expect screen.contains("[1] E2, forks north: buries nothing") and not screen.contains("[2]")
  expect screen.contains("██████ [1]  ██████")
}

test "a suggestion that has to bury something says what" {
  screen = screen_after(" ", ["Rice,NS,C1,,Tue 08:00", "Salt,NS,E2,,", "Oil,2-way,,Mon 08:00,"])
  expect screen.contains("[1] C2, forks north: buries Rice (leaves Tue 12 Jan 08:00)")
}

test "a full room says so" {
  screen = screen_after(" \r", ["a,NS,C2,,", "b,NS,E2,,", "Oil,2-way,,Mon 08:00,"])
  expect screen.contains("There's no spot that the jack can reach.")
}

test "Enter walks to the suggestion a step at a time" {
  var run = start()
  expect run.press(" \r").contains("It can't be left at A4.")

  for _ in 0..20 {
    run.session.advance(time_per_step)
    _ = run.press("")
  }

  expect run.press("").contains("At E2 it buries nothing.") and not run.app.is_walking()
}

test "a number chooses a suggestion, and a key typed during the walk acts at its end" {
  var run = start(["Rice,NS,C1,,Fri 08:00", "Oil,2-way,,Mon 08:00,Tue 08:00"])
  _ = run.press(" 2 ")
  expect run.app.rehearsal.room.pallet_at(square("E1")) == 1
}

test "a number with no suggestion goes nowhere, and Space doesn't send an arrival back" {
  var run = start(["Rice,NS,C1,,Tue 08:00", "Salt,4-way,E1,,", "Oil,2-way,,Mon 08:00,Wed 14:30"])
  expect run.press("\r").contains("The jack is there. Press Space.")
  expect suggestions_on(run.press(" ")) == ["[1] E2, forks north: buries nothing"]

  unloaded = copy run.app.rehearsal
  _ = run.press("3")
  expect not run.app.is_walking() and run.app.rehearsal == unloaded

  screen = run.press(" ")
  expect screen.contains("This pallet doesn't leave on this truck.") and screen.contains("0 moves")
  expect run.app.rehearsal == unloaded and unloaded.room.carried() == 2
}

test "Space during a walk to a spot that buries something only shows the warning" {
  rows = ["Sugar,NS,B1,,Thu 08:00", "Flour,NS,B2,,Wed 08:00", "Rice,NS,B3,,Tue 08:00"]
  var run = start(rows + ["Wax,4-way,,Mon 08:00,"], List.filled(4, "#.#") + ["#--", "D--"])
  screen = run.press(" \r ")
  room = copy run.app.rehearsal.room
  expect room.carried() == 3 and room.pose.forks == square("B4") and screen.contains("0 moves")
  expect screen.contains("At B4 it would bury 3 shipments")
  expect ["Rice", "Flour", "Sugar"].all(it => screen.contains("{it} ("))

  expect run.press(" ").contains("1 move") and run.app.rehearsal.room.pallet_at(square("B4")) == 3
}

test "however I hurry, Space sets a pallet down just if I've seen all that it buries" (seed: u64) {
  room = overbooked(random_or_crowded_room(seed), seed)
  var run = Run.of(room, size: (400, 60))
  var rng = random.new(seed)
  for _ in 0..12 {
    _ = run.press(["\r", "\r", "\r", "2", "3", "\r\r", "\r{up}", ""][rng.below(8)])
    for _ in 0..[0, 0, 1, 3, 9][rng.below(5)] {
      run.session.advance(time_per_step)
      _ = run.press("")
    }

    if run.app.screen is not :floor { break }
    warning = copy run.press("").lines().first_where(line => line.contains("it would bury")) else ""
    var arrived = copy run.app
    arrived.finish_walk()
    there = arrived.rehearsal.room
    was_walking = run.app.is_walking()
    screen = run.press(" ")
    if there.carried() is none { continue }

    buried = model.buried(there, model.jack_at(there.pose)) else continue
    names = buried.map(id => "{room.pallets[id].name} (")
    if was_walking and not buried.is_empty() {
      expect run.app.rehearsal == arrived.rehearsal and not run.app.is_walking()
      expect screen.contains("it would bury {buried.size} shipment")
      expect names.all(it => screen.contains(it))
    } else {
      expect run.app.rehearsal.load is none and names.all(it => warning.contains(it))
    }
  }
}

test "a buried departure names what to move" {
  screen = screen_after(" {to_first_lane}{up} ")
  expect screen.contains("Rice at C1 is due, but it's buried.")
  expect screen.contains("First move Oil at C2.")
}

// Rice can only be lifted with the forks in a dock, and Oil can only go where Rice stands.
test "Space lifts the pallet that I was sent for, even from a dock where an arrival is waiting" {
  rows = ["Rice,EW,E3,,Mon 08:00", "Oil,2-way,,Mon 08:00,"]
  var run = start(rows, ["#----", "#----", "#-DD."])
  expect run.press("").contains("Fetch Rice at E3 for the truck.")
  expect run.follow_guide(errands: 1).contains("Take Rice to the dock.")
  expect run.follow_guide(errands: 3).contains("Total: 2 moves, 0 double handled")
}

test "Enter and Space do just what the errand says" (seed: u64) {
  room = match each("scattered", "overbooked", "small") {
    "scattered" => scattered_room(seed)
    "overbooked" => overbooked(scattered_room(seed), seed)
    else => random_or_crowded_room(seed)
  }

  var run = Run.of(room)
  for _ in 0..20 {
    var expected = copy run.app.rehearsal.room.places
    match run.app.outlook.guide.errand {
      :unload(id) | :make_room(_, id) | :fetch(id) | :dig_out(_, [id, ..]) =>
        expected[id] = :on_jack
      :ship(id) => expected[id] = :shipped
      :store(id, [Placement { pose, .. }, ..]) =>
        expected[id] = :standing(Spot { square: pose.forks, axis: pose.facing.axis })
      else => break
    }

    _ = run.follow_guide(errands: 1)
    expect run.app.rehearsal.room.places == expected
  }

  crew.follow_list(room, run.app.rehearsal)
}

test "seconds decide the order of the jobs, though the list doesn't show them" {
  var run = start(["Tea,NS,C1,,Mon 08:00:30", "Rice,NS,E1,,Mon 08:00"])
  expect moves_on(run.follow_guide(errands: 4))
    == ["1 08:00 Rice E1, forks north truck", "2 08:00 Tea C1, forks north truck"]
}

test "the guide digs on the side where there's room for the blockers" {
  var run = two_ways_in()
  expect run.follow_guide(errands: 6).contains("Total: 3 moves, 2 double handled")
}

test "the guide plans again when I move another pallet than the one that it named" {
  var run = two_ways_in()
  _ = run.drive_to("C2", :north)
  _ = run.press(" ")
  expect run.follow_guide(errands: 20).contains("Total: ") and run.app.outlook.jobs.is_empty()
}

test "a pallet that's lifted and put straight back leaves the guide as it was" (seed: u64) {
  var run = Run.of(crowded_room(seed))
  for _ in 0..8 {
    _ = run.press("\r")
    guide = copy run.app.outlook.guide
    if guide.errand is :dig_out(_, _) {
      _ = run.press("  ")
      expect run.app.outlook.guide.errand == guide.errand
    }

    _ = run.press(" ")
  }
}

// Both lanes are full, so there's nowhere to put Salt.
fn no_room_to_dig() -> Run {
  start(["Rice,NS,C1,,Mon 09:00", "Salt,NS,C2,,", "Tea,NS,E1,,", "Oil,NS,E2,,"])
}

test "the guide says when it has found no way, and then walks nowhere" {
  var run = no_room_to_dig()
  expect run.follow_guide(errands: 5).contains("The guide has found no way to get Rice out.")

  pose = run.app.rehearsal.room.pose
  _ = run.press("\r")
  expect not run.app.is_walking() and run.app.rehearsal.room.pose == pose

  list = run.press("m")
  expect list.contains("Total: 0 moves") and list.contains("NOT REHEARSED: 1 job")
}

test "a pallet that the jack can never lift is one that the guide has found no way to get out" {
  screen = screen_after("", ["Rice,EW,C1,,Mon 08:00"])
  expect screen.contains("can't get to an open side") and screen.contains("no way to get Rice out")
}

test "once the guide has given up, a pallet can still be lifted and the lift undone" {
  var run = no_room_to_dig()
  before = run.drive_to("C3", :north)
  lifted = run.press(" ")
  expect lifted.contains("Find a spot for Salt") and lifted.contains("no way to get Rice out")
  expect run.press("u") == before
}

test "once the guide has given up, more presses of Enter and Space add no moves" {
  // Oil ends up in front of the forks, where Space lifts it, and it would fit elsewhere too.
  rows = ["Rice,NS,C1,,Mon 09:00", "a,NS,C2,,", "b,NS,C3,,", "c,NS,C4,,", "Oil,2-way,,Mon 09:00,"]
  plan = ["##.####", "##.####", "##.####", "##.#.#.", "#------", "D------"]
  var run = start(rows, plan)
  _ = run.follow_guide(errands: 1)
  for _ in 0..6 {
    screen = run.follow_guide(errands: 1)
    expect screen.contains("no way to get Rice out") and screen.contains("1 move, 0 double handled")
  }
}

test "the guide names the buried pallet when there's no spot for an arrival either" {
  var run =
    start(["Rice,NS,C1,,Mon 09:00", "a,NS,C2,,", "b,NS,E2,,", "c,NS,E1,,", "Oil,2-way,,Mon 09:00,"])
  screen = run.follow_guide(errands: 2)
  expect screen.contains("There's no spot") and screen.contains("no way to get Rice out")
}

// One lane at C, with Oil on the truck.
fn one_lane(depth: Size, stock: [Str], later: [Str] = []) -> Run {
  start(
    stock + ["Oil,2-way,,Mon 08:00,"] + later,
    List.filled(depth, "##.###") + ["#----#", "D----#"],
  )
}

test "the guide makes room for an arrival before it has me unload it" {
  var run = one_lane(2, ["Salt,NS,C2,,"])
  expect run.press("").contains("There's no spot for Oil. First move Salt at C2.")

  screen = run.follow_guide(errands: 4)
  expect screen.contains("Total: 2 moves, 1 double handled")
  expect moves_on(screen) == [
    "1 08:00 Salt C2, forks north C1, forks north DOUBLE HANDLING",
    "2 08:00 Oil truck C2, forks north",
  ]
}

test "of the moves that make room, the guide takes one that leaves the most spots in reach" {
  var run = one_lane(3, ["Salt,NS,C3,,"], later: ["Tea,2-way,,Mon 08:00,"])
  screen = run.follow_guide(errands: 6)
  expect screen.contains("Total: 3 moves, 1 double handled")
  expect moves_on(screen) == [
    "1 08:00 Salt C3, forks north C1, forks north DOUBLE HANDLING",
    "2 08:00 Oil truck C2, forks north",
    "3 08:00 Tea truck C3, forks north",
  ]
}

test "if I unload the arrival anyway it has no spot, and undo brings back the advice" {
  var run = one_lane(2, ["Salt,NS,C2,,"])
  expect run.press(" ").contains("There's no spot that the jack can reach. Press u to undo.")
  expect run.press("u").contains("There's no spot for Oil. First move Salt at C2.")
}

test "if I lift another pallet, the first suggestion makes room with it or else puts it back" {
  (behind, first, next) = each(
    ("Jam,NS,E1,,", "[1] E2, forks north", "Unload Oil"),
    ("Jam,NS,E2,,", "[1] E3, forks north", "First move Salt at C3."),
  )

  rows = ["Salt,NS,C3,,", "Tea,NS,E3,,", behind, "Oil,2-way,,Mon 08:00,"]
  var run = start(rows, two_lanes[..1] + two_lanes)
  expect run.drive_to("E4", :north).contains("First move Salt at C3.")
  expect run.press(" ").contains(first)
  expect run.follow_guide(errands: 1).contains(next)
}

// Salt can only be lifted with the forks in a dock, where Oil is waiting.
test "Space lifts the pallet that makes room, even from a dock" {
  var run = start(["Salt,EW,E3,,", "Oil,2-way,,Mon 08:00,"], ["#----#", "#----#", "#-DD.."])
  expect run.press("").contains("There's no spot for Oil. First move Salt at E3.")
  expect run.follow_guide(errands: 4).contains("Total: 2 moves, 1 double handled")
}

test "if no single move makes room, the guide has me unload the arrival" {
  var run = one_lane(3, ["Salt,NS,C2,,", "Rice,NS,C3,,"])
  expect run.press("").contains("Unload Oil at the dock.")
  expect run.follow_guide(errands: 1)
    .contains("There's no spot that the jack can reach. Press u to undo.")
}

test "the guide buries one departure when that's the way to get another out" {
  rows = ["Rice,NS,C1,,Mon 09:00", "Salt,NS,C2,,", "Tea,NS,E1,,Mon 09:00", "Oil,NS,E2,,"]
  var run = start(rows, two_lanes[..1] + two_lanes)
  offered = suggestions_on(run.follow_guide(errands: 1))
  expect not offered.is_empty()
  expect offered.all(line => line.contains("buries Rice") or line.contains("buries Tea"))
  expect run.follow_guide(errands: 9).contains("Total: 5 moves, 3 double handled")
}

test "u takes back the move that's under way, and then each one before it" {
  var run = start()
  opening = run.press("")
  stored = run.press(" \r \r{down}{up}")
  expect run.press(" {down}").contains("Take Rice to the dock.")
  expect run.press("u") == stored
  expect run.press("u") == opening
  expect run.press("u").contains("There's nothing to undo.")
}

test "a pallet that's put straight back leaves nothing to undo" {
  screen = screen_after("{to_first_lane}  u", ["a,NS,C2,,Mon 08:00"])
  expect screen.contains("0 moves") and screen.contains("There's nothing to undo.")
}

// Returns the heading, the plan and the schedule, which no passing notice changes.
fn above_status(screen: Str) -> List<Text> {
  lines = screen.lines()
  lines[..lines.size - status_rows - 1].map(line => copy line)
}

test "u always brings back the screen from before the last move that I began" (seed: u64) {
  var run = Run.of(random_or_crowded_room(seed), size: (100, 40))
  var rng = random.new(seed), earlier = List<(Rehearsal, Guide, List<Text>)>()
  for _ in 0..30 {
    kind = rng.below(4)
    if kind == 0 {
      // It's sometimes pressed in the middle of a walk.
      screen = run.press(if rng.below(2) == 0 { "u" } else { "\ru" })
      (rehearsal, guide, shown) = earlier.pop() else {
        expect screen.contains("There's nothing to undo.") and run.app.rehearsal.moves.is_empty()
        continue
      }

      expect run.app.rehearsal == rehearsal and run.app.outlook.guide == guide
      expect above_status(screen) == shown and not run.app.is_walking()
      continue
    }

    keys: Text = if kind == 1 {
      stray(run.app.rehearsal.room, edit rng).map(key_for).join("")
    } else {
      "\r"
    }

    _ = run.press(keys)
    run.app.finish_walk()
    before = (copy run.app.rehearsal, copy run.app.outlook.guide, above_status(run.press("")))
    _ = run.press(" ")
    if run.app.screen is :move_list { _ = run.press("m") }

    after = run.app.rehearsal
    if before.0.load is none and after.load is not none { earlier.push(before) }
    if before.0.load is not none and after.load is none and after.moves == before.0.moves {
      _ = earlier.pop()
    }
  }
}

test "the end of a day is announced, and the last job brings up the move list" {
  var run = start()
  expect run.press(" \r ").contains("Monday 11 January 2027 is done: 1 move, 0 double handled.")
  expect run.press("m").contains("NOT REHEARSED: 2 jobs")
  expect run.press("m{"\r ".repeat(4)}").contains("Total: 3 moves, 0 double handled")
  expect run.press("\x1b").contains("Every job is done.")
}

test "q asks first if there are moves that haven't been saved" {
  var run = start()
  expect run.press(" \r q").contains("Quit without saving") and not run.session.has_quit()
  expect not run.press("\x1b").contains("Quit without saving")

  _ = run.press("qy")
  expect run.session.has_quit()
}

test "the question before replacing a file has its whole name, however long" {
  var run = start()
  file = "{"lists/".repeat(each(0, 9, 30))}moves.txt"
  run.app.replacing = Replacement { output: :move_list, file, is_pallets_file: false }
  expect run.press("").words().list().join("").replace("│", "").contains("Replace{file}?")
}

test "the help and the line of keys fit an 80 by 24 terminal" {
  screen = screen_after("?")
  expect help.lines().all(line => screen.contains(line))
  expect screen.contains("--resume") and screen.contains("p           On the move list, save")
  expect screen_after("m").contains("s save  p save the stock  Esc back  q quit")
  expect screen_after("??").contains("? help  q quit")
}

test "whatever is typed, the warning is true and a crew can follow the moves" (seed: u64) {
  room = random_room(seed)
  keys: List<Str> = [up, down, right, left, "z", "x", " ", " ", "\r ", "\r ", "2", "3", "u", "mm"]
  var run = Run.of(room)
  for _ in 0..60 {
    _ = run.press(keys[Sim.below(keys.size)])
    now = run.app.rehearsal.room
    expected = if now.carried() is none { none } else { model.buried(now, model.jack_at(now.pose)) }
    expect run.app.preview.map(here => Set.of(here.buries)) == expected
  }

  crew.follow_list(room, run.app.rehearsal)
}

fn resumed(room: Room, list: Str, through: Size = 999) -> Run {
  Run.of_app(App.resume(replay(starts_of(room), list_reader.parse(list), through)))
}

fn resumed_sample(list: Str = week_list, rows: Str = sample_pallets, through: Size = 999) -> Run {
  resumed(room_with(sample_floor.lines(), rows.lines()[1..]), list, through)
}

// Returns what's between the heading and the line of keys.
fn Run.report(edit self) -> List<Text> {
  screen = @press("")
  lines = screen.lines()
  lines[1..lines.size - 1].filter_map(line => if line.is_blank() { none } else { copy line.trim() })
}

const escape = "\x1b"

test "a whole week is resumed with nothing to report, and nothing unsaved" {
  var run = resumed_sample(through: each(32, 99))
  expect run.report() == ["Resumed 32 of 32 moves."]
  expect run.press(escape).contains("Every job is done.")
  _ = run.press("q")
  expect run.session.has_quit()
}

test "resumed moves are counted and undone like any others" {
  var run = resumed_sample(through: 10)
  expect run.report() == ["Resumed 10 of 32 moves."]

  floor = run.press(escape)
  expect floor.contains("Tue 12 Jan 09:00") and floor.contains("10 moves, 1 double handled")

  undone = run.press("u")
  expect undone.contains("Mon 11 Jan 14:00") and undone.contains("9 moves, 1 double handled")
  expect undone.contains("Fetch Rice at C2 for the truck.")
  expect run.app.rehearsal.room.pallet_at(square("I8")).map(id => name(run.app, id)) == "Soap"
  expect run.press("q").contains("Quit without saving")

  _ = run.press(escape)
  _ = run.follow_guide(errands: 2)
  expect not run.app.has_unsaved_moves()
}

test "the guide takes a resumed week on to its end" {
  through = each(0, 8, 9, 31)
  var run = resumed_sample(through: through)
  expect run.report() == ["Resumed {through} of 32 moves."]
  _ = run.press(escape)
  expect run.follow_guide(errands: 64).contains("Total: 32 moves, 1 double handled")
}

test "resuming stops at a truck that's late" {
  rows = sample_pallets.replace("Juice,2-way,,2027-01-11 11:00", "Juice,2-way,,2027-01-11 15:00")
  var run = resumed_sample(rows: rows)
  expect run.report() == ["Resumed 5 of 32 moves.", "Move 6 (Juice) can't be made: it isn't due."]

  floor = run.press(escape)
  expect floor.contains("Mon 11 Jan 11:00") and floor.contains("Unload Wax at the dock.")
}

test "resumed moves get today's times" {
  var run = resumed_sample(rows: sample_pallets.replace("09:30", "10:30"))
  expect run.report() == ["Resumed 32 of 32 moves."]
  expect sheet(run.app.rehearsal) == week_list.replace("09:30", "10:30")
}

test "the report names what a resumed move buries by today's schedule" {
  rows = sample_pallets.replace("G8,,2027-01-15 09:00", "G8,,2027-01-12 15:00")
  var whole = resumed_sample(rows: rows), monday = resumed_sample(rows: rows, through: 10)
  expect whole.report() == [
    "Resumed 16 of 32 moves.",
    "Move 17 (Lids) can't be made: it isn't due.",
    "Move 1 (Cocoa at G7) buries Wine",
  ]

  expect monday.report() == ["Resumed 10 of 32 moves.", "Move 1 (Cocoa at G7) buries Wine"]
}

test "a move that I've retyped stands, even if it's in the way of a later one" {
  var lines = week_list.lines()
  lines[5] = "2 08:00 pasta truck c7, forks south"
  var run = resumed_sample(lines.join("\n"))
  expect run.report() == [
    "Resumed 4 of 32 moves.",
    "Move 5 (Oil) can't be made: the jack can't lift it from that side.",
    "Move 2 (Pasta at C7) buries Oil",
  ]
}

test "moves are counted afresh when I've deleted one" {
  var lines = week_list.lines()
  _ = lines.remove(12)
  var run = resumed_sample(lines.join("\n"))
  expect run.report() == [
    "Resumed 8 of 31 moves.",
    "Move 9 (Rice) can't be made: the jack can't lift it from that side.",
  ]
  expect run.press(escape).contains("Rice at C2 is due")
}

test "resuming stops at an arrival that I've listed out of turn" {
  var lines = week_list.lines()
  lines.swap(4, 5)
  var run = resumed_sample(lines.join("\n"))
  expect run.report() == [
    "Resumed 0 of 32 moves.",
    "Move 1 (Pasta) can't be made: it isn't due, since another pallet comes off the",
    "truck first.",
  ]
}

test "a mark on a move's number doesn't strike the move out" {
  marked = week_list.replace("  3  08:00  Honey", " #3  08:00  Honey")
  var run = resumed_sample(marked)
  expect marked != week_list and run.report() == ["Resumed 32 of 32 moves."]
}

test "the report says when a line isn't a move" {
  var run = resumed_sample("MOVE LIST\nCorn H3, forks north H3, forks north\nRum truck truck")
  expect run.report() == [
    "Resumed 1 of 2 moves.",
    "Move 2 (Rum) can't be made: there's no such pallet.",
    "Move 1 (Corn) puts it back as it was, so that isn't a move.",
  ]
}

test "I can scroll through every name in the report, even where one move's fill the screen" {
  depth = 40
  names = List.filled_by(depth, at => "{"P".repeat(60)}-{at.zero_pad(3)}")
  rows =
    List.filled_by(depth, at => "{names[at]},NS,C{at + 1},,Thu 08:00") + ["Oil,2-way,,Mon 08:00,"]
  room = room_with(List.filled(depth + 1, "##.#") + ["#---", "D---"], rows.map(row => row[..]))
  var run = resumed(room, "MOVE LIST\nOil truck C{depth + 1}, forks north")
  var seen = run.press("")
  key = each(down, page_down)
  for _ in 0..depth { seen.add(run.press(key)) }
  expect names.filter(it => not seen.contains(it)).is_empty()
}

test "u takes resumed moves back one at a time, and the guide plans from each" (seed: u64) {
  room = random_or_crowded_room(seed)
  var first = Run.of(room)
  _ = first.follow_guide(errands: 20)

  var run = resumed(room, sheet(first.app.rehearsal))
  _ = run.press(escape)
  moves = first.app.rehearsal.moves
  for count in reverse 0..=moves.size {
    now = run.app.rehearsal
    expect now.moves == moves[..count] and now.load is none
    expect run.app.outlook.guide == Guide.of(now)
    expect run.app.has_unsaved_moves() == (count < moves.size)
    expect run.press("u").contains("There's nothing to undo.") == (count == 0)
  }

  expect run.app.rehearsal.room.places == room.places
}
