// Helpers that the tests of several modules share.
//
// Five kinds of room are drawn from a seed: random, scattered, parted, crowded and deep. Some tests
// name a seed for the room that it gives, so a change to how one is drawn has to keep those rooms.
import random
import ./floor { Floor }
import ./geometry { Square, Step }
import ./pallets
import ./reach { Reach, route }
import ./rehearsal { Rehearsal }
import ./room { Room }
import ./start { Starts }

pub fn square(name: Str) -> Square { Square.from_name(name) else panic("that's a square") }

// The first line of any pallets file, including the stock that's saved.
pub const pallets_heading = "pallet,entry,spot,arrives,leaves\n"

// Each row is a line of the pallets file. "Mon 08:00" is short for that time on 2027-01-11.
pub fn room_with(plan: [Str], rows: [Str]) -> Room {
  var text = "{pallets_heading}{rows.join("\n")}"
  for offset, day in ["Mon", "Tue", "Wed", "Thu", "Fri"] {
    text = text.replace("{day} ", "2027-01-{11 + offset} ")
  }

  floor = Floor.parse(plan.join("\n"))
  Starts.of(floor, pallets.parse(text, floor)).best().room
}

table step_for(letter: Char) -> Step {
  'n'  => :move(:north)
  'e'  => :move(:east)
  's'  => :move(:south)
  'w'  => :move(:west)
  'l'  => :turn_left
  else => :turn_right
}

// Reads steps such as "nner".
pub fn steps_for(letters: Str) -> List<Step> { letters.char_list().map(step_for) }

// Two lanes, each two deep, at C1 and C2 and at E1 and E2. The dock is at A4.
pub const two_lanes: List<Str> = [
  "##.#.#",
  "##.#.#",
  "#-----",
  "D-----",
]

// Door parts two bays. The worker starts in the west one, with Tea, and Rice is in the east.
pub fn room_with_door(entry: Str) -> Room {
  rows: List<Str> = ["Door,{entry},D2,,", "Rice,4-way,F1,,Mon 08:00", "Tea,NS,B4,,Tue 08:00"]
  room_with(["#..#..#", "#.....#", "D..#..D", "#.#####"], rows)
}

pub const sample_floor: Str = embed "../sample/floor.txt"
pub const sample_pallets: Str = embed "../sample/pallets.csv"

// The list that's saved after following the guide through the sample's week.
pub const week_list: Str = embed "../test/week.txt"

// A small room with pillars, stock and arrivals in random places, and often two docks. There are
// few times, so that many jobs share one.
pub fn random_room(seed: u64) -> Room {
  var rng = random.new(seed)
  width = 4 + rng.below(4)
  height = 2 + rng.below(4)
  crowding = 1 + rng.below(5)
  times = ["Mon 08:00", "Mon 14:00", "Tue 08:00", "Wed 08:00", ""]
  var plan = List<Text>(), rows = List<Text>()
  for y in 0..height {
    var line: Text = if y == 0 { "D--" } else { "#" }
    while line.size < width {
      if rng.below(9) == 0 {
        line.add("#")
        continue
      }

      if rng.below(10) < crowding {
        name = Square { x: line.size, y }.name()
        rows.push("s{name},{["NS", "EW", "4-way"][rng.below(3)]},{name},,{times[rng.below(5)]}")
      }

      line.add(".")
    }

    if rng.below(8) == 0 { line.add("D") }
    plan.push(line)
  }

  for number in 0..1 + rng.below(5) {
    arrives = if number == 0 { 0 } else { rng.below(3) }
    leaves = arrives + 1 + rng.below(4 - arrives)
    rows.push("a{number},{["2-way", "4-way"][rng.below(2)]},,{times[arrives]},{times[leaves]}")
  }

  room_with(plan.map(line => line[..]), rows.map(row => row[..]))
}

// A small room whose docks, aisles and pillars can be anywhere, so that a dock may have floor or
// stock on any side. Arrivals and departures often share a time.
pub fn scattered_room(seed: u64) -> Room {
  var rng = random.new(seed)
  times = ["Mon 08:00", "Mon 14:00", "Tue 08:00", ""]
  marks = "#DDD----............"
  loop {
    width = 4 + rng.below(4)
    var plan = List<Text>(), rows = List<Text>()
    for y in 0..3 + rng.below(3) {
      var line = ""
      for x in 0..width {
        line.push(marks[rng.below(marks.size)])
        if line[x] == '.' and rng.below(3) == 0 {
          name = Square { x, y }.name()
          rows.push("s{name},{["NS", "EW", "4-way"][rng.below(3)]},{name},,{times[rng.below(4)]}")
        }
      }

      plan.push(line)
    }

    for at in 0..2 {
      rows.push("a{at},2-way,,{times[at]},{times[2 + rng.below(2)]}")
    }

    // The program refuses a room with no dock that a worker can stand at, so draw another.
    return room_with(plan.map(line => line[..]), rows.map(row => row[..])) catch _ { continue }
  }
}

// Two bays, each with a dock and a few spots, and between them a lane whose stock usually parts
// them. There may be no deliveries.
pub fn parted_room(seed: u64) -> Room {
  var rng = random.new(seed), rows = List<Text>()
  length = 2 + rng.below(7)
  times = ["Mon 09:00", "Mon 14:00", "Tue 08:00", "", "", ""]
  for x in 3..3 + length {
    if rng.below(6) == 0 { continue }
    name = Square { x, y: 0 }.name()
    rows.push("s{name},{["EW", "4-way"][rng.below(2)]},{name},,{times[rng.below(6)]}")
  }

  for number in 0..rng.below(4) {
    rows.push("a{number},4-way,,Mon 08:00,{times[rng.below(6)]}")
  }

  ends = ["###", "#.#", "#..", "...", "#--", "DD#"]
  wall = "#".repeat(length)
  plan = [
    "D--{".".repeat(length)}--D",
    "#--{wall}--#",
    "{ends[rng.below(6)]}{wall}{ends[rng.below(6)]}",
  ]

  room_with(plan.map(line => line[..]), rows.map(row => row[..]))
}

// A block of storage beside an aisle, mostly full and fullest at the back. Walls sometimes divide
// it into lanes. Most departures have to be dug out, often with little room to do it in.
pub fn crowded_room(seed: u64) -> Room {
  var rng = random.new(seed)
  width = 3 + rng.below(3)
  depth = 2 + rng.below(3)
  wall = if rng.below(3) == 0 { 2 + rng.below(2) } else { 0 }
  entries = ["NS", "NS", "4-way", "4-way", "4-way", "EW"]
  times = ["Mon 09:00", "Mon 14:00", "Tue 08:00", "", "", ""]
  var line = "#", rows = List<Text>()
  for x in 1..=width {
    line.add(if x == wall { "#" } else { "." })
    if x == wall { continue }
    for y in 0..max(rng.below(depth + 1), rng.below(depth + 1)) {
      name = Square { x, y }.name()
      rows.push("s{name},{entries[rng.below(6)]},{name},,{times[rng.below(6)]}")
    }
  }

  for number in 0..1 + rng.below(2) {
    rows.push("a{number},{["2-way", "4-way"][rng.below(2)]},,Mon 08:00,{times[1 + rng.below(3)]}")
  }

  plan = List.filled(depth, line) + ["#{"-".repeat(width)}", "D{"-".repeat(width)}"]
  room_with(plan.map(row => row[..]), rows.map(row => row[..]))
}

// A block of storage up to eight deep, with a few departures among pallets that stay. It's set in a
// plan of over 800 squares, mostly wall, where the guide's search is as short as it ever gets. So a
// dig is often planned a part at a time, and yet each search of the floor is quick.
//
// With a `bay`, that many columns of empty storage lie beyond a wall, on the same aisle.
pub fn deep_room(seed: u64, bay: Size = 0) -> Room {
  var rng = random.new(seed)
  width = 4 + rng.below(5)
  depth = 5 + rng.below(4)
  entries = ["NS", "NS", "4-way", "4-way", "4-way", "EW"]
  times = ["Mon 09:00", "Mon 09:00", "Mon 14:00", "Tue 08:00"]
  var rows = List<Text>()
  for x in 1..=width {
    for y in 0..max(rng.below(depth + 1), rng.below(depth + 1)) {
      name = Square { x, y }.name()
      leaves = if rng.below(4 + 3 * y) == 0 { times[rng.below(4)] } else { "" }
      rows.push("s{name},{entries[rng.below(6)]},{name},,{leaves}")
    }
  }

  for number in 0..rng.below(3) { rows.push("a{number},2-way,,{times[1 + rng.below(2)]},") }

  line = "#{".".repeat(width)}{if bay == 0 { "" } else { "#" }}{".".repeat(bay)}"
  aisle = "-".repeat(line.size - 1)
  plan = List.filled(depth, line) + ["#{aisle}", "D{aisle}", "#".repeat(101)]
  room_with(plan.map(row => row[..]), rows.map(row => row[..]))
}

// Runs the test twice, once with each. It leaves out the scattered, parted and deep rooms.
pub fn random_or_crowded_room(seed: u64) -> Room {
  if each(false, true) { crowded_room(seed) } else { random_room(seed) }
}

// A room of any kind, with as many more arrivals as it has empty spots, so that it fills up. They
// often share a time with a departure.
pub fn overbooked(room: Room, seed: u64) -> Room {
  var rng = random.new(seed), listed = copy room.pallets.value
  monday = Moment.from_seconds(1_799_625_600)
  stock = room.places.count(place => place is :standing(_))
  for number in stock..room.floor.squares(:storage).size {
    listed.push(pallets.Pallet {
      name: "more{number}",
      is_four_way: rng.below(2) == 0,
      origin: :arrives(monday + [8h, 8h, 9h, 14h][rng.below(4)]),
      leaves: if rng.below(2) == 0 { none } else { monday + [32h, 56h][rng.below(2)] },
    })
  }

  Starts.of(room.floor.value, listed).best().room
}

// Puts the first arrival in the list on the jack.
pub fn loaded(take room: Room) -> Room {
  room.receive(room.places.find(:expected) else panic("there's an arrival"))
  room
}

pub fn starts_of(room: Room) -> Starts { Starts.of(room.floor.value, room.pallets.value) }

pub fn rehearsal_of(room: Room) -> Rehearsal { starts_of(room).best() }

// Takes steps as `steps_for` reads them. A + picks a pallet up, and a - puts it down.
pub fn play(edit rehearsal: Rehearsal, letters: Str) {
  for letter in letters.chars {
    match letter {
      '+' => rehearsal.pick_up()
      '-' => rehearsal.put_down()
      ' ' => {}
      else => rehearsal.drive(step_for(letter))
    }
  }
}

// Returns the steps to some place where Space might do something, whatever the guide would say. A
// loaded jack often comes back to the square that it's on, perhaps from another side.
pub fn stray(room: Room, edit rng: random.Rng) -> List<Step> {
  is_loaded = room.carried() is not none
  kind = rng.below(3)
  goals = Reach.of(room).poses().filter(pose => {
    if kind == 0 { return room.floor.tile(pose.forks) is :dock }
    if not is_loaded { return room.pallet_at(pose.ahead()) is not none }
    if kind == 1 { pose.forks == room.pose.forks } else { room.floor.tile(pose.forks) is :storage }
  })

  goal = rng.choice(goals) else return []
  route(room, pose => pose == goal) else panic("it's within reach")
}

// Picks a pallet up or puts it down, and returns whether that was allowed. It expects a refusal to
// change nothing.
pub fn try_jack(edit rehearsal: Rehearsal) -> Bool {
  before = copy rehearsal
  {
    if rehearsal.load is none { rehearsal.pick_up() } else { rehearsal.put_down() }
  } catch _ {
    expect rehearsal == before
    return false
  }

  true
}

// Strays, and tries the jack there. Returns whether a pallet was picked up or put down.
pub fn go_astray(edit rehearsal: Rehearsal, edit rng: random.Rng) -> Bool {
  rehearsal.drive_along(stray(rehearsal.room, edit rng))
  try_jack(edit rehearsal)
}
