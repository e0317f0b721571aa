// These tests run the real main on a fake terminal. Time is simulated, so waiting takes no time.
import file_details
import random
import sockets { FakeSignals }
import system { FakeDisk, FakeEnv, FakeLog, FakeStdin, FakeStdout }
import tasks
import unix { FakeTerminal }
import ./fixtures { pallets_heading, sample_floor, sample_pallets, two_lanes, week_list }

fn disk_with_inputs() -> FakeDisk {
  var disk = FakeDisk.new()
  disk.files["floor.txt"] = copy "D--..\n#--..\n".bytes
  disk.files["pallets.csv"] = copy """
    pallet,entry,spot,arrives,leaves
    Rice,EW,E1,,2027-01-12 08:00
    Oil,2-way,,2027-01-11 08:00,
    """.bytes
  disk
}

with Env = FakeEnv { vars: Map(), arguments: ["floor.txt", "pallets.csv"] },
  Fs, Disk, FileInfo, FileControl = disk_with_inputs(),
  Log = FakeLog.new(),
  Signals = FakeSignals.new(),
  Stdin = FakeStdin { input: [], stays_open: true },
  Stdout, Console = FakeStdout.new(),
  Terminal = FakeTerminal.new()

test "q quits, and the terminal is put back" {
  // If the q were lost, the program would rightly keep running.
  run_as_written()
  Stdin.after(2s, "q")
  expect main() == 0 and Terminal.mode is :normal
  expect Stdout.out.contains("The Buried Pallet")
}

test "Ctrl-C isn't a success" {
  run_as_written()
  Stdin.after(1s, "\x03")
  expect main() == 130
}

test "the terminal is put back after SIGTERM" {
  run_as_written()  // If the signal were lost, the program would rightly keep running.
  Signals.after(1s, :term)
  _ = main()
  expect Terminal.mode is :normal and Signals.exit_signal == :term
}

test "it says so if there's no terminal" {
  Terminal.attached = false
  expect main() == 1 and Log.lines.any(line => line.contains("can't use the terminal"))
}

fn complaint_about(file: Str, contents: Str?) -> Text {
  run_as_written()
  if contents is some(text) {
    Fs.files[file] = copy text.bytes
  } else {
    _ = Fs.files.swap_remove(file)
  }

  expect main() == 2 and Stdout.out.is_empty()
  Log.lines.join("\n")
}

test "a mistake in the plan is reported with its line" {
  expect complaint_about("floor.txt", "D-\n-x").starts_with("buried-pallet: floor.txt: line 2: 'x'")
}

test "a mistake in the pallets is reported with its line" {
  expect complaint_about("pallets.csv", "{pallets_heading}a,NS,B1,,")
    == "buried-pallet: pallets.csv: line 2: B1 isn't a storage square on the plan"
}

test "ditto marks are refused with their line, where they'd swallow a row" {
  Fs.files["floor.txt"] = two_lanes.join("\n").into_bytes()
  rows = [
    ("pallet,entry,spot,arrives,leaves", "note"),
    ("Tea,NS,E1,,", "fragile"),
    ("Salt,NS,E2,,", `"`),
    ("Rice,NS,C1,,2027-01-12 08:00", `"`),
    ("Oil,2-way,,2027-01-11 08:00,", ""),
  ]

  is_first = each(false, true)
  lines = rows.map(((row, note)) => if is_first { "{note},{row}" } else { "{row},{note}" })
  Stdin.after(1s, "q")
  complaint = complaint_about("pallets.csv", lines.join("\n"))
  expect complaint.contains("pallets.csv: line 3: ") and complaint.contains("ditto mark")
}

test "stock that leaves the worker nowhere to start is refused" {
  Fs.files["floor.txt"] = copy "D..".bytes
  expect complaint_about("pallets.csv", "{pallets_heading}Salt,NS,B1,,")
    == "buried-pallet: the stock leaves no room for the worker at any dock"
}

test "a missing file is reported" {
  expect complaint_about("pallets.csv", none).contains("pallets.csv: no such file")
}

test "a damaged sample is either rehearsed or refused with a message" (
  in_floor: Bool,
  place: u16,
  damage: u8?,
) {
  run_as_written()
  var floor = copy sample_floor.bytes, rows = copy sample_pallets.bytes
  edit file = if in_floor { floor } else { rows }
  at = Int(place) % file.size
  if damage is some(byte) { file[at] = byte } else { file.truncate(at) }

  Fs.files["floor.txt"] = floor
  Fs.files["pallets.csv"] = rows
  Stdin.after(1s, "q")
  code = main()
  expect (code, Log.lines.size, Stdout.out.contains("The Buried Pallet")) is (0, 0, true)
    | (2, 1, false)
}

// Unloads the oil, and stores it where the program suggests.
const one_move = " \r "

test "s saves the move list" {
  run_as_written()
  Stdin.after(1s, "{one_move}msq")
  expect main() == 0 and not Stdout.out.contains("MOVE LIST")
  expect Fs.files["moves.txt"].contains("Total: 1 move, 0 double handled\nNOT REHEARSED: 1 job")
}

test "moves that weren't saved are printed at the end, and the last list is left alone" {
  run_as_written()
  Fs.files["moves.txt"] = copy "yesterday's".bytes
  Stdin.after(1s, "{one_move}s")  // This s does nothing, since the list isn't showing.
  match each("quit", "Ctrl-C", "signal") {
    "quit" => Stdin.after(2s, "qy")
    "Ctrl-C" => Stdin.after(2s, "\x03")
    else => Signals.after(2s, :term)
  }

  _ = main()
  expect Stdout.out.contains("Total: 1 move") and Fs.files["moves.txt"] == "yesterday's"
}

// Types each after the one before has been dealt with, so that Esc isn't read as Alt.
fn type_in_turn(keys: [Str]) {
  for at, key in keys { Stdin.after(1s * (at + 1), key) }
}

const escape = "\x1b"
const ctrl_c = "\x03"

test "s asks before it replaces a list from an earlier run, and Esc leaves that alone" {
  run_as_written()
  Fs.files["moves.txt"] = copy "old".bytes
  type_in_turn(["{one_move}ms", escape, "q", "y"])
  expect main() == 0 and Fs.files["moves.txt"] == "old"
  expect Stdout.out.contains("Replace moves.txt?") and Stdout.out.contains("Quit without saving")
}

test "y replaces the earlier list, and after that s doesn't ask" {
  run_as_written()
  Fs.files["moves.txt"] = copy "old".bytes
  (more, total) = each(("", "Total: 0 moves"), ("m{one_move}ms", "Total: 1 move"))
  type_in_turn(["ms", escape, "sy", more, "q"])
  expect main() == 0 and Fs.files["moves.txt"].contains(total)
}

test "whatever is typed, each earlier file is replaced just when I've said yes to that one" (
  seed: u64,
) {
  run_as_written()
  out = each("moves.txt", "lists/week.txt")
  if out != "moves.txt" { Env.arguments = ["floor.txt", "pallets.csv", "--out", out] }
  for file in [out, "stock.csv"] { Fs.files[file] = copy "old".bytes }

  has_moved = each(true, false)
  var rng = random.new(seed), keys: List<Str> = [if has_moved { one_move } else { "" }, "m"]
  var is_listing = true, asked: Str? = none, agreed = Set<Text>()
  for _ in 0..rng.below(40) {
    key = ["m", "m", "s", "s", "p", "p", "y", "y", "n", escape, "\t"][rng.below(11)]
    keys.push(key)
    if asked is some(file) {
      if key == "y" { agreed.add(file) }
      if key == "y" or key == escape { asked = none }
    } else if key == "m" or key == escape {
      is_listing = key == "m" and not is_listing
    } else if is_listing and key is "s" | "p" {
      file = if key == "s" { out } else { "stock.csv" }
      if not agreed.has(file) { asked = file }
    }
  }

  type_in_turn(keys + [ctrl_c])
  expect main() == 130
  for (file, beginning) in [(out, "MOVE LIST"), ("stock.csv", pallets_heading)] {
    expect if agreed.has(file) {
      Fs.files[file].starts_with(beginning)
    } else {
      Fs.files[file] == "old"
    }
  }

  expect Fs.files[out].contains("Total: 1 move") == (has_moved and agreed.has(out))

  // The list is printed just if it's unsaved.
  expect (printed_list() is not none) == (has_moved and not agreed.has(out))
}

// Returns the list that was printed when the program ended.
fn printed_list() -> Text? {
  at = try Stdout.out.find_bytes("MOVE LIST\n")
  Stdout.out[at..].utf8_lossy()
}

test "a hang-up or SIGTERM puts what's unsaved in a new file, and nothing else does" (seed: u64) {
  run_as_written()
  var rng = random.new(seed), keys = List<Str>()
  for ending in ["", ".unsaved-1", ".unsaved-2", ".unsaved-3"] {
    if rng.below(2) == 0 { Fs.files["moves.txt{ending}"] = copy "old".bytes }
  }

  // These can leave a pallet on the jack, any screen showing, or a question open.
  for _ in 0..rng.below(10) {
    keys.push([one_move, "\r ", "\r", "u", "m", "ms", "?", "q", escape][rng.below(9)])
  }

  var expected = copy Fs.files
  ending = each("hang-up", "SIGTERM", "SIGINT", "Ctrl-C", "quit")
  type_in_turn([one_move] + keys)
  match ending {
    "hang-up" => Signals.after(20s, :hup)
    "SIGTERM" => Signals.after(20s, :term)
    "SIGINT" => Signals.after(20s, :int)
    "Ctrl-C" => Stdin.after(20s, ctrl_c)
    else => {
      Stdin.after(20s, escape)
      Stdin.after(21s, "qy")
    }
  }

  _ = main()
  if not expected.has("moves.txt") and Fs.files.get("moves.txt") is some(saved) {
    expected["moves.txt"] = saved
  }

  if ending is "hang-up" | "SIGTERM" and printed_list() is some(list) {
    names = List.filled_by(4, at => "moves.txt.unsaved-{at + 1}")
    expected[names.first_where(name => not expected.has(name)) else panic("the last is free")] =
      list.into_bytes()
  }

  expect Fs.files == expected
}

test "unsaved moves go in the working folder, under the last part of the output file's path" {
  run_as_written()
  (out, name) = each(
    ("lists/monday.txt", "monday.txt"),
    ("/lists/../monday.txt", "monday.txt"),
    ("lists/monday/", "monday"),
  )

  Env.arguments = ["floor.txt", "pallets.csv", "--out", out]
  Stdin.after(1s, one_move)
  Signals.after(2s, :hup)
  _ = main()
  expect Fs.files.keys() == ["floor.txt", "pallets.csv", "{name}.unsaved-1"]
}

test "the list is still printed if its new file can't be written" {
  run_as_written()
  Fs.free_bytes = 0
  Stdin.after(1s, one_move)
  Signals.after(2s, each(:hup, :term))
  _ = main()
  expect printed_list() is some(list) and list.contains("Total: 1 move")
  expect Fs.files == disk_with_inputs().files and Log.lines.any(line => line.contains("not saved"))
}

test "a save that fails says so, and the moves still count as unsaved" {
  run_as_written()
  Fs.free_bytes = 0
  Stdin.after(1s, "{one_move}ms")
  Stdin.after(2s, "qy")
  expect main() == 0 and Stdout.out.contains("Not saved") and Stdout.out.contains("Total: 1 move")
}

test "the move list can't be saved over an input" {
  run_as_written()
  Env.arguments = ["floor.txt", "pallets.csv", "--out", each("floor.txt", "./pallets.csv")]
  expect main() == 2 and Log.lines.any(line => line.contains("would overwrite"))
}

// Puts the sample and its week.txt on the disk.
fn use_sample(options: Str) {
  run_as_written()
  Fs.files["floor.txt"] = copy sample_floor.bytes
  Fs.files["pallets.csv"] = copy sample_pallets.bytes
  Fs.files["week.txt"] = copy week_list.bytes
  Env.arguments = "floor.txt pallets.csv {options}".words().map(word => copy word)
}

test "the resumed file can be the output, and s asks before replacing it" {
  use_sample("--resume moves.txt")
  Fs.files["moves.txt"] = week_list.replace("\n", each("\n", "\r\n")).into_bytes()
  before = copy Fs.files["moves.txt"]
  answer = each("y", escape)
  type_in_turn([escape, "ms", answer, "q"])
  expect main() == 0 and printed_list() is none
  expect Stdout.out.contains("Resumed 32 of 32 moves.")
    and Stdout.out.contains("Replace moves.txt?")
  expect if answer == "y" {
    Fs.files["moves.txt"] == week_list
  } else {
    Fs.files["moves.txt"] == before
  }
}

test "--through says how many moves to make, and may be more than the list holds" {
  (through, made) = each(("0", 0), ("10", 10), ("99", 32), ("99999999999999999999999", 32))
  use_sample("--resume week.txt --through {through}")
  Stdin.after(1s, "q")
  expect main() == 0 and Stdout.out.contains("Resumed {made} of 32 moves.")
}

test "a list with no moves is resumed as a fresh start, with nothing unsaved" {
  use_sample("--resume empty.txt")
  Fs.files["empty.txt"] = copy "MOVE LIST".bytes
  before = copy Fs.files
  type_in_turn([escape, "q"])
  expect main() == 0 and Stdout.out.contains("Resumed 0 of 0 moves.")
  expect Stdout.out.contains("Unload Cocoa") and not Stdout.out.contains("Quit without saving")
  expect Fs.files == before and printed_list() is none
}

test "a bad --through or a bad list is refused before the rehearsal starts" {
  (options, message) = each(
    ("--through 3", "--through needs --resume"),
    ("--resume week.txt --through -1", "whole number"),
    ("--resume week.txt --through 1.5", "whole number"),
    ("--resume week.txt --through=", "whole number"),
    ("--resume gone.txt", "gone.txt: no such file"),
    ("--resume pallets.csv", "pallets.csv: a move list has to begin with MOVE LIST"),
    ("--resume bad.txt", "bad.txt: line 5: "),
    ("--resume bad.txt --through 0", "bad.txt: line 5: "),
    ("--resume bytes.txt", "bytes.txt: "),
  )

  use_sample(options)
  Fs.files["bad.txt"] = week_list.replace("G7, forks south", "G7, forks sideways").into_bytes()
  Fs.files["bytes.txt"] = concat(["MOVE LIST\n", [0xff]])
  expect main() == 2 and Stdout.out.is_empty() and Log.lines.any(line => line.contains(message))
}

test "a resumed run has nothing unsaved until its moves differ from those resumed, or from a save" {
  use_sample("--resume week.txt --through 10")
  move = "\r \r "
  (keys, unsaved) = each(
    ("", ""),
    ("\r ", ""),
    ("{move}u", ""),
    ("u{move}", ""),
    ("{move}ms", ""),
    ("u", "Total: 9 moves"),
    (move, "Total: 11 moves"),
    ("{move}msmu", "Total: 10 moves"),
  )

  type_in_turn([escape, keys])
  Signals.after(20s, :hup)
  _ = main()
  expect match Fs.files.get("moves.txt.unsaved-1") {
    some(list) => not unsaved.is_empty() and list.contains(unsaved)
    none => unsaved.is_empty()
  }

  expect Fs.files["week.txt"] == week_list
}

test "a damaged list is either resumed or refused with a message" (place: u16, damage: u8?) {
  use_sample("--resume week.txt")
  edit file = Fs.files["week.txt"]
  at = Int(place) % file.size
  if damage is some(byte) { file[at] = byte } else { file.truncate(at) }

  Stdin.after(1s, "q")
  code = main()
  expect (code, Log.lines.size, Stdout.out.contains("Resumed ")) is (0, 0, true) | (2, 1, false)
}

fn stock_rows() -> List<Text> {
  text = Fs.files["stock.csv"].utf8_lossy()
  expect text.starts_with(pallets_heading)
  text.lines()[1..].map(line => copy line)
}

test "p saves the stock from the move list, and before any move that's the pallets file" {
  use_sample("")
  type_in_turn(["mp", "q"])
  expect main() == 0 and Fs.files["stock.csv"] == sample_pallets
  expect Stdout.out.contains("The stock is saved in stock.csv.")
}

test "p does nothing on the floor, in the help or the report, or behind a question" {
  use_sample("--resume week.txt --through 1")
  before = copy Fs.files
  type_in_turn(["p", escape, "p", "?p", escape, "umqp", "y"])
  expect main() == 0 and Fs.files == before
}

test "after the whole week the stock is what stays, and the moves are still unsaved" {
  use_sample("")
  type_in_turn(["\r ".repeat(64), "p", "q", "y"])
  expect main() == 0 and Stdout.out.contains("Quit without saving")
  expect not Fs.files.has("moves.txt") and Fs.files["stock.csv"] == """
    pallet,entry,spot,arrives,leaves
    Salt,NS,B2,,
    Paper,NS,F2,,
    Tins,NS,J2,,
    Bags,NS,J3,,
    Wax,4-way,J4,,
    Foil,4-way,I2,,

    """
}

fn expect_stock_after_ten_moves() {
  rows = stock_rows()
  expect rows.size == 24
  expect not rows.any(row => row.cut(',').0 is "Rice" | "Corn" | "Oil" | "Milk")
  expect rows[3] == "Soap,NS,I8,,2027-01-15 09:00" and rows[15] == "Cocoa,NS,G7,,2027-01-14 10:00"
  expect rows[23] == "Malt,2-way,,2027-01-13 13:00,2027-01-15 09:00"
}

test "the rest of a week can be rehearsed from the stock that's saved after resuming" {
  use_sample("--resume week.txt --through 10")
  type_in_turn([escape, "mp", "q"])
  expect main() == 0
  expect_stock_after_ten_moves()

  Stdout.out.clear()
  Env.arguments = ["floor.txt", "stock.csv"]
  type_in_turn(["\r ".repeat(44), "sq"])
  expect main() == 0 and Stdout.out.contains("Tue 12 Jan 09:00") and Stdout.out.contains("0 moves")
  expect Fs.files["moves.txt"].ends_with("Total: 22 moves, 0 double handled\n")
}

test "p again brings the stock up to date, without asking" {
  use_sample("--resume week.txt --through 10")
  type_in_turn([escape, "mp", escape, "uump", ctrl_c])
  _ = main()
  rows = stock_rows()
  expect rows.size == 25
  expect rows[3..5] == ["Rice,NS,C2,,2027-01-11 14:00", "Soap,NS,C3,,2027-01-15 09:00"]
}

test "the stock has my names, and the program's own columns and spelling" {
  run_as_written()
  Fs.files["floor.txt"] = copy "D--..\nD--..\n".bytes
  Fs.files["pallets.csv"] = copy """
    customer,pallet,entry,spot,arrives,leaves
    Acme,"Nuts, 5"" bags",2-WAY,,2027-01-11 8:00,2027-01-18 9:30
    Acme,Tea,ew,e2,,
    """.bytes
  type_in_turn(["\r \r mp", ctrl_c])
  _ = main()
  expect stock_rows() == [`"Nuts, 5"" bags",EW,D2,,2027-01-18 09:30`, "Tea,EW,E2,,"]
}

test "only p writes the stock, and a hang-up still keeps the moves" {
  use_sample("")
  last_key = each("p", "")
  type_in_turn(["\r ".repeat(20), "m{last_key}"])
  Signals.after(20s, :hup)
  _ = main()
  expect Fs.files["moves.txt.unsaved-1"].contains("Total: 10 moves")
  if last_key == "p" {
    expect_stock_after_ten_moves()
  } else {
    expect not Fs.files.has("stock.csv")
  }
}

test "a pallet on the jack is saved as it was before it was picked up" {
  run_as_written()
  (keys, oil) = each((" \r", "Oil,2-way,,2027-01-11 08:00,"), ("{one_move}\r \r", "Oil,EW,E2,,"))

  type_in_turn([keys, "mp", ctrl_c])
  _ = main()
  expect stock_rows() == ["Rice,EW,E1,,2027-01-12 08:00", oil]
}

test "if the stock can't be written the screen says why, and the rehearsal goes on" {
  run_as_written()
  Fs.free_bytes = 0
  type_in_turn(["mp", "m{one_move}", "qy"])
  expect main() == 0 and Stdout.out.contains("Not saved: ") and Stdout.out.contains("full")
  expect Stdout.out.contains("Total: 1 move") and Fs.files == disk_with_inputs().files
}

test "the question before replacing the stock says if that's this run's pallets file" {
  run_as_written()
  before = copy Fs.files["pallets.csv"]
  Fs.files["stock.csv"] = before
  (input, answer) = (each("pallets.csv", "./stock.csv"), each("y", escape))
  Env.arguments = ["floor.txt", input]
  type_in_turn(["{one_move}mp", answer, ctrl_c])
  _ = main()
  expect Stdout.out.contains("Replace stock.csv?")
  expect Stdout.out.contains("this run's pallets file") == (input == "./stock.csv")
  expect if answer == "y" {
    stock_rows().has("Oil,EW,E2,,")
  } else {
    Fs.files["stock.csv"] == before
  }
}

test "the stock is never saved over the floor plan" {
  run_as_written()
  Fs.files["stock.csv"] = Fs.files["floor.txt"]
  Env.arguments = ["./stock.csv", "pallets.csv"]
  type_in_turn(["mp", "y", "q"])
  expect main() == 0 and Fs.files["stock.csv"] == Fs.files["floor.txt"]
  expect Stdout.out.contains("Not saved: the stock would overwrite the floor plan")
}

test "the stock is never saved over the list that this run saved" {
  run_as_written()
  Env.arguments = ["floor.txt", "pallets.csv", "--out", "./stock.csv"]
  type_in_turn(["{one_move}m", each("s", "psy"), "p", "y", "q"])
  expect main() == 0 and Fs.files["stock.csv"].contains("Total: 1 move")
  expect Stdout.out.contains("Not saved: the stock would overwrite the move list")
}

test "if saving fails after a yes, p asks again" {
  run_as_written()
  Fs.files["stock.csv"] = copy "old".bytes
  Fs.free_bytes = 0
  type_in_turn(["mp", "y", "p", ctrl_c])
  _ = main()
  (_, some(after)) = Stdout.out.cut_bytes("Not saved: ") else panic("it says that it failed")
  expect after.contains("Replace stock.csv?") and Fs.files["stock.csv"] == "old"
}

// Runs the program while `supervisor` types, and changes files in another window.
fn run_beside(supervisor: fn()) {
  _ = tasks.all(
    () => {
      supervisor()
      _ = press(ctrl_c)
    },
    () => main(),
  )
}

// Returns what's drawn in answer to these keys.
fn press(keys: Str) -> Text {
  before = Stdout.out.size
  Stdin.after(0s, keys)

  // The fake wakes a read only for what was scheduled when it began, so this is for the next keys.
  Stdin.after(1500ms, "")
  _ = tasks.sleep(1s)
  Stdout.out[before..].utf8_lossy()
}

test "a second p asks before it replaces a row that I've added" {
  use_sample("")
  run_beside(() => {
    _ = press("{"\r ".repeat(64)}p")
    saved = io.read_text("stock.csv")
    edited = "{saved}Jam,2-way,,2027-01-18 08:00,2027-01-20 14:00\n"
    io.save("stock.csv", edited)
    expect press("p").contains("Replace stock.csv?")
    _ = press(escape)
    expect io.read_text("stock.csv") == edited

    _ = press("py")
    expect io.read_text("stock.csv") == saved and stock_rows().size == 6
    expect not press("p").contains("Replace")

    io.remove("stock.csv")
    expect not press("p").contains("Replace") and io.read_text("stock.csv") == saved
  })
}

test "a second s asks before it replaces an older file, or a list that I've changed" {
  use_sample("")
  other = each("old", week_list.replace("G7", "G8"))
  run_beside(() => {
    _ = press("{"\r ".repeat(64)}s")
    expect io.read_text("moves.txt") == week_list

    io.save("other.txt", other)
    io.rename("other.txt", "moves.txt")
    expect press("s").contains("Replace moves.txt?")
    _ = press(escape)
    expect io.read_text("moves.txt") == other
  })
}

test "s and p each go by what they last saved themselves, even in the same file" {
  use_sample("--out stock.csv")
  run_beside(() => {
    asked = press("mps")
    expect asked.contains("Save the move list") and asked.contains("Replace stock.csv?")
    _ = press(escape)
    expect io.read_text("stock.csv") == sample_pallets

    first_saved = io.stat("stock.csv")
    expect not press("p").contains("Replace") and io.read_text("stock.csv") == sample_pallets
    expect io.stat("stock.csv") != first_saved
  })
}

// Does something to a file, as I might in another window. `versions` is all that has been saved.
fn meddle(file: Str, versions: [List<u8>], edit rng: random.Rng) {
  var contents = copy Fs.files.get(file) else []
  io.remove("./{file}")
  match rng.below(7) {
    0 => return
    1 => contents.extend("Jam\n")
    2 => contents.truncate(rng.below(contents.size + 1))
    3 if not contents.is_empty() =>
      contents[rng.below(contents.size)] = [u8('x'), 0xff][rng.below(2)]
    4 | 5 => contents = copy rng.choice(versions) else []
    else => {}
  }

  io.save("./{file}", contents)
}

test "whatever I do to the files, a save asks just if it would replace what it didn't last write" (
  seed: u64,
) {
  run_as_written()
  var rng = random.new(seed), last_saved = Map<Text, List<u8>>(), versions = List<List<u8>>()
  var moves = 0
  run_beside(() => {
    _ = press("m")
    for _ in 0..20 {
      (key, file) = [("s", "moves.txt"), ("p", "stock.csv")][rng.below(2)]
      if rng.below(2) == 0 { meddle(file, versions, edit rng) }
      if rng.below(3) == 0 {
        _ = press(if moves == 0 { "m{one_move}m" } else { "mum" })
        moves = 1 - moves
      }

      before = copy Fs.files
      should_ask = before.has(file) and before.get(file) != last_saved.get(file)
      expect press(key).contains("Replace {file}?") == should_ask
      if should_ask {
        answer = ["y", escape][rng.below(2)]
        expect Fs.files == before
        _ = press(answer)
        if answer == escape {
          expect Fs.files == before
          continue
        }
      }

      saved = copy Fs.files[file]
      expect saved.contains(
        if key == "s" { "Total: {moves} move" } else { ["Oil,2-way", "Oil,EW"][moves] }
      )
      last_saved[file] = saved
      versions.push(saved)
    }
  })
}

test "a save asks if the file can't be read any more" {
  run_as_written()
  (key, file) = each(("s", "moves.txt"), ("p", "stock.csv"))
  run_beside(() => {
    _ = press("m{key}")
    match each("write-only", "folder", "pipe") {
      "write-only" => file_details.chmod("./{file}", 0o200)
      "folder" => {
        io.remove("./{file}")
        io.make_folders("./{file}")
      }
      else => {
        io.remove("./{file}")
        file_details.make_pipe("./{file}", 0o600)
      }
    }

    expect press(key).contains("Replace {file}?")
  })
}

// Follows the guide, saves the list, and sets up a run that resumes it with other pallets.
fn save_then_change(plan: [Str], before: [Str], after: [Str], options: [Str] = []) {
  run_as_written()
  Fs.files["floor.txt"] = plan.join("\n").into_bytes()
  Fs.files["pallets.csv"] = concat([pallets_heading, before.join("\n")])
  Stdin.after(1s, "{"\r ".repeat(6)}sq")
  expect main() == 0

  Stdout.out.clear()
  Fs.files["pallets.csv"] = concat([pallets_heading, after.join("\n")])
  for option in options { Env.arguments.push(option) }
}

fn change_the_east_bay(options: [Str]) {
  west: List<Str> = ["Tea,NS,B1,,2027-01-11 09:00", "Rice,NS,C1,,2027-01-11 10:00"]
  save_then_change(
    ["#...#...#", "D---#---D", "D---#---D"],
    before: west + ["Oil,NS,G1,,", "Salt,NS,H1,,"],
    after: west + [
      "Oil,NS,G1,,2027-01-12 09:00",
      "Salt,NS,H1,,2027-01-12 09:00",
      "Jam,NS,F1,,2027-01-12 09:00",
    ],
    options: options,
  )
}

test "a list is resumed in its own bay, whatever --through says, when the other bay has changed" {
  (through, made, errand) = each(
    ("99", 2, "Oil at G1 is due, but the jack can't get to"),
    ("1", 1, "Fetch Rice at C1"),
    ("0", 0, "Fetch Tea at B1"),
  )

  change_the_east_bay(["--resume", "moves.txt", "--through", through])
  type_in_turn([escape, "q"])
  expect main() == 0 and Stdout.out.contains("Resumed {made} of 2 moves.")
  expect Stdout.out.contains(errand)
}

test "without --resume, the worker starts in the bay that now has more departures" {
  change_the_east_bay([])
  Stdin.after(1s, "q")
  expect main() == 0 and Stdout.out.contains("Tea at B1 is due, but the jack can't get to")
}

test "a list that begins by unloading is resumed in its own bay" {
  rows: List<Str> = [
    "Tea,4-way,,2027-01-11 08:00,",
    "Oil,4-way,,2027-01-11 08:00,",
    "Salt,4-way,,2027-01-11 08:00,",
  ]

  save_then_change(
    ["D--..#..--D", "#--..#..--#", "#--..######"],
    before: rows,
    after: rows + ["Wax,4-way,G1,,2027-01-15 09:00"],
    options: ["--resume", "moves.txt"],
  )

  expect list_reader.parse(Fs.files["moves.txt"].utf8_lossy())
      .map(move => if move.to is :floor(pose) { pose.forks.name() } else { "truck" })
    == ["E3", "D3", "E2"]

  Stdin.after(1s, "q")
  expect main() == 0 and Stdout.out.contains("Resumed 3 of 3 moves.")
}

test "the warning is drawn before the pallet goes down, even if the keys all come at once" {
  run_as_written()
  Fs.files["floor.txt"] = copy "#.#\n#.#\n#.#\n#.#\n#--\nD--\n".bytes
  Fs.files["pallets.csv"] = copy """
    pallet,entry,spot,arrives,leaves
    Sugar,NS,B1,,2027-01-14 08:00
    Flour,NS,B2,,2027-01-13 08:00
    Rice,NS,B3,,2027-01-12 08:00
    Wax,4-way,,2027-01-11 08:00,
    """.bytes

  (up, right) = ("\x1b[A", "\x1b[C")
  type_in_turn([each(" \r  ", " \r\r ", " \rmm ", " {right}{up}x{up} "), ctrl_c])
  _ = main()
  (before, some(_)) = Stdout.out.cut_bytes("1 move") else panic("the pallet went down")
  expect before.contains("At B4 it would bury 3 shipments")
  expect ["Rice", "Flour", "Sugar"].all(name => before.contains("{name} ("))
}
