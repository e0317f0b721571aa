import random
import ./fixtures { square, week_list }

fn on_floor(name: Str, facing: Direction) -> End { :floor(Pose { forks: square(name), facing }) }

test "a saved list is read as its moves, in the order of their lines" {
  moves = parse(week_list)
  expect moves.size == 32
  expect moves[0] == Listed { name: "Cocoa", from: :truck, to: on_floor("G7", :south) }
  expect moves[8]
    == Listed { name: "Soap", from: on_floor("C3", :north), to: on_floor("I8", :south) }
  expect moves[31] == Listed { name: "Malt", from: on_floor("I3", :north), to: :truck }
}

test "only a move's pallet, From and To matter" {
  line = each(
    "2 08:00 Brown rice truck c7, forks south",
    "\t99\t8:00\tBrown rice\tTRUCK\tC7 ,  FORKS\u{a0}SOUTH  Double  Handling ",
    "2a --:-- Brown rice truck C7,forks south",
    "2. Brown rice truck C7, forks south",
    "08:00 Brown rice truck C7, forks south",
    " Brown rice truck C7, forks south",
  )

  expect parse("MOVE LIST\n{line}")
    == [Listed { name: "Brown rice", from: :truck, to: on_floor("C7", :south) }]
}

test "a pallet's name can look like any other part of the list" {
  name = each("truck", "7", "7 08:00", "DOUBLE HANDLING", "B2, forks north", "Total: 3", "a  b")
  expect parse("MOVE LIST\n1  08:00  {name}  truck  truck")
    == [Listed { name, from: :truck, to: :truck }]
}

test "a name that's only a number isn't taken for the move's" {
  expect parse("MOVE LIST\n4711 truck truck")[0].name == "4711"
}

test "the list's other lines can say anything about the counts, and come in any order" {
  text = """
    \u{feff}
      move  list
    Total: 99 moves, 7 double handled
    NOT REHEARSED: 1 job, from Mon 11 Jan 08:00
    No. For Pallet From To
    Sunday 31 February 2030: 1 move, 0 double handled
    MOVE LIST
    """

  expect parse(text).is_empty()
}

test "alignment, letter case and line endings don't matter" (seed: u64) {
  var rng = random.new(seed), text = ""
  for line in week_list.lines() {
    for word in line.words() {
      text.add([" ", "   ", "\t"][rng.below(3)])
      text.add([copy word, word.upper_ascii(), word.lower_ascii()][rng.below(3)])
    }

    text.add(["\n", "\r\n", " \r\n\r\n"][rng.below(3)])
  }

  expect parse(text).map(move => Listed { ..move, name: move.name.lower_ascii() })
    == parse(week_list.lower_ascii())
}

test "a file has to begin with the title" {
  text = each("", " \n", "pallet,entry,spot,arrives,leaves", week_list.trim_prefix("MOVE LIST"))
  expect parse(text) fails ListError.no_title
}

test "a line that's neither a move nor one of the others is refused by its number" {
  line = each(
    "1 08:00 Cocoa truck G7, forks sideways",
    "1 08:00 Cocoa truck G7",
    "1 08:00 Cocoa truck G0, forks south",
    "1 08:00 Cocoa truck G7, forks south HANDLING",
    "1 08:00 Cocoa truck G7, forks south, I think",
    "1 08:00 Cocoa G7, forks south",
    "1 08:00 Cocoa firetruck G7, forks south",
    "1 08:00 truck G7, forks south",
    "Monday 11 pallets came late",
    "Totally wrong",
    "MOVE LIST for Monday",
  )

  expect parse("MOVE LIST\r\n\r\n{line}\r\nalso bad") fails ListError.bad_line(3)
}

test "damage to a move's line never makes the move vanish" (place: u16, damage: Text) {
  var lines = week_list.lines().map(line => copy line)
  at = 4 + Int(place) % 10
  column = Int(place) % lines[at].size
  lines[at] = "{lines[at][..column]}{damage.replace("\n", "")}{lines[at][column + 1..]}"
  moves = parse(lines.join("\n")) catch e {
    expect e == :bad_line(at + 1)
    return
  }

  expect moves.size == 32
}
