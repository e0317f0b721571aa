// A crew that has only the printed move list, the floor plan and the schedule to go by.
import zone
import ./geometry { Direction, Pose, Square }
import ./model
import ./move_list
import ./rehearsal { End, Move, Rehearsal }
import ./room { Room }

// Expects that the crew can work from a rehearsal's list, and that its counts are true.
pub fn follow_list(start: Room, rehearsal: Rehearsal) {
  sheet = move_list.sheet(rehearsal)
  [title, ..] = sheet.lines() else panic("it has a title")
  expect title == "MOVE LIST"

  sections = sheet.split_text("\n\n")
  var moves = List<Move>()
  for section in sections[1..sections.size - 1] {
    day = read_day(start, section.lines(), first_number: moves.size + 1)
    moves.append(day)
  }

  expect model.can_follow(start, moves)
  expect moves == rehearsal.moves

  var ending: List<Text> = ["Total: {tally(moves)}"]
  left = model.jobs_after(start, moves)
  expect rehearsal.jobs() == left
  if left.first() is some(next) {
    from = zone.format("%a %-d %b %H:%M", next.time)
    ending.push("NOT REHEARSED: {left.size.with_noun("job", "jobs")}, from {from}")
  }

  expect sections[sections.size - 1] == "{ending.join("\n")}\n"
}

// Every move that meets no truck is extra work.
fn is_extra(move: Move) -> Bool { move.from != :truck and move.to != :truck }

fn tally(moves: [Move]) -> Text {
  "{moves.size.with_noun("move", "moves")}, {moves.count(is_extra)} double handled"
}

// Reads each row by the columns of the heading above it.
fn read_day(start: Room, lines: [Str], first_number: Int) -> List<Move> {
  (date, some(counts)) = lines[0].cut_text(": ") else panic("a day begins with its date")
  column = ["For", "Pallet", "From", "To"].map(name => {
    lines[1].find_bytes(name) else panic("the heading has every column")
  })

  var moves = List<Move>()
  for line in lines[2..] {
    expect line[..column[0]].trim().to_int() == first_number + moves.size

    name = line[column[1]..column[2]].trim()
    move = Move {
      time: read_time("{date} {line[column[0]..column[1]].trim()}"),
      id: start.pallets.find_where(pallet => pallet.name == name) else panic("it's a pallet"),
      from: read_end(line[column[2]..column[3]].trim()),
      to: read_end(line[column[3]..].trim_suffix("DOUBLE HANDLING").trim()),
    }

    expect line.ends_with("DOUBLE HANDLING") == is_extra(move)
    moves.push(move)
  }

  expect counts == tally(moves)
  moves
}

fn read_time(text: Str) -> Moment {
  zone.parse("%A %d %B %Y %H:%M %z", "{text} +0000")?.moment() else panic("that's a time")
}

fn read_end(text: Str) -> End {
  if text == "truck" { return :truck }
  (name, some(facing)) = text.cut_text(", forks ") else panic("it says how the forks point")
  :floor(Pose {
    forks: Square.from_name(name) else panic("that's a square"),
    facing: Direction.from_name(facing) else panic("that's a direction"),
  })
}
