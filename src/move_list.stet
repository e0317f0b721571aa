// The sheet that the crew works from.
import time
import unicode
import zone
import ./rehearsal { End, Move, Rehearsal, double_handling }

pub fn day_name(moment: Moment) -> Text { zone.format("%A %-d %B %Y", moment) }

pub fn short_time(moment: Moment) -> Text { zone.format("%a %-d %b %H:%M", moment) }

pub fn tally(moves: [Move]) -> Text {
  "{moves.size.with_noun("move", "moves")}, {double_handling(moves)} double handled"
}

pub fn sheet(rehearsal: Rehearsal) -> Text {
  var text = "MOVE LIST\n", number = 0
  for day in rehearsal.moves.chunks_by(move => time.date(move.time)) {
    var rows: List<List<Text>> = [["No.", "For", "Pallet", "From", "To"]]
    for move in day {
      number += 1
      var row: List<Text> = [
        "{number}",
        zone.format("%H:%M", move.time),
        rehearsal.room.pallets[move.id].name,
        describe(move.from),
        describe(move.to),
      ]

      if move.is_double_handling() { row.push("DOUBLE HANDLING") }
      rows.push(row)
    }

    text.add("\n{day_name(day[0].time)}: {tally(day)}\n{unicode.format_table(rows, [:right])}")
  }

  text.add("\nTotal: {tally(rehearsal.moves)}\n")

  // A crew mustn't take part of a day for all of it.
  jobs = rehearsal.jobs()
  if jobs.first() is some(next) {
    text.add("NOT REHEARSED: {jobs.size.with_noun("job", "jobs")}, from {short_time(next.time)}\n")
  }

  text
}

// The way that the forks point decides which sides of a pallet are left open.
fn describe(end: End) -> Text {
  match end {
    :truck => "truck"
    :floor(pose) => "{pose.forks.name()}, forks {pose.facing.name}"
  }
}
