import ./crew
import ./fixtures { play, rehearsal_of, room_with, two_lanes }

fn after(letters: Str) -> Text {
  rows = ["Rice,NS,C1,,Mon 08:00", "Tea,NS,C2,,", "Oil,2-way,,Tue 09:30,"]
  var rehearsal = rehearsal_of(room_with(two_lanes, rows))
  play(edit rehearsal, letters)
  sheet(rehearsal)
}

test "moves are listed by day, with double handling marked and counted" {
  expect after("eenr+ seenn- swwn+ sslsww- +eenrnn-") == """
    MOVE LIST

    Monday 11 January 2027: 2 moves, 1 double handled
    No.  For    Pallet  From             To
      1  08:00  Tea     C2, forks north  E1, forks north  DOUBLE HANDLING
      2  08:00  Rice    C1, forks north  truck

    Tuesday 12 January 2027: 1 move, 0 double handled
    No.  For    Pallet  From   To
      3  09:30  Oil     truck  C1, forks north

    Total: 3 moves, 1 double handled

    """
}

test "an unfinished rehearsal says so, and leaves out the move that's under way" {
  expect after("eenr+") == """
    MOVE LIST

    Total: 0 moves, 0 double handled
    NOT REHEARSED: 2 jobs, from Mon 11 Jan 08:00

    """
}

test "the crew can read the list whatever a pallet is called" {
  name = each("truck", "To", "DOUBLE HANDLING", "\"B2, forks north\"", "7")
  room = room_with(two_lanes, ["Rice,NS,C1,,Mon 08:00", "{name},NS,C2,,Tue 08:00"])
  var rehearsal = rehearsal_of(room)
  play(edit rehearsal, "eenr+ seenn- swwn+ sslsww-")
  crew.follow_list(room, rehearsal)
}
