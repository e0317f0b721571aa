import ./fixtures { parted_room, rehearsal_of, room_with, scattered_room, square, two_lanes }
import ./geometry { Square }
import ./model
import ./pallets { Spot }
import ./run { Run, moves_on }

test "the worker starts at a dock, unless stock stands in front of every one" {
  expect room_with(two_lanes, []).pose == Pose { forks: square("A4"), facing: :west }
  expect room_with(["D..D"], ["a,NS,B1,,"]).pose == Pose { forks: square("D1"), facing: :east }
  expect room_with(["D.."], ["a,NS,B1,,"]) fails DocksBlocked {}
}

test "the worker starts off the docks if that's as good, and otherwise in one" {
  plan = ["DD.", "DD."]
  expect room_with(plan, ["a,EW,C1,,"]).pose == Pose { forks: square("B2"), facing: :west }
  expect room_with(plan, ["a,EW,C1,,", "b,EW,C2,,"]).pose.worker() == square("A2")
}

fn run_with(rows: [Str], plan: [Str]) -> Run { Run.of(room_with(plan, rows)) }

// A worker who stands south of the dock can't turn, because of Salt.
test "the worker doesn't start in a dead end beside the dock" {
  rows = ["Rice,NS,C1,,Mon 08:00", "Salt,NS,B4,,", "Tea,NS,B5,,"]
  var run = run_with(rows, ["#.....", "#-----", "D-----", "......", "......"])
  expect run.press("").contains("Fetch Rice at C1 for the truck.")
  expect run.follow_guide(errands: 2).contains("Total: 1 move, 0 double handled")
}

test "the worker doesn't start at a dock that stock has shut in, if there's another" {
  var run = run_with(["Rice,NS,E1,,Mon 08:00", "Salt,NS,C1,,"], ["D-.#.#", "###---", "###--D"])
  expect run.follow_guide(errands: 2).contains("Total: 1 move, 0 double handled")
}

const dock_at_each_end: List<Str> = ["D--...---D", "#--###---#"]
const spare_spots: List<Str> = ["######...#"]
const rice_at_west_end: List<Str> = ["Salt,EW,F1,,", "Tins,EW,E1,,", "Rice,EW,D1,,2027-01-18 09:00"]

test "the worker starts at the end of a lane where there's nothing to dig" {
  var run = run_with(rice_at_west_end, dock_at_each_end + spare_spots[..each(0, 1)])
  expect run.app.rehearsal.room.pose.forks == square("A1") and not run.press("").contains("deep")
  expect moves_on(run.follow_guide(errands: 2)) == ["1 09:00 Rice D1, forks east truck"]
}

test "a spot for each delivery matters more to the start than digging does" {
  rows = rice_at_west_end + ["Jam,4-way,,2027-01-18 08:00,"]
  var run = run_with(rows, dock_at_each_end + spare_spots)
  expect run.app.rehearsal.room.pose.forks == square("J1")
  expect run.follow_guide(errands: 12).contains("Total: 4 moves, 2 double handled")
}

test "the worker starts on a dock square rather than in a dead end" {
  var run =
    run_with(["Tea,4-way,D2,,Mon 09:00", "Oil,4-way,C2,,Mon 09:00"], ["-###", "DD..", "##.."])
  expect run.app.rehearsal.room.pose == Pose { forks: square("B2"), facing: :east }
  expect not run.press("").contains("stuck")
  expect moves_on(run.follow_guide(errands: 4))
    == ["1 09:00 Oil C2, forks east truck", "2 09:00 Tea D2, forks east truck"]
}

test "the worker starts on a dock square rather than at a dock that serves nothing" {
  rows = ["C1", "D1", "C2", "D2"].map(spot => "p{spot},4-way,{spot},,Mon 09:00")
  var run = run_with(rows.map(row => row[..]), ["DD..", "DD..", "####", "D---"])
  expect not run.press("").contains("stuck")
  expect run.follow_guide(errands: 8).contains("Total: 4 moves, 0 double handled")
}

test "the worker starts on a dock square if stock has taken every other place" {
  var run = run_with(["Salt,EW,C1,,Mon 08:00"], ["DD."])
  pose = run.app.rehearsal.room.pose
  expect pose.worker() == square("A1") and pose.forks == square("B1")
  expect moves_on(run.follow_guide(errands: 2)) == ["1 08:00 Salt C1, forks east truck"]
}

test "the worker starts at the best of all the places where he could" (seed: u64) {
  room = if each(false, true) { parted_room(seed) } else { scattered_room(seed) }
  expect rehearsal_of(room).room.pose == model.starts(room)[0].pose
}

// Returns a rehearsal of the same room, drawn with south at the top.
fn upside_down(room: Room) -> Rehearsal {
  turned = List.filled_by(room.floor.height(), y => {
    List
      .filled_by(room.floor.width, x => match room.floor.tile(half_turn(room, Square { x, y })) {
        :wall => "#"
        :storage => "."
        :aisle => "-"
        :dock => "D"
      })
      .join("")
  })

  starts = Starts.of(
    Floor.parse(turned.join("\n")),
    room.pallets.map(pallet => {
      :stock(spot) = pallet.origin else return copy pallet
      Pallet { ..pallet, origin: :stock(Spot { ..spot, square: half_turn(room, spot.square) }) }
    }),
  )

  starts.best()
}

fn half_turn(room: Room, square: Square) -> Square {
  Square { x: room.floor.width - 1 - square.x, y: room.floor.height() - 1 - square.y }
}

// Returns how many departures have a way out, and how many empty spots the forks can get to.
fn within_reach(room: Room) -> (Int, Int) {
  departures = List.filled_by(room.pallets.size, id => model.layers(room, id))
  jacks = model.reachable(model.clear_points(room), model.jack_at(room.pose))
  spots = room.floor.squares(:storage).count(spot => jacks.any(it => it.forks == model.point(spot)))
  (departures.count(layers => layers is not none), spots)
}

test "what the jack can get at doesn't depend on which way up the plan is drawn" (seed: u64) {
  room = scattered_room(seed)
  expect within_reach(rehearsal_of(room).room) == within_reach(upside_down(room).room)
}
