// The state of the interface, and what the supervisor can do to it. This module knows nothing about
// the screen.
import time
import ./advice { Adviser, Placement }
import ./burial { Forecast }
import ./geometry { Pose, Step }
import ./guide { Guide }
import ./move_list { day_name, sheet, tally }
import ./pallets { Id, Pallet }
import ./rehearsal { Job, Move, Objection, Rehearsal }
import ./resume { Report, Resumed }
import ./room { Refusal, Room }
import ./stock

pub type Screen = floor | move_list | help | report(Frozen<Report>)

// What the supervisor can save. Each goes in a file of its own.
pub table Output | noun: Str {
  move_list      | "move list"
  stock          | "stock"
}

// A save that's waiting for a yes, since it would replace `file`. Last week's stock may be this
// run's pallets file.
pub data Replacement { output: Output, file: Text, is_pallets_file: Bool }

pub type Notice = quiet | news(Text) | warning(Text)

// What lies ahead. It's slow to work out, and changes only when a pallet is picked up or put down.
pub data Outlook { jobs: List<Job>, forecast: Forecast, adviser: Adviser?, guide: Guide }

fn Outlook.of(rehearsal: Rehearsal, take guide: Guide) -> Outlook {
  claim result.is_for(rehearsal.room) and identical(result.guide, old guide)

  room = rehearsal.room
  Outlook { jobs: rehearsal.jobs(), forecast: Forecast.of(room), adviser: Adviser.of(room), guide }
}

// It has an adviser just if the jack is loaded, who sees every pallet where it is now.
spec fn Outlook.is_for(self, room: Room) -> Bool {
  adviser = @adviser else return not room.places.has(:on_jack)
  identical(adviser.room.floor, room.floor)
    and identical(adviser.room.pallets, room.pallets)
    and adviser.room.places == room.places
}

fn Outlook.preview(self, pose: Pose) -> Placement? { (try @adviser).judge(pose) }

// `preview` is what would follow from setting the jack's pallet down where it is.
pub type App {
  pub readonly rehearsal: Rehearsal,
  pub readonly outlook: Frozen<Outlook>,
  pub readonly preview: Placement? = none,
  pub readonly notice: Notice = :quiet,
  pub screen: Screen = :floor,
  pub is_confirming_quit: Bool = false,
  pub replacing: Replacement? = none,
  // What this run last wrote for each output that it has saved.
  pub readonly last_saved: Map<Output, Frozen<Text>> = Map(),
  // The moves that are safe in a file. They're those that were last saved, or else those resumed.
  moves_on_file: List<Move> = [],
  // The steps that are left of a guided walk.
  walk: List<Step> = [],
  // How things were before each move began, including the one that's under way. A resumed move has
  // no guide, since planning is slow and is only needed if the move is undone.
  past: List<Frozen<(Rehearsal, Guide?)>> = [],
}
  // The preview is never out of date.
  claim @outlook.is_for(@rehearsal.room)
  claim @preview
    == if @outlook.adviser is some(adviser) { adviser.judge(@rehearsal.room.pose) } else { none }
  // There's one thing to undo for each move, and it has just the moves before that one.
  claim @past.size == @rehearsal.moves.size + if @rehearsal.load is none { 0 } else { 1 }
  claim every at, earlier in @past {
    at <= @rehearsal.moves.size
      and earlier.value.0.load is none
      and earlier.value.0.moves == @rehearsal.moves[..at]
  }
  // Nothing else moves a pallet, or changes what there is to undo.
  claim every method except [work_jack, undo] {
    identical(@past, old @past)
      and @rehearsal.moves == old @rehearsal.moves
      and @rehearsal.room.places == old @rehearsal.room.places
  }

pub fn App.new(take rehearsal: Rehearsal) -> App {
  require rehearsal.is_fresh()

  App { outlook: Frozen.of(Outlook.of(rehearsal, Guide.of(rehearsal))), rehearsal }
}

pub fn App.resume(take resumed: Resumed) -> App {
  proved require resumed.is_whole()

  Resumed { rehearsal, past: states, report } = take resumed
  var past = List<Frozen<(Rehearsal, Guide?)>>()
  for before in take states { past.push(Frozen.of((before, none))) }

  App {
    outlook: Frozen.of(Outlook.of(rehearsal, Guide.of(rehearsal))),
    screen: :report(Frozen.of(report)),
    moves_on_file: rehearsal.moves,
    past,
    rehearsal,
  }
}

pub fn App.now(self) -> Moment? { @outlook.jobs.first()?.time }

pub fn App.would_bury(self, id: Id) -> Bool { @preview is some(here) and here.buries.has(id) }

pub fn App.would_bury_any(self) -> Bool { @preview is some(here) and not here.buries.is_empty() }

pub fn App.drive(edit self, step: Step) {
  @notice = :quiet
  @rehearsal.drive(step) catch refusal { @notice = :warning(refusal.message) }
  @preview = @outlook.preview(@rehearsal.room.pose)
}

// Sets off for the next errand. `choice` says which suggested spot to go to.
pub fn App.start_walk(edit self, choice: Size) {
  steps = @outlook.guide.errand.route(@rehearsal.room, choice) else return
  @walk = steps
  @notice = if @walk.is_empty() { :news("The jack is there. Press Space.") } else { :quiet }
}

pub fn App.is_walking(self) -> Bool { not @walk.is_empty() }

pub fn App.continue_walk(edit self, steps: Size) {
  count = min(steps, @walk.size)
  @rehearsal.drive_along(@walk[..count])
  @walk.remove_range(0, count)
  @preview = @outlook.preview(@rehearsal.room.pose)
}

pub fn App.finish_walk(edit self) {
  if @is_walking() { @continue_walk(@walk.size) }
}

// Picks a pallet up if the jack is empty, and otherwise puts its pallet down.
pub fn App.work_jack(edit self) {
  // How things are is kept when a move begins, and nothing that was kept for another move changes.
  claim if old @rehearsal.load is none and @rehearsal.load is not none {
    @past.last() is some(kept) and identical(kept.value, (old @rehearsal, some(old @outlook.guide)))
  }

  claim every at in 0..min(@past.size, old @past.size) { identical(@past[at], (old @past)[at]) }

  before = copy @rehearsal
  wanted = @outlook.guide.errand.to_lift()
  {
    if @rehearsal.load is none { @rehearsal.pick_up(wanted) } else { @rehearsal.put_down() }
  } catch e {
    @notice = :warning(match e {
      Refusal(refusal) => refusal.message
      Objection(objection) => objection.message
    })

    return
  }

  @notice = :quiet
  var same_guide: Guide? = none
  if before.load is none {
    @past.push(Frozen.of((before, @outlook.guide)))
  } else if @rehearsal.moves.size == before.moves.size {
    (_, guide) = (@past.pop() else panic("the move was under way")).value
    same_guide = guide
    @notice = :news("It's back as it was, so that isn't a move.")
  }

  @outlook = Frozen.of(Outlook.of(@rehearsal, same_guide else @outlook.guide.next(@rehearsal)))
  @preview = @outlook.preview(@rehearsal.room.pose)
  if before.load is some(load) { @note_end_of_day(load.time) }
}

fn App.note_end_of_day(edit self, last_job: Moment) {
  day = time.date(last_job)
  next_job = @now() else {
    @screen = :move_list
    return
  }

  if time.date(next_job) != day {
    moves = @rehearsal.moves.filter(move => time.date(move.time) == day)
    @notice = :news("{day_name(last_job)} is done: {tally(moves)}. Press m for the list.")
  }
}

pub fn App.has_unsaved_moves(self) -> Bool { @rehearsal.moves != @moves_on_file }

// Returns the text to save. Either output leaves out a move that's under way.
pub fn App.text_of(self, output: Output) -> Text {
  match output {
    :move_list => sheet(@rehearsal)
    :stock => pallets.format(@stock())
  }
}

fn App.stock(self) -> List<Pallet> {
  if @rehearsal.load is none { return stock.remaining(@rehearsal.room) }
  (before, _) = (@past.last() else panic("the move is under way")).value
  stock.remaining(before.room)
}

pub fn App.note_saved(edit self, output: Output, file: Str, take text: Text) {
  @last_saved[output] = Frozen.of(text)
  if output is :move_list { @moves_on_file = @rehearsal.moves }
  @notice = :news("The {output.noun} is saved in {file}.")
}

pub fn App.warn(edit self, take message: Text) { @notice = :warning(message) }

// Takes back the move that's under way, or else the last one.
pub fn App.undo(edit self) {
  claim match (old @past).last() {
    some(kept) => identical(@rehearsal, kept.value.0)
      and (kept.value.1 is none or identical(some(@outlook.guide), kept.value.1))
      and identical(@past, (old @past)[..old @past.size - 1])
    none => identical(@rehearsal, old @rehearsal) and @past.is_empty()
  }

  earlier = @past.pop() else {
    @notice = :warning("There's nothing to undo.")
    return
  }

  (rehearsal, guide) = earlier.value
  @rehearsal = rehearsal
  @notice = :quiet
  @walk.clear()
  @outlook = Frozen.of(Outlook.of(@rehearsal, guide else Guide.of(@rehearsal)))
  @preview = none
}
