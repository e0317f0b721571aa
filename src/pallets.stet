// The stock and the week's arrivals and departures, and the CSV file that has a row for each
// pallet.
import csv
import time
import unicode
import ./floor { Floor }
import ./geometry { Axis, Direction, Square }

// A pallet is known by its position in the list that `parse` returns.
pub type Id = Size

// Where a pallet stands, and the line that forks entered it along.
pub data Spot { square: Square, axis: Axis }

pub type Origin = stock(Spot) | arrives(Moment)

// A pallet with no `leaves` stays for longer than the schedule covers.
pub data Pallet { name: Text, is_four_way: Bool, origin: Origin, leaves: Moment? }
  where not (origin is :arrives(arrival) and leaves is some(departure) and departure <= arrival)

// A two-way pallet is open only at its two ends.
pub fn Pallet.accepts(self, spot: Spot, facing: Direction) -> Bool {
  @is_four_way or facing.axis == spot.axis
}

pub type Problem =
  | missing_column(Text)
  | repeated_column(Text)
  | wrong_cell_count
  | ditto_mark
  | bad_name
  | repeated_name(Text)
  | bad_entry
  | unknown_ends
  | bad_time(Text)
  | no_single_origin
  | not_storage(Text)
  | spot_taken(spot: Text, holder: Text)
  | leaves_too_early

pub data RowError { line: Size, problem: Problem }

pub RowError is Shown {
  fn text(self) -> Text {
    reason: Text = match @problem {
      :missing_column(name) => "there's no column called {name}"
      :repeated_column(name) => "two columns are called {name}"
      :wrong_cell_count => "this row has a different number of cells than the header"
      :ditto_mark => "a quote here runs on into the next line, and may be a ditto mark"
      :bad_name => "a pallet needs a name, on one line"
      :repeated_name(name) => "pallet {name} is listed twice"
      :bad_entry => "entry has to be 4-way, 2-way, NS or EW"
      :unknown_ends => "say which ends of a 2-way pallet in stock are open: NS or EW"
      :bad_time(text) => "'{text}' isn't a date and time such as 2027-01-11 08:30"
      :no_single_origin => "a pallet needs a spot or a time that it arrives, and not both"
      :not_storage(spot) => "{spot} isn't a storage square on the plan"
      :spot_taken(spot, holder) => "{holder} already stands at {spot}"
      :leaves_too_early => "a pallet has to leave after it arrives"
    }

    "line {@line}: {reason}"
  }
}

const columns = ["pallet", "entry", "spot", "arrives", "leaves"]

// Other columns are ignored, so the file can be a supervisor's own spreadsheet.
pub fn parse(text: Str, floor: Floor) -> List<Pallet> {
  if find_ditto_mark(text) is some(line) { fail RowError { line, problem: :ditto_mark } }

  var reader = csv.reader(text, ',')
  _ = reader.next()
  headings = reader.row.map(heading => heading.trim().lower_ascii())
  for column in columns {
    count = headings.count(heading => heading == column)
    if count == 0 {
      fail RowError { line: reader.line, problem: :missing_column(column) }
    }

    if count > 1 {
      fail RowError { line: reader.line, problem: :repeated_column(column) }
    }
  }

  var pallets = List<Pallet>(), names = Set<Text>(), holders = Map<Square, Text>()
  while reader.next() {
    if reader.row.all(cell => cell.is_blank()) { continue }
    line = reader.line
    if reader.row.size != headings.size { fail RowError { line, problem: :wrong_cell_count } }
    row = Row { headings, cells: reader.row }
    pallet = parse_row(row, floor) catch problem { fail RowError { line, problem } }
    if not names.add(unicode.name_key(pallet.name)) {
      fail RowError { line, problem: :repeated_name(pallet.name) }
    }

    if pallet.origin is :stock(spot) {
      if holders.get(spot.square) is some(holder) {
        fail RowError { line, problem: :spot_taken(spot.square.name(), holder) }
      }

      holders[spot.square] = pallet.name
    }

    pallets.push(pallet)
  }

  pallets
}

// Returns the line of a quote that stands alone in its cell, and yet quotes the lines below. This
// looks at the text, since whether the CSV reader gets that far depends on the next quote.
fn find_ditto_mark(text: Str) -> Size? {
  var rest = text.trim_prefix("\u{feff}"), line = 1
  while rest.cut('"') is (before, some(quoted)) {
    // The reader refuses a quote in the middle of a cell.
    if not (before.is_empty() or before.ends_with(",") or before.ends_with("\n")) { return none }

    line += before.count("\n")
    (cell, after) = cut_closing_quote(quoted)
    first = cell.chars.first_where(char => char is '\n' or not char.is_space())
    if cell.has('\n') and first is some(',' | '\n') { return line }
    line += cell.count("\n")
    rest = after
  }

  none
}

// A quote that's doubled doesn't close the cell.
fn cut_closing_quote(quoted: Str) -> (Str, Str) {
  var rest = quoted
  while rest.cut('"').1 is some(after) {
    rest = after.strip_prefix(`"`) else return (quoted[..quoted.size - after.size - 1], after)
  }

  (quoted, "")
}

data Row { headings: [Text], cells: [Text] }

fn cell(row: Row, column: Str) -> Text {
  at = row.headings.find_where(it => it == column) else panic("the header has every column")
  unicode.trim(row.cells[at])
}

fn parse_row(row: Row, floor: Floor) -> Pallet {
  name = cell(row, "pallet")
  if name.is_empty() or name.chars.any(char => char.is_unsafe_to_print() or char is '\n' | '\t') {
    fail Problem.bad_name
  }

  entry = cell(row, "entry").lower_ascii()
  if entry is not "4-way" | "2-way" | "ns" | "ew" { fail Problem.bad_entry }

  spot = cell(row, "spot")
  arrives = parse_time(cell(row, "arrives"))
  leaves = parse_time(cell(row, "leaves"))
  if spot.is_empty() == (arrives is none) { fail Problem.no_single_origin }

  origin: Origin = if arrives is some(arrival) {
    if leaves is some(departure) and departure <= arrival { fail Problem.leaves_too_early }
    :arrives(arrival)
  } else {
    square = Square.from_name(spot) else fail Problem.not_storage(spot)
    if floor.tile(square) is not :storage { fail Problem.not_storage(spot) }
    if entry == "2-way" { fail Problem.unknown_ends }
    :stock(Spot { square, axis: if entry == "ew" { :east_west } else { :north_south } })
  }

  Pallet { name, is_four_way: entry == "4-way", origin, leaves }
}

// Times are as the stockroom's clock shows them. They're only compared and printed, so they're
// held as if they were UTC.
fn parse_time(text: Str) -> Moment? {
  if text.is_empty() { return none }
  (day, some(clock)) = text.cut(' ') else fail Problem.bad_time(text)
  date = time.Date.parse(day) else fail Problem.bad_time(text)

  // Spreadsheets write 8:30 for 08:30.
  padded = if clock.find(':') == 1 { "0{clock}" } else { clock }
  date.at(time.TimeOfDay.parse(padded) else fail Problem.bad_time(text))
}

// Returns a file that `parse` reads as these pallets. It doesn't say which way a four-way pallet
// was entered.
pub fn format(pallets: [Pallet]) -> Text {
  var file = csv.Writer.for_programs(',', line_ending: :lf)
  file.write_row(columns.map(column => copy column))
  for pallet in pallets {
    spot = if pallet.origin is :stock(it) { it.square.name() } else { "" }
    arrives = if pallet.origin is :arrives(it) { format_time(it) } else { "" }
    leaves = pallet.leaves.map(format_time) else ""
    file.write_row([pallet.name, format_entry(pallet), spot, arrives, leaves])
  }

  file.take_text()
}

fn format_entry(pallet: Pallet) -> Str {
  if pallet.is_four_way { return "4-way" }
  :stock(spot) = pallet.origin else return "2-way"
  if spot.axis is :east_west { "EW" } else { "NS" }
}

// Seconds are left out only if they're zero, since rounding could change the order of the jobs.
fn format_time(moment: Moment) -> Text {
  clock = time.time_of_day(moment).text()
  "{time.date(moment)} {clock.trim_suffix(":00")}"
}
