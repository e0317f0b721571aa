// Reads back the sheet that move_list prints, which the supervisor may have edited. This module
// knows nothing about the room, so a move that it reads may not be possible.
import time
import unicode
import ./geometry { Direction, Pose, Square }
import ./rehearsal { End }

// All that matters in a move's line.
pub data Listed { name: Text, from: End, to: End }

pub type ListError = no_title | bad_line(Size)

pub ListError is Shown {
  fn text(self) -> Text {
    match self {
      :no_title => "a move list has to begin with MOVE LIST"
      :bad_line(line) =>
        "line {line}: this isn't a move, such as '2 08:00 Pasta truck B7, forks south'"
    }
  }
}

pub fn parse(text: Str) -> List<Listed> {
  lines = text.lines()
  title = lines.first_where(line => not unicode.trim(line).is_empty()) else ""
  if not plain(title).starts_with("move list") { fail ListError.no_title }

  var moves = List<Listed>()
  for at, line in lines {
    if parse_move(line) is some(move) {
      moves.push(move)
    } else if not is_other_line(line) {
      fail ListError.bad_line(at + 1)
    }
  }

  moves
}

// Returns the text without regard to case or spacing.
pub fn plain(text: Str) -> Text { unicode.name_key(unicode.words(text).join(" ")) }

const weekdays = ["monday", "tuesday", "wednesday", "thursday", "friday", "saturday", "sunday"]

fn is_other_line(line: Str) -> Bool {
  match unicode.words(plain(line)) {
    [] | ["move", "list"] | ["no.", "for", "pallet", "from", "to"] => true
    ["total:", ..] | ["not", "rehearsed:", ..] => true
    [weekday, day, month, year, ..] => weekdays.has(weekday)
      and is_figure(day)
      and time.month_names.any(name => name.equals_no_case_ascii(month))
      and is_figure(year)
    else => false
  }
}

// A pallet can be called anything, even "truck", so the line is read from its end.
fn parse_move(line: Str) -> Listed? {
  unmarked = if before(line, "handling") is some(rest) { try before(rest, "double") } else { line }
  (before_to, to) = try parse_end(unmarked)
  (before_from, from) = try parse_end(before_to)
  name = without_number_and_time(before_from)
  if name.is_empty() { none } else { Listed { name, from, to } }
}

// Reads the From or To that ends this text, and returns it after what's left.
fn parse_end(text: Str) -> (Str, End)? {
  (rest, word) = cut_last_word(text)
  if word.equals_no_case_ascii("truck") { return (rest, :truck) }

  facing = try Direction.from_name(word.lower_ascii())
  (start, square) = cut_last_word(try before(try before(rest, "forks"), ","))
  (start, :floor(Pose { forks: try Square.from_name(square), facing }))
}

// Either may have been left out of a line that was added by hand.
fn without_number_and_time(text: Str) -> Str {
  (first, rest) = cut_first_word(text)
  (second, name) = cut_first_word(rest)
  if is_time(second) { return name }
  if is_time(first) or (is_figure(first) and not rest.is_empty()) {
    rest
  } else {
    unicode.trim(text)
  }
}

fn is_figure(word: Str) -> Bool {
  word.is_ascii() and not word.bytes.any(byte => byte.is_letter())
}

fn is_time(word: Str) -> Bool { is_figure(word) and word.has(':') }

// Returns what comes before this ending, if the text has it in any case.
fn before(text: Str, ending: Str) -> Str? {
  trimmed = unicode.trim(text)
  if not trimmed.last_bytes(ending.size).equals_no_case_ascii(ending) { return none }
  trimmed[..trimmed.size - ending.size]
}

fn cut_first_word(text: Str) -> (Str, Str) {
  (word, rest) = unicode.split_prefix_where(unicode.trim(text), char => not char.is_space())
  (word, unicode.trim(rest))
}

fn cut_last_word(text: Str) -> (Str, Str) {
  unicode.split_suffix_where(unicode.trim(text), char => not char.is_space())
}
