// Fits a pallet's name into the plan or the schedule.
import unicode
import extra/tui

const max_kept_digits = 4

// Numbered pallets differ at the end, so a name that's too wide keeps its final digits.
pub fn shorten(name: Str, columns: Size) -> Text {
  if tui.display_width(name) <= columns { return name }

  var digits = ""
  for char in name.char_list().last_items(max_kept_digits).reversed() {
    longer = "{char}{digits}"

    // One column is for the ellipsis.
    if not unicode.is_digit(char) or tui.display_width(longer) >= columns { break }
    digits = longer
  }

  tui.truncate(name.trim_suffix(digits), columns - tui.display_width(digits)) + digits
}

expect shorten("PO-2027-00413", 3) == "…13"
expect shorten("PO-2027-00413", 0) == ""
expect shorten("Tea ０４１３", 7) == "…４１３"
