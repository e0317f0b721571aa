// Helpers that the tests of several modules share.
import ./floor { Floor }
import ./geometry { Square, Step }
import ./pallets
import ./room { Room }

pub fn square(name: Str) -> Square { Square.from_name(name) else panic("that's a square") }

// Each row is a line of the pallets file. "Mon 08:00" is short for that time on 2027-01-11.
pub fn room_with(plan: [Str], rows: [Str]) -> Room {
  var text = "pallet,entry,spot,arrives,leaves\n{rows.join("\n")}"
  for offset, day in ["Mon", "Tue", "Wed", "Thu", "Fri"] {
    text = text.replace("{day} ", "2027-01-{11 + offset} ")
  }

  floor = Floor.parse(plan.join("\n"))
  Room.new(floor, pallets.parse(text, floor))
}

table step_for(letter: Char) -> Step {
  'n'  => :move(:north)
  'e'  => :move(:east)
  's'  => :move(:south)
  'w'  => :move(:west)
  'l'  => :turn_left
  else => :turn_right
}

// Reads steps such as "nner".
pub fn steps_for(letters: Str) -> List<Step> { letters.char_list().map(step_for) }

// Two lanes, each two deep, at C1 and C2 and at E1 and E2. The dock is at A4.
pub const two_lanes: List<Str> = [
  "##.#.#",
  "##.#.#",
  "#-----",
  "D-----",
]
