test column_name {
  0   => "A"
  25  => "Z"
  26  => "AA"
  701 => "ZZ"
  702 => "AAA"
}

test "a square's name reads back" (x: u16, y: u16) {
  square = Square { x, y }
  expect Square.from_name(square.name()) == square
}

test "what isn't a square's name is refused" {
  expect Square.from_name("c4") == Square { x: 2, y: 3 }
  name = each("", "C", "4", "C0", "C-4", "C4x", "é4", "ZZZZZZZZZZZZZZZ1", "A99999999999999999999")
  expect Square.from_name(name) is none
}

fn square(name: Str) -> Square { Square.from_name(name) else panic("that's a square") }

test "a jack is pushed, pulled, shunted or turned" {
  pose = Pose { forks: square("C3"), facing: :north }
  expect pose.worker() == square("C4")
  expect pose.after(:move(:north)) == Pose { forks: square("C2"), facing: :north }
  expect pose.after(:move(:south)) == Pose { forks: square("C4"), facing: :north }
  expect pose.swept(:move(:south)) == [square("C4"), square("C5")]
  expect pose.swept(:move(:west)) == [square("B3"), square("B4")]
  expect pose.after(:turn_left) == Pose { forks: square("C3"), facing: :west }
  expect pose.after(:turn_right) == Pose { forks: square("C3"), facing: :east }
  expect pose.swept(:turn_right) == [square("B4"), square("B3")]
}
