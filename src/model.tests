// A slow, plain version of the rules in NOTES.md, for tests to compare the program with. It reads
// the program's records, and calls none of its geometry or searches.
import ./geometry { Pose, Square }
import ./room { Room }

pub type Point = (Int, Int)

// The forks' square, and the worker's.
pub data Jack { forks: Point, worker: Point }

pub fn point(square: Square) -> Point { (square.x, square.y) }

pub fn jack_at(pose: Pose) -> Jack {
  (x, y) = point(pose.forks)
  worker = match pose.facing {
    :north => (x, y + 1)
    :south => (x, y - 1)
    :east => (x - 1, y)
    :west => (x + 1, y)
  }

  Jack { forks: (x, y), worker }
}

pub fn clear_points(room: Room) -> Set<Point> {
  var clear = Set<Point>()
  for y in 0..room.floor.height() {
    for x in 0..room.floor.width {
      square = Square { x, y }
      is_taken = room.places.any(place => place is :standing(spot) and spot.square == square)
      if room.floor.tile(square) is not :wall and not is_taken { clear.add((x, y)) }
    }
  }

  clear
}

// A jack rolls along its own line, and can be worked into any position in a clear two-by-two block.
pub fn reachable(clear: Set<Point>, start: Jack) -> Set<Jack> {
  var found = Set.of([start]), waiting: List<Jack> = [start]
  while waiting.pop() is some(jack) {
    (x, y) = jack.forks
    (dx, dy) = (x - jack.worker.0, y - jack.worker.1)
    var options: List<Jack> = [
      Jack { forks: (x + dx, y + dy), worker: (x, y) },
      Jack { forks: jack.worker, worker: (x - 2 * dx, y - 2 * dy) },
    ]

    for side in [1, -1] {
      (sx, sy) = (dy * side, dx * side)
      block = [(x, y), (x + sx, y + sy), (x + sx - dx, y + sy - dy), jack.worker]
      if not block.all(corner => clear.has(corner)) { continue }
      for i in 0..4 {
        options.push(Jack { forks: block[i], worker: block[(i + 1) % 4] })
        options.push(Jack { forks: block[(i + 1) % 4], worker: block[i] })
      }
    }

    for option in options {
      if clear.has(option.forks) and clear.has(option.worker) and found.add(option) {
        waiting.push(option)
      }
    }
  }

  found
}
