// Where a room's students sit round its puzzle. There are ten seats, and no two overlap.
import ../rules/parts { Part }
import ./layout { Point }

pub const head_radius = 9.5

// Each seat's place is from the middle of the puzzle.
table Seat     | x: F64 | y: F64 {
  top_left     | -33.0  | -19.0
  top_right    | 33.0   | -19.0
  bottom_right | 33.0   | 19.0
  bottom_left  | -33.0  | 19.0
  upper_left   | -50.0  | -9.5
  upper_right  | 50.0   | -9.5
  lower_right  | 50.0   | 9.5
  lower_left   | -50.0  | 9.5
  left         | -33.0  | 0.0
  right        | 33.0   | 0.0
}

// The seat beside each part's piece, in a puzzle that has this many.
table seats_by_pieces(pieces: Size) -> List<Seat> {
  2    => [:left, :right]
  3    => [:top_left, :top_right, :bottom_right]
  4    => [:top_left, :top_right, :bottom_right, :bottom_left]
  5    => [:top_left, :top_right, :right, :bottom_right, :left]
  else => [:top_left, :top_right, :right, :bottom_right, :bottom_left, :left]
}

// Seats students who hold these parts. A part's first holder sits beside its piece, and the others
// as near as they can, though not beside another's piece while there's a choice.
pub fn seating(pieces: Size, held: [Part]) -> List<Point> {
  homes = seats_by_pieces(pieces)
  var free = Seat.all.filter(seat => not held.any(part => homes[part] == seat))
  var places = List<Point>()
  for at, part in held {
    var seat = homes[part]
    if held[..at].has(part) {
      seat = free.min_by(other => (homes.has(other), distance(seat, other)))
        else panic("no room seats more than ten")
      free.retain(other => other != seat)
    }

    places.push(Point { x: seat.x, y: seat.y })
  }

  places
}

fn distance(a: Seat, b: Seat) -> Int { (a.x - b.x).hypot(a.y - b.y).to_int_clamped(0, 1000) }
