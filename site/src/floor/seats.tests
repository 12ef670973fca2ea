import random

test "nobody in a full room covers anyone else, whichever parts they hold" (seed: Int) {
  var rng = random.new(seed), held = List<Part>()
  pieces = rng.between(2, 6)
  kinds = rng.between(1, pieces)
  for _ in 0..10 { held.push(rng.below(kinds)) }
  places = seating(pieces, held)
  expect places.size == 10
  for at, a in places {
    expect places[..at].all(b => (a.x - b.x).hypot(a.y - b.y) >= 2.0 * head_radius)
  }
}

test "spares sit near their own piece, and leave the seat beside a missing one empty" {
  expect seating(4, [0, 0, 0, 2, 0]).map(it => (it.x, it.y))
    == [(-33.0, -19.0), (-50.0, -9.5), (-33.0, 0.0), (33.0, 19.0), (-50.0, 9.5)]
}
