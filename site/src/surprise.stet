// Makes up a road for an organizer to start from. Ready-made roads would be no good, since a driver
// could look them up.
import random
import ../../share/road { Kind, Piece }

// Returns straights and bends in turn, with a crest now and then. The ids count up from `first_id`.
pub fn surprise_road(seed: u64, first_id: Int) -> List<Piece> {
  var rng = random.new(seed), pieces = List<Piece>()

  // Steering back toward the first heading keeps the road from tying itself in knots.
  var turned = 0
  for _ in 0..5 {
    pieces.push(piece(first_id + pieces.size, :straight, 2 + rng.below(2), 14 + rng.below(6)))
    if rng.below(3) == 0 {
      pieces.push(piece(first_id + pieces.size, :crest, 1, 8 + rng.below(5)))
    }

    goes_right = turned < 0 or (turned == 0 and rng.below(2) == 0)
    tens = 4 + rng.below(7)
    kind: Kind = if goes_right { :right } else { :left }
    pieces.push(piece(first_id + pieces.size, kind, 1 + rng.below(2), tens))
    turned += if goes_right { 600 / tens } else { -600 / tens }
  }

  pieces.push(piece(first_id + pieces.size, :straight, 2, 18))
  pieces
}

fn piece(id: Int, kind: Kind, sections: Int, tens_of_kmh: Int) -> Piece {
  Piece { id, kind, length: sections * 100, safe_speed: tens_of_kmh * 10 }
}

test "a made-up road can always be saved" (seed: u64) {
  pieces = surprise_road(seed, 1)
  expect road.Road { pieces }.safe_speeds().size >= 17
}
