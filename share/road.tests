// A straight, a hairpin and a crest, which make five sections.
pub fn short_road() -> Road {
  Road {
    pieces: [
      Piece { id: 1, kind: :straight, length: 300, safe_speed: 160 },
      Piece { id: 2, kind: :left, length: 100, safe_speed: 40 },
      Piece { id: 3, kind: :crest, length: 100, safe_speed: 90 },
    ],
  }
}

// One section, which takes 7.18 s on tarmac at 100 km/h.
pub fn one_straight() -> Road {
  Road { pieces: [Piece { id: 1, kind: :straight, length: 100, safe_speed: 160 }] }
}

pub fn one_bend(safe_speed: Speed) -> Road {
  Road { pieces: [Piece { id: 1, kind: :left, length: 100, safe_speed }] }
}

expect short_road().safe_speeds() == [160, 160, 160, 40, 90]
expect Road {}.safe_speeds().is_empty()

expect stretches(short_road().pieces).map(it => (it.from, it.to))
  == [(0, 300), (300, 400), (400, 500)]

expect Length.of(each(0, 150, 1_100)) is none
