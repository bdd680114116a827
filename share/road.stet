// A road is a list of straights, bends and crests, each with a highest safe speed.
import ./car { Speed, section_length }

pub const longest_road = 4_000

pub table Kind | label: Str {
  straight     | "Straight"
  left         | "Left bend"
  right        | "Right bend"
  crest        | "Crest"
}

pub type Length = Int
  where section_length <= it <= 1_000 and it % section_length == 0,
    "Choose a length from 100 to 1,000 m, in whole hundreds."

// `id` stays with a piece while the organizer moves it about.
pub data Piece { key id: Int, kind: Kind, length: Length, safe_speed: Speed }

pub data Road { pieces: List<Piece> = [] }
  where length_of(pieces) <= longest_road, "A road can be at most 4 km long.",
    Set.of(pieces.map(piece => piece.id)).size == pieces.size, "A piece is there twice."

pub fn length_of(pieces: [Piece]) -> Int { pieces.sum(piece => piece.length) }

// Returns the piece that each section is part of.
pub fn by_section(pieces: [Piece]) -> List<Piece> {
  pieces.flat_map(piece => List.filled(piece.length / section_length, piece))
}

pub fn Road.safe_speeds(self) -> List<Speed> {
  // A driver is only told the length, so that has to say how many speeds a plan needs.
  claim result.size * section_length == length_of(@pieces)

  // Each section has the safe speed of the piece that it lies on.
  claim every i, piece in @pieces {
    start = @pieces[..i].sum(earlier => earlier.length)
    every section, speed in result {
      if start <= section * 100 < start + piece.length { speed == piece.safe_speed }
    }
  }

  by_section(@pieces).map(piece => piece.safe_speed)
}

// A piece, and how far along the road it begins and ends.
pub data Stretch { piece: Piece, from: Int, to: Int }

pub fn stretches(pieces: [Piece]) -> List<Stretch> {
  var placed = List<Stretch>(), from = 0
  for piece in pieces {
    placed.push(Stretch { piece, from, to: from + piece.length })
    from += piece.length
  }

  placed
}
