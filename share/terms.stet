// The terms of a rally, which everyone who can enter it is told.

// A form shows the message that follows each `where`.
pub type Title = Text
  where not it.is_blank() and it.char_count() <= 60, "Enter a name of up to 60 characters."

pub type WordLimit = Int where 5 <= it <= 200, "Allow from 5 to 200 words."

// `braking` and `acceleration` are the car's limits on this surface, in m/s².
pub table Surface | label: Str | braking: Int | acceleration: Int {
  tarmac          | "Tarmac"   | 8            | 4
  gravel          | "Gravel"   | 5            | 3
  snow            | "Snow"     | 3            | 2
}

pub const max_stages = 6

pub type StageNumber = Int where 1 <= it <= max_stages

// Returns the numbers of the first `count` stages.
pub fn stage_numbers(count: Size) -> List<StageNumber> {
  require count <= max_stages

  List.filled_by(count, i => StageNumber(i + 1))
}

// What a new rally starts with. The surface and the word limit are its first stage's.
pub data Terms { title: Title, surface: Surface, word_limit: WordLimit }
