// Pace notes, and how their words are counted.
import unicode

// Without this limit, a whole sentence could pass as one word by leaving out its spaces.
const longest_word = 12

pub type Words = Text
  where count_words(it) > 0 and it.char_count() <= 200, "Write a note of up to 200 characters.",
    unicode.words(it).all(word => word.char_count() <= longest_word),
    "A word can have at most 12 characters."

// Meters from the start.
pub type Distance = Int where it >= 0, "Enter a distance of 0 m or more."

pub data Note { at: Distance, text: Words }

pub data PinnedNote { key id: Text, note: Note }

pub fn count_words(text: Str) -> Int { unicode.words(text).size }

pub fn words_used(notes: [PinnedNote]) -> Int { notes.sum(pinned => count_words(pinned.note.text)) }

pub fn are_on_road(notes: [PinnedNote], length: Int) -> Bool {
  notes.all(pinned => pinned.note.at < length)
}
