// The sets of letters that a scout can practice, and the words that can be made from each.
import ./alphabet { Letter, spell }

// Each lesson adds to the ones before it, roughly in the order that the alphabet is taught.
pub table Lesson | new_letters: Str {
  first          | "ABCDEFG"
  second         | "HIKLMN"
  third          | "OPRS"
  fourth         | "QTUY"
  whole          | "JVWXZ"
}

// Returns the letters in alphabetical order.
pub fn Lesson.letters(self) -> List<Letter> {
  taught = Lesson.all[..Int(self) + 1].flat_map(lesson => spell(lesson.new_letters))
  Letter.all.filter(letter => taught.has(letter))
}

pub fn Lesson.next(self) -> Lesson? { Lesson.all.get(Int(self) + 1) }

pub type Word = List<Letter> where it.size > 0

const word_file: [u8] = embed "words.txt"
const all_words: List<Word> = word_file.utf8_lossy().words().map(word => Word(spell(word)))

pub spec fn Lesson.allows(self, word: [Letter]) -> Bool {
  every letter in word { @letters().has(letter) }
}

pub fn Lesson.words(self) -> List<Word> {
  claim every word in result { @allows(word) }

  known = @letters()
  all_words.filter(word => word.all(letter => known.has(letter)))
}
