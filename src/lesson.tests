import ./alphabet { capitals }

test "the lessons grow from seven letters to the whole alphabet" {
  expect Lesson.all.map(lesson => lesson.letters().size) == [7, 13, 17, 21, 26]
  expect capitals(Lesson.first.letters()) == "ABCDEFG"
  expect capitals(Lesson.second.letters()) == "ABCDEFGHIKLMN"
  expect capitals(Lesson.third.letters()) == "ABCDEFGHIKLMNOPRS"
  expect capitals(Lesson.fourth.letters()) == "ABCDEFGHIKLMNOPQRSTUY"
  expect Lesson.whole.letters() == Letter.all
  expect Lesson.whole.words() == all_words
}

test "every letter of every lesson is in enough words to practice on" {
  lesson = each(Lesson.all)
  words = lesson.words()
  for letter in lesson.letters() { expect words.count(word => word.has(letter)) >= 10 }
}

test "every lesson has words with doubled letters" {
  words = each(Lesson.all).words()
  expect words.count(word => word.chunks_by(letter => letter).size < word.size) >= 10
}

test "words have three to seven letters, and none is listed twice" {
  expect all_words.all(word => 3 <= word.size <= 7)
  expect Set.of(all_words).size == all_words.size
}
