import ./alphabet { Letter }

fn draw_many(lesson: Lesson, tally: Tally, count: Size, seed: u64 = 1) -> List<Word> {
  var deck = Deck.new(lesson, seed), words = List<Word>()
  for _ in 0..count { words.push(deck.draw(tally)) }
  words
}

test "a lesson sends all of its letters and no others, even one that was typed by mistake" {
  lesson = each(Lesson.all)
  var tally = Tally.new()
  tally.add(:mistaken(:a, :z))
  sent = draw_many(lesson, tally, 200).flat_map(word => word)
  expect Letter.all.filter(letter => sent.has(letter)) == lesson.letters()
}

test "both letters of a mix-up come up much more often" {
  var tally = Tally.new()
  for _ in 0..2 { tally.add(:mistaken(:q, :y)) }
  usual = draw_many(:whole, Tally.new(), 400)
  drilled = draw_many(:whole, tally, 400)
  expect drilled.count(word => word.has(:q)) > 4 * usual.count(word => word.has(:q))
  expect drilled.count(word => word.has(:y)) * 2 > 3 * usual.count(word => word.has(:y))
}

// A, D and E are in most of the first lesson's words, so this counts the words that lack a letter.
fn expect_each_miss_is_drilled(lesson: Lesson, sessions: Size, words: Size) {
  usual = List.filled_by(sessions, seed => draw_many(lesson, Tally.new(), words, u64(seed)))
  for letter in lesson.letters() {
    var tally = Tally.new()
    tally.add(:skipped(letter))
    drilled = List.filled_by(sessions, seed => draw_many(lesson, tally, words, u64(seed)))
    expect words_without(letter, drilled) * 10 < words_without(letter, usual) * 9
  }
}

fn words_without(letter: Letter, sessions: [List<Word>]) -> Int {
  sessions.sum(words => words.count(word => not word.has(letter)))
}

test "any one missed letter comes up more often, in any lesson" {
  expect_each_miss_is_drilled(each(Lesson.all), sessions: 60, words: 20)
}

test "a missed letter still comes up more often once a short list has run out of fresh words" {
  lesson = each(Lesson.first, Lesson.second)
  expect_each_miss_is_drilled(lesson, sessions: 3, words: 4 * lesson.words().size)
}

test "a word is never sent twice running, even when one letter is drilled" {
  var tally = Tally.new()
  for _ in 0..3 { tally.add(:skipped(:c)) }
  words = draw_many(:first, tally, 500)
  for at in 1..words.size { expect words[at - 1] != words[at] }
}

test "words aren't repeated while there are fresh ones" {
  expect Set.of(draw_many(:first, Tally.new(), 12)).size == 12
  expect Set.of(draw_many(:whole, Tally.new(), 100)).size == 100
}
