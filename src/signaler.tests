// These tests read words off the screen, to check that each letter and dip can be seen.
import ./alphabet { Letter, capitals }
import ./lesson { Lesson }
import ./pace { Pace, fastest, slowest }
import ./testing/reader { Area }
import ./testing/sample
import ./testing/scout { Scout }

// Each window's size, and the part of it that the signaler fills.
table Window   | columns: Int | rows: Int | has_chart: Bool | top: Int | width: Int | height: Int {
  smallest     | 18           | 15        | false           | 1        | 18         | 8
  narrow       | 33           | 30        | false           | 11       | 33         | 15
  usual        | 80           | 24        | false           | 1        | 80         | 21
  beside_chart | 80           | 24        | true            | 2        | 44         | 20
  large        | 120          | 40        | false           | 1        | 120        | 37
}

// The word is the first of a session on the whole alphabet that passes this test.
fn expect_to_read_in(window: Window, pace: Pace, is_wanted: fn(Str) -> Bool) {
  practice = sample.sending_where(:whole, pace, is_wanted)
  var scout = Scout.during(practice, (window.columns, window.rows))
  if window.has_chart { _ = scout.press("?") }
  area = Area { left: 0, top: window.top, columns: window.width, rows: window.height }
  scout.expect_to_read_word(area)
}

const doubled: List<Text> = [
  "BB", "DD", "EE", "FF", "GG", "LL", "MM", "NN", "OO", "PP", "RR", "SS", "TT", "ZZ",
]

test "those are all the doubled letters in the word list" {
  words = Lesson.whole.words().map(word => capitals(word))
  pairs = Letter.all.map(letter => letter.capital().repeat(2))
  expect pairs.filter(pair => words.any(word => word.contains(pair))) == doubled
}

test "each doubled letter is seen as two with a rest between, at top speed in each window" {
  (window, pair) = (each(Window.all), each(doubled))
  expect_to_read_in(window, fastest, word => word.contains(pair))
}

test "a doubled letter that ends a word is seen as two at every pace, in the smallest window" {
  pace = each(slowest..=fastest)
  expect_to_read_in(:smallest, pace, word => word[word.size - 2] == word[word.size - 1])
}

test "a word with a doubled letter can be read off the screen at top speed, even if it stalls" {
  var scout = Scout.during(sample.sending_where(:first, fastest, word => word.contains("EE")))
  expect scout.watch(each(20ms, 3s)) == scout.word()
}
