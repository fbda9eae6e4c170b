import ./alphabet { spell }
import ./lesson { Lesson }

// _ is a blank.
fn answer_of(keys: Str) -> Answer { keys.char_list().map(char => Letter.from_char(char)) }

fn mistakes(word: Str, keys: Str) -> List<Mark> {
  mark(spell(word), answer_of(keys)).filter(found => found.is_mistake())
}

expect mistakes("camp", "camp") == []
expect mistakes("camp", "cgmp") == [:mistaken(:a, :g)]
expect mistakes("cab", "") == [:skipped(:c), :skipped(:a), :skipped(:b)]
expect mistakes("camp", "clamp") == [:extra(:l)]

test "a dropped letter doesn't spoil the ones after it" {
  expect mistakes("scout", "sout") == [:skipped(:c)]
  expect mistakes("apple", "aple") == [:skipped(:p)]
}

test "a wrong letter goes with the pose that it's most like" {
  expect mistakes("tub", "tf") == [:skipped(:u), :mistaken(:b, :f)]
  expect mistakes("hut", "zt") == [:mistaken(:h, :z), :skipped(:u)]
}

test "a blank says which letter was missed, and a spare one is ignored" {
  expect mistakes("tub", "tf_") == [:mistaken(:u, :f), :skipped(:b)]
  expect mistakes("tub", "_tub_") == []
  expect mistakes("cab", "c_z_b") == [:mistaken(:a, :z)]
  expect mistakes("camp", "capa_") == [:mistaken(:m, :p), :mistaken(:p, :a)]
}

test "a blank isn't passed over to credit the wrong letter beside it" {
  expect mistakes("aid", "a_i") == [:skipped(:i), :mistaken(:d, :i)]
  expect mistakes("bake", "bae_") == [:mistaken(:k, :e), :skipped(:e)]
}

test "a word is lost if more than half of it is wrong" {
  grades = ["camp", "camp_", "cam", "ca", "c", "camps"].map(
    keys => grade(mark(spell("camp"), answer_of(keys)))
  )
  expect grades == [:clean, :clean, :slip, :slip, :lost, :slip]
}

test "the marks spell out the word and the answer" (word: List<Letter>, answer: Answer) {
  marks = mark(word, answer)
  expect marks.filter_map(found => found.sent()) == word
  expect marks.filter_map(found => found.typed()) == answer.filter_map(key => key)
  expect marks.all(found => found.is_mistake() == (found.sent() != found.typed()))
  expect marks.any(found => found.is_mistake()) == (answer.filter_map(key => key) != word)
  expect marks.any(found => found.is_mistake()) == (grade(marks) != :clean)
}

test "one wrong key blames just that letter" (
  before: List<Letter>,
  sent: Letter,
  typed: Letter,
  after: List<Letter>,
) {
  answer: Answer = (before + [typed] + after).map(letter => some(letter))
  blamed = mark(before + [sent] + after, answer).filter(found => found.is_mistake())
  expect blamed == if sent == typed { [] } else { [Mark.mistaken(sent, typed)] }
}

test "one dropped key blames just that letter" (
  before: List<Letter>,
  sent: Letter,
  after: List<Letter>,
) {
  answer: Answer = (before + after).map(letter => some(letter))
  expect mark(before + [sent] + after, answer).filter(found => found.is_mistake())
    == [:skipped(sent)]
}

// The claims on `mark` don't limit how many mistakes are found in an answer that has blanks.
test "two wrong keys or blanks never put the blame on a letter that was typed in its place" {
  keys = answer_of("abcdefg_")
  word = each(Lesson.first.words())
  for first in 0..word.size {
    for second in 0..first {
      for one in keys {
        for other in keys {
          var answer: Answer = word.map(letter => some(letter))
          (answer[first], answer[second]) = (one, other)
          expect_fair_blame(word, answer)
        }
      }
    }
  }
}

// The answer has a key for each letter.
fn expect_fair_blame(word: [Letter], answer: [Letter?]) {
  var wrong = List<Letter>()
  for at, letter in word {
    if answer[at] != letter { wrong.push(letter) }
  }

  blamed = mark(word, answer).filter(found => found.is_mistake()).filter_map(found => found.sent())
  for letter in blamed {
    expect blamed.count(other => other == letter) <= wrong.count(other => other == letter)
  }
}

test "any word with any blanks and one wrong letter is marked key by key" {
  set_time_limit(120s)
  word = each(Lesson.whole.words())
  for blanks in 0..(1 << word.size) {
    var known: Answer = word.map(letter => some(letter))
    for at in 0..word.size {
      if ((blanks >> at) & 1) == 1 { known[at] = none }
    }

    for wrong, key in known {
      if key is none { continue }
      for typed in Letter.all {
        var answer = copy known
        answer[wrong] = typed
        pairs = mark(word, answer).map(found => (found.sent(), found.typed()))
        expect pairs == List.filled_by(word.size, at => (some(word[at]), answer[at]))
      }
    }
  }
}

test "a scout who mixes up N and O isn't blamed for the I in ONION" {
  (o_as_n, n_as_o) = (Mark.mistaken(:o, :n), Mark.mistaken(:n, :o))
  expect mistakes("onion", "noino") == [o_as_n, n_as_o, o_as_n, n_as_o]
  expect mistakes("onion", "n_in_") == [o_as_n, :skipped(:n), o_as_n, :skipped(:n)]
  expect mistakes("onion", "_oi_o") == [:skipped(:o), n_as_o, :skipped(:o), n_as_o]
}

test "an answer that's only shifted is still lined up" {
  expect mistakes("faded", "adede") == [:skipped(:f), :extra(:e)]
}

test "a scout who confuses any two letters is blamed for no third, in any word" {
  set_time_limit(120s)
  word = each(Lesson.whole.words())
  for one in Set.of(word) {
    for other in Letter.all {
      // They're swapped, or one is read as the other and that one is left blank.
      for other_as in [some(one), none] {
        answer: Answer = word.map(letter => {
          if letter == one { some(other) } else if letter == other { other_as } else { letter }
        })

        blamed = mark(word, answer).filter(found => found.is_mistake()).map(found => found.sent())
        expect blamed.all(sent => sent is none or sent == one or sent == other)
      }
    }
  }
}
