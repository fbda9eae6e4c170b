// Compares what the scout typed with what was sent. A slip is a wrong, missing or added key.
part marking_proofs

import ./alphabet { Letter }
import ./pace { Grade }

// A scout who sees a pose and doesn't know it can type a blank, which is none.
pub type Answer = List<Letter?>

pub type Mark =
  | right(Letter)
  | mistaken(sent: Letter, typed: Letter)
  | skipped(Letter)  // sent, with nothing typed for it
  | extra(Letter)    // typed, with nothing sent for it

pub fn Mark.sent(self) -> Letter? {
  match self {
    :right(letter) | :mistaken(letter, _) | :skipped(letter) => letter
    :extra(_) => none
  }
}

pub fn Mark.typed(self) -> Letter? {
  match self {
    :right(letter) | :mistaken(_, letter) | :extra(letter) => letter
    :skipped(_) => none
  }
}

pub fn Mark.is_mistake(self) -> Bool { self is not :right(_) }

pub spec fn Mark.blames(self, letter: Letter) -> Bool {
  match self {
    :mistaken(sent, _) | :skipped(sent) => sent == letter
    :right(_) | :extra(_) => false
  }
}

// Both letters of a mix-up are in doubt.
pub spec fn Mark.casts_doubt_on(self, letter: Letter) -> Bool {
  @blames(letter) or (self is :mistaken(_, typed) and typed == letter)
}

pub spec fn mistakes_in(marks: [Mark]) -> Int { marks.count(mark => mark.is_mistake()) }

pub spec fn letters_in(answer: [Letter?]) -> [Letter] { answer.filter_map(key => key) }

// Poses are easy to confuse if they share a flag, or if one is the other's mirror image.
fn are_similar(one: Letter, other: Letter) -> Bool {
  flags = [one.right_hand, one.left_hand]
  other_flags = [other.right_hand, other.left_hand]
  flags.any(flag => other_flags.has(flag))
    or flags.all(flag => other_flags.any(image => image.x == -flag.x and image.y == flag.y))
}

// How unlikely each kind of mistake is.
const similar_cost = 3
const usual_cost = 4

// If there's a key for each letter, a blank is taken at its word. If that cost anything, passing
// over it would be a cheap way to turn a wrong letter beside it into a right one.
fn cost_of_blank(word: [Letter], answer: [Letter?]) -> Int {
  if answer.size == word.size { 0 } else { 1 }
}

// One way to account for the next letter that was sent, the next key that was typed, or both.
data Step { mark: Mark?, letters: Size, keys: Size, cost: Int }

// Whether the step's mark tells the truth about the start of this word and this answer.
spec fn Step.fits(self, word: [Letter], answer: [Letter?]) -> Bool {
  if @letters > min(word.size, 1) or @keys > min(answer.size, 1) { return false }
  sent: Letter? = if @letters == 1 { word[0] } else { none }
  typed: Letter? = if @keys == 1 { answer[0] } else { none }
  @letters + @keys > 0 and match @mark {
    some(mark) =>
      mark.sent() == sent and mark.typed() == typed and mark.is_mistake() == (sent != typed)
    none => sent is none and typed is none
  }
}

fn mark_key(sent: Letter, key: Letter?) -> Mark {
  typed = key else return :skipped(sent)
  if typed == sent { :right(sent) } else { :mistaken(sent, typed) }
}

fn pair(sent: Letter, key: Letter?, blank_cost: Int) -> Step {
  cost = match key {
    none => blank_cost
    some(typed) if typed == sent => 0
    some(typed) => if are_similar(sent, typed) { similar_cost } else { usual_cost }
  }

  Step { mark: mark_key(sent, key), letters: 1, keys: 1, cost }
}

// A blank that stands for no letter isn't a mistake.
fn first_steps(word: [Letter], answer: [Letter?], blank_cost: Int) -> List<Step> {
  claim every step in result { step.fits(word, answer) }
  claim result.is_empty() == (word.is_empty() and answer.is_empty())

  var steps = List<Step>()
  if not word.is_empty() and not answer.is_empty() {
    steps.push(pair(word[0], answer[0], blank_cost))
  }

  if word.first() is some(sent) {
    steps.push(Step { mark: :skipped(sent), letters: 1, keys: 0, cost: usual_cost })
  }

  if not answer.is_empty() {
    steps.push(match answer[0] {
      some(typed) => Step { mark: :extra(typed), letters: 0, keys: 1, cost: usual_cost }
      none => Step { mark: none, letters: 0, keys: 1, cost: 0 }
    })
  }

  steps
}

// Lines the answer up with the word in the likeliest way, so that one dropped letter doesn't make
// all of those after it wrong.
pub fn mark(word: [Letter], answer: [Letter?]) -> List<Mark> {
  // The marks account for each letter that was sent and each that was typed, in order, and a mark
  // is a mistake just if the two differ.
  claim result.filter_map(each => each.sent()) == word
  claim result.filter_map(each => each.typed()) == letters_in(answer)
  claim every each in result { each.is_mistake() == (each.sent() != each.typed()) }

  // Calling every letter skipped would meet those claims too. But only a wrong answer has mistakes,
  // and one without blanks has at most four for every three slips, so one or two aren't inflated.
  claim (mistakes_in(result) == 0) == (letters_in(answer) == word)
  claim if not answer.has(none) {
    3 * mistakes_in(result) <= 4 * spec_slips_ignoring_spare_blanks(word, answer, 0, 0)
  }

  // Unless a shift explains the answer better, each letter is judged by the key in its place. So
  // one that was typed there is never blamed.
  claim if is_best_in_order(word, answer) {
    result.size == word.size and every at in 0..word.size {
      result[at].sent() == word[at] and result[at].typed() == answer[at]
    }
  }

  marks = if needs_no_shift(word, answer) {
    mark_in_order(word, answer)
  } else {
    mark_by_cost(word, answer)
  }

  proof slips_agree_without_blanks(word, answer, 0, 0)
  proof cost_follows_slips(word, answer, 0, 0)
  proof right_answer_has_no_slips(word, answer, 0, 0)
  proof blanks_are_not_letters(answer)
  proof right_marks_spell_both(marks)
  marks
}

// Whether the answer has a key for each letter, and no shift explains it with fewer slips. A tie
// goes to the keys as they stand, since the costs could favor a shift that blames a right letter.
fn needs_no_shift(word: [Letter], answer: [Letter?]) -> Bool {
  claim result == is_best_in_order(word, answer)

  if answer.size != word.size { return false }
  var slips_in_order = 0
  for at, sent in word {
    if answer[at] != sent { slips_in_order += 1 }
  }

  slips_in_order <= slips_counting_blanks(word, answer)
}

// Returns the fewest slips in any lining-up, with every blank among them.
fn slips_counting_blanks(word: [Letter], answer: [Letter?]) -> Int {
  claim result == spec_slips_counting_blanks(word, answer, 0, 0)

  // later[j] is the count for answer[j..], and the letters after this one.
  var later = List.filled_by(answer.size + 1, j => answer.size - j)
  for i in reverse 0..word.size {
    invariant every j in 0..answer.size + 1 {
      later[j] == spec_slips_counting_blanks(word, answer, i, j)
    }

    var row = List.filled(answer.size + 1, word.size - i)
    for j in reverse 0..answer.size {
      paired = later[j + 1] + if answer[j] == word[i] { 0 } else { 1 }
      row[j] = min(paired, min(later[j], row[j + 1]) + 1)
    }

    later = row
  }

  later[0]
}

// Marks each letter by the key in its place.
fn mark_in_order(word: [Letter], answer: [Letter?]) -> List<Mark> {
  require answer.size == word.size

  claim result.size == word.size and every at in 0..word.size {
    result[at].sent() == word[at]
      and result[at].typed() == answer[at]
      and result[at].is_mistake() == (answer[at] != word[at])
  }

  claim result.filter_map(each => each.sent()) == word
  claim result.filter_map(each => each.typed()) == letters_in(answer)
  claim mistakes_in(result) == range_list(0, word.size).count(at => answer[at] != word[at])

  var marks = List<Mark>()
  for at, sent in word {
    invariant marks.size == at and every i in 0..at {
      marks[i].sent() == word[i]
        and marks[i].typed() == answer[i]
        and marks[i].is_mistake() == (answer[i] != word[i])
    }

    marks.push(mark_key(sent, answer[at]))
  }

  marks
}

// Marks the answer by the lining-up that costs least.
fn mark_by_cost(word: [Letter], answer: [Letter?]) -> List<Mark> {
  claim result.filter_map(each => each.sent()) == word
  claim result.filter_map(each => each.typed()) == letters_in(answer)
  claim every each in result { each.is_mistake() == (each.sent() != each.typed()) }

  // Each mistake costs something, unless it's a blank that's taken at its word.
  claim (answer.size == word.size and answer.has(none))
    or mistakes_in(result) <= least_cost(word, answer, 0, 0)
  claim answer.has(none) or similar_cost * mistakes_in(result) <= least_cost(word, answer, 0, 0)

  costs = cost_table(word, answer)
  var marks = List<Mark>(), letters = 0, keys = 0
  while best_step(word, answer, costs, letters, keys) is some(step) {
    invariant 0 <= letters <= word.size and 0 <= keys <= answer.size
    invariant marks.filter_map(each => each.sent()) == word[..letters]
    invariant marks.filter_map(each => each.typed()) == letters_in(answer[..keys])
    invariant (answer.size == word.size and answer.has(none))
      or mistakes_in(marks) + least_cost(word, answer, letters, keys)
        <= least_cost(word, answer, 0, 0)
    invariant answer.has(none)
      or similar_cost * mistakes_in(marks) + least_cost(word, answer, letters, keys)
        <= least_cost(word, answer, 0, 0)

    if step.mark is some(next) { marks.push(next) }
    (letters, keys) = (letters + step.letters, keys + step.keys)
  }

  marks
}

// Returns a table whose cell [i][j] is the least cost of lining up word[i..] with answer[j..].
fn cost_table(word: [Letter], answer: [Letter?]) -> List<List<Int>> {
  claim is_filled_from(word, answer, result, 0, 0)

  var costs = List.filled(word.size + 1, List.filled(answer.size + 1, 0))
  for i in reverse 0..word.size + 1 {
    for j in reverse 0..answer.size + 1 {
      invariant is_filled_from(word, answer, costs, i, j)

      if best_step(word, answer, costs, i, j) is some(step) {
        costs[i][j] = step.cost + costs[i + step.letters][j + step.keys]
      }
    }
  }

  costs
}

// Returns none at the end of both the word and the answer. In a tie, the key goes with the letter.
fn best_step(word: [Letter], answer: [Letter?], costs: [List<Int>], i: Int, j: Int) -> Step? {
  claim if result is some(step) {
    step.fits(word[i..], answer[j..])
  } else {
    i == word.size and j == answer.size
  }

  // Apart from a blank, the cheapest mistake is a similar pose. No slip costs more than
  // `usual_cost`, so this is where `mark` gets its limit of four mistakes for every three slips.
  claim if result is some(step) and step.mark is some(mark) and mark.is_mistake() {
    step.cost
      >= if step.keys == 1 and answer[j] is none {
        cost_of_blank(word, answer)
      } else {
        similar_cost
      }
  }

  claim if result is some(step) { step.cost >= 0 }

  claim if is_filled_from(word, answer, costs, i, j + 1)
      or is_filled_from(word, answer, costs, 0, 0) {
    if result is some(step) {
      least_cost(word, answer, i, j)
        == step.cost + least_cost(word, answer, i + step.letters, j + step.keys)
    }
  }

  steps = first_steps(word[i..], answer[j..], cost_of_blank(word, answer))
  steps.min_by(step => step.cost + costs[i + step.letters][j + step.keys])
}

pub fn grade(marks: [Mark]) -> Grade {
  claim (result == :clean) == (mistakes_in(marks) == 0)

  mistakes = marks.count(each => each.is_mistake())
  letters = marks.count(each => each.sent() is not none)
  if mistakes == 0 { :clean } else if mistakes * 2 > letters { :lost } else { :slip }
}
