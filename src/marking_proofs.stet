// The terms of the marking's claims, and why `mark` finds no more mistakes than it has to. Nothing
// here runs.
part of marking

// Returns the fewest slips that explain answer[j..] as a reading of word[i..]. A blank that stands
// for no letter isn't one. This knows nothing of the marking's costs.
pub spec fn spec_slips_ignoring_spare_blanks(
  word: [Letter],
  answer: [Letter?],
  i: Int,
  j: Int,
) -> Int {
  decreases word.size + answer.size - i - j
  claim result >= 0

  if not 0 <= i <= word.size or not 0 <= j <= answer.size { return 0 }
  if j == answer.size { return word.size - i }
  added = spec_slips_ignoring_spare_blanks(word, answer, i, j + 1)
    + if answer[j] is none { 0 } else { 1 }
  if i == word.size { return added }
  missing = spec_slips_ignoring_spare_blanks(word, answer, i + 1, j) + 1
  paired = spec_slips_ignoring_spare_blanks(word, answer, i + 1, j + 1)
    + if answer[j] == word[i] { 0 } else { 1 }
  min(paired, min(missing, added))
}

// The same, but every blank is a slip. `slips_counting_blanks` is the version that runs.
spec fn spec_slips_counting_blanks(word: [Letter], answer: [Letter?], i: Int, j: Int) -> Int {
  decreases word.size + answer.size - i - j
  claim 0 <= result

  if not 0 <= i <= word.size or not 0 <= j <= answer.size { return 0 }
  if i == word.size or j == answer.size { return (word.size - i) + (answer.size - j) }
  added = spec_slips_counting_blanks(word, answer, i, j + 1) + 1
  missing = spec_slips_counting_blanks(word, answer, i + 1, j) + 1
  paired = spec_slips_counting_blanks(word, answer, i + 1, j + 1)
    + if answer[j] == word[i] { 0 } else { 1 }
  min(paired, min(missing, added))
}

// Whether there's a key for each letter, and no other lining-up has fewer slips than pairing them
// off in order.
spec fn is_best_in_order(word: [Letter], answer: [Letter?]) -> Bool {
  answer.size == word.size
    and range_list(0, word.size).count(at => answer[at] != word[at])
      <= spec_slips_counting_blanks(word, answer, 0, 0)
}

// Returns the least cost of lining up word[i..] with answer[j..].
spec fn least_cost(word: [Letter], answer: [Letter?], i: Int, j: Int) -> Int {
  decreases word.size + answer.size - i - j
  claim result >= 0

  if not 0 <= i <= word.size or not 0 <= j <= answer.size { return 0 }
  if j == answer.size {
    return if i == word.size { 0 } else { least_cost(word, answer, i + 1, j) + usual_cost }
  }

  added = least_cost(word, answer, i, j + 1) + if answer[j] is none { 0 } else { usual_cost }
  if i == word.size { return added }
  missing = least_cost(word, answer, i + 1, j) + usual_cost
  paired = least_cost(word, answer, i + 1, j + 1)
    + pair(word[i], answer[j], cost_of_blank(word, answer)).cost
  min(paired, min(missing, added))
}

// Whether the table is right from this cell on, in reading order. The last cell starts out right.
spec fn is_filled_from(
  word: [Letter],
  answer: [Letter?],
  costs: [List<Int>],
  row: Int,
  column: Int,
) -> Bool {
  costs.size == word.size + 1
    and every line in costs { line.size == answer.size + 1 }
    and costs[word.size][answer.size] == 0
    and every i in 0..word.size + 1 {
      every j in 0..answer.size + 1 {
        if i > row or (i == row and j >= column) { costs[i][j] == least_cost(word, answer, i, j) }
      }
    }
}

proof fn cost_follows_slips(word: [Letter], answer: [Letter?], i: Int, j: Int) {
  require 0 <= i <= word.size, 0 <= j <= answer.size
  decreases word.size + answer.size - i - j

  claim least_cost(word, answer, i, j) <= 4 * spec_slips_ignoring_spare_blanks(word, answer, i, j)

  if i < word.size { cost_follows_slips(word, answer, i + 1, j) }
  if j < answer.size { cost_follows_slips(word, answer, i, j + 1) }
  if i < word.size and j < answer.size { cost_follows_slips(word, answer, i + 1, j + 1) }
}

proof fn right_answer_has_no_slips(word: [Letter], answer: [Letter?], i: Int, j: Int) {
  require 0 <= i <= word.size, 0 <= j <= answer.size
  decreases answer.size - j

  claim if letters_in(answer[j..]) == word[i..] {
    spec_slips_ignoring_spare_blanks(word, answer, i, j) == 0
  }

  if j < answer.size {
    right_answer_has_no_slips(word, answer, i, j + 1)
    if i < word.size { right_answer_has_no_slips(word, answer, i + 1, j + 1) }
  }
}

proof fn blanks_are_not_letters(answer: [Letter?]) {
  claim letters_in(answer).size <= answer.size - if answer.has(none) { 1 } else { 0 }

  if not answer.is_empty() { blanks_are_not_letters(answer[..answer.size - 1]) }
}

proof fn slips_agree_without_blanks(word: [Letter], answer: [Letter?], i: Int, j: Int) {
  require 0 <= i <= word.size, 0 <= j <= answer.size
  decreases word.size + answer.size - i - j

  claim if not answer.has(none) {
    spec_slips_counting_blanks(word, answer, i, j)
      == spec_slips_ignoring_spare_blanks(word, answer, i, j)
  }

  if i < word.size { slips_agree_without_blanks(word, answer, i + 1, j) }
  if j < answer.size { slips_agree_without_blanks(word, answer, i, j + 1) }
  if i < word.size and j < answer.size { slips_agree_without_blanks(word, answer, i + 1, j + 1) }
}

proof fn right_marks_spell_both(marks: [Mark]) {
  claim if mistakes_in(marks) == 0 {
    marks.filter_map(each => each.sent()) == marks.filter_map(each => each.typed())
  }

  if not marks.is_empty() { right_marks_spell_both(marks[..marks.size - 1]) }
}
