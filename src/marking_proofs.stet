// Why `mark` finds no more mistakes than it has to.
part of marking

// Returns the least cost of lining up word[i..] with answer[j..].
spec fn least_cost(word: [Letter], answer: [Letter?], i: Int, j: Int) -> Int {
  decreases word.size + answer.size - i - j
  claim result >= 0

  if not 0 <= i <= word.size or not 0 <= j <= answer.size { return 0 }
  if j == answer.size {
    return if i == word.size { 0 } else { least_cost(word, answer, i + 1, j) + usual_cost }
  }

  added = least_cost(word, answer, i, j + 1) + if answer[j] is none { 0 } else { usual_cost }
  if i == word.size { return added }
  missing = least_cost(word, answer, i + 1, j) + usual_cost
  paired = least_cost(word, answer, i + 1, j + 1)
    + pair(word[i], answer[j], cost_of_blank(word, answer)).cost
  min(paired, min(missing, added))
}

// Whether the table is right from this cell on, in reading order. The last cell starts out right.
spec fn is_filled_from(
  word: [Letter],
  answer: [Letter?],
  costs: [List<Int>],
  row: Int,
  column: Int,
) -> Bool {
  costs.size == word.size + 1
    and every line in costs { line.size == answer.size + 1 }
    and costs[word.size][answer.size] == 0
    and every i in 0..word.size + 1 {
      every j in 0..answer.size + 1 {
        if i > row or (i == row and j >= column) { costs[i][j] == least_cost(word, answer, i, j) }
      }
    }
}

proof fn cost_follows_slips(word: [Letter], answer: [Letter?], i: Int, j: Int) {
  require 0 <= i <= word.size, 0 <= j <= answer.size
  decreases word.size + answer.size - i - j

  claim least_cost(word, answer, i, j) <= 4 * fewest_slips(word, answer, i, j)

  if i < word.size { cost_follows_slips(word, answer, i + 1, j) }
  if j < answer.size { cost_follows_slips(word, answer, i, j + 1) }
  if i < word.size and j < answer.size { cost_follows_slips(word, answer, i + 1, j + 1) }
}

proof fn right_answer_has_no_slips(word: [Letter], answer: [Letter?], i: Int, j: Int) {
  require 0 <= i <= word.size, 0 <= j <= answer.size
  decreases answer.size - j

  claim if letters_in(answer[j..]) == word[i..] { fewest_slips(word, answer, i, j) == 0 }

  if j < answer.size {
    right_answer_has_no_slips(word, answer, i, j + 1)
    if i < word.size { right_answer_has_no_slips(word, answer, i + 1, j + 1) }
  }
}

proof fn blanks_are_not_letters(answer: [Letter?]) {
  claim letters_in(answer).size <= answer.size - if answer.has(none) { 1 } else { 0 }

  if not answer.is_empty() { blanks_are_not_letters(answer[..answer.size - 1]) }
}

proof fn edits_without_blanks(word: [Letter], answer: [Letter?], i: Int, j: Int) {
  require 0 <= i <= word.size, 0 <= j <= answer.size
  decreases word.size + answer.size - i - j

  claim if not answer.has(none) {
    fewest_edits(word, answer, i, j) == fewest_slips(word, answer, i, j)
  }

  if i < word.size { edits_without_blanks(word, answer, i + 1, j) }
  if j < answer.size { edits_without_blanks(word, answer, i, j + 1) }
  if i < word.size and j < answer.size { edits_without_blanks(word, answer, i + 1, j + 1) }
}
