// Chooses the words to send.
import random
import ./lesson { Lesson, Word }
import ./tally { Tally }

// After one miss, a letter is chosen nine times as often as one that gives no trouble.
const weight_for_trouble = 2

// A card wears each time that it's sent, and more slowly if it has a letter that gives trouble.
// If all wore alike, a letter that's in most of the words could never get more than its usual
// share, since the few words without it would always be the freshest.
const usual_wear = 3
const wear_in_a_drill = 1

data Card { word: Word, wear: Int = 0 }

pub type Deck {
  pub readonly lesson: Lesson,
  cards: List<Card>,
  last: Word? = none,
  rng: random.Rng,
}
  claim every card in @cards { @lesson.allows(card.word) }

pub fn Deck.new(lesson: Lesson, seed: u64) -> Deck {
  claim result.lesson == lesson

  Deck { lesson, cards: lesson.words().map(word => Card { word }), rng: random.new(seed) }
}

// Chooses a letter first, and then a word for it, so that a letter in few words still gets its
// share of practice. The word is one of those that are least worn, since a word that the scout
// remembers can be guessed without being read.
pub fn Deck.draw(edit self, tally: Tally) -> Word {
  // This holds whatever is in the tally, even a letter from a later lesson that was typed by
  // mistake.
  claim @lesson == old @lesson and @lesson.allows(result)

  letters = @lesson.letters()
  weights = letters.map(letter => F64(1 + weight_for_trouble * tally.of(letter).trouble))
  letter = letters[@rng.weighted(weights) else panic("every letter has a weight")]

  @rng.shuffle(edit @cards)
  chosen = @cards.find_min_by(card => (not card.word.has(letter), card.word == @last, card.wear))
  edit card = @cards[chosen else panic("every lesson has words")]
  is_drill = card.word.any(sent => tally.of(sent).trouble > 0)
  card.wear += if is_drill { wear_in_a_drill } else { usual_wear }
  @last = card.word
  card.word
}
