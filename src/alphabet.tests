import ./testing/standard

test "every pose is the one that's taught" {
  letter = each(Letter.all)
  (one, other) = (letter.pose().right_hand, letter.pose().left_hand)
  meaning = standard.meaning(standard.position(one.x, one.y), standard.position(other.x, other.y))
  expect meaning == letter.capital()
}

test "A to D are made by the signaler's right hand, on the reader's left" {
  expect spell("abc").all(letter => letter.right_hand.x == -1)
  expect spell("abcd").all(letter => letter.left_hand == :down)
}

test "a key is a letter in either case, and nothing else is" {
  expect capitals(spell("Scout")) == "SCOUT"
  expect Letter.from_char(each('1', ' ', 'é', '@', '[')) is none
}
