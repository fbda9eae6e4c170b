fn tally_of(marks: [Mark]) -> Tally {
  var tally = Tally.new()
  for mark in marks { tally.add(mark) }
  tally
}

test "missed letters need work, with the worst first" {
  tally = tally_of([:right(:a), :skipped(:b), :mistaken(:h, :z), :mistaken(:h, :z), :extra(:e)])
  expect tally.needing_work() == [:h, :b]
  twice = MixUp { typed: :z, times: 2 }
  expect tally.of(:h) == Record { sent: 2, missed: 2, read_as: [twice], trouble: 8 }
  expect tally.of(:z) == Record { trouble: 4 }
  expect tally.of(:e) == Record {}
}

test "a miss is worked off by four right readings, and any number of them by twelve" {
  (misses, readings) = each((1, 4), (50, 12))
  var tally = tally_of(List.filled(misses, Mark.skipped(:k)))
  for _ in 0..readings {
    expect tally.needing_work() == [:k]
    tally.add(:right(:k))
  }

  expect tally.needing_work().is_empty()
}

test "earlier right readings don't hide a new miss" {
  expect tally_of(List.filled(30, Mark.right(:e)) + [:skipped(:e)]).needing_work() == [:e]
}

test "the usual mix-up is the commonest one" {
  tally = tally_of([:mistaken(:a, :b), :mistaken(:a, :g), :mistaken(:a, :g), :mistaken(:a, :c)])
  expect tally.of(:a).usual_mix_up() == :g
  expect tally.of(:b).usual_mix_up() is none
}

test "the usual mix-up is what a list of every mistake would give, even in a tie" (
  picks: List<u8>,
) {
  typed = picks.map(pick => Letter.all[1 + pick % 4])
  record = tally_of(typed.map(letter => Mark.mistaken(:a, letter))).of(:a)
  expect record.usual_mix_up() == typed.max_by(letter => typed.count(other => other == letter))
  expect record.read_as.size <= 4
}
