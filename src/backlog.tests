const slack = 50ms

fn Backlog.draw(edit self, now: MonotonicTime) {
  @begin_draw(now)
  @end_draw()
}

test "a terminal that never confirms a draw is behind only while one is blocked" {
  start = Clock.monotonic()
  var backlog = Backlog.new()
  backlog.begin_draw(start)
  expect backlog.is_behind(start, slack)
  backlog.end_draw()
  expect not backlog.is_behind(start + each(0s, 1s, 1h), slack)
    and not backlog.has_replies_to_drain()
}

test "a lost confirmation holds the word up for half a minute, and never again" {
  start = Clock.monotonic()
  var backlog = Backlog.new()
  for _ in 0..2 { backlog.draw(start) }
  backlog.confirm(start + 1ms)
  expect backlog.is_behind(start + 30s, slack) and not backlog.is_behind(start + 31s, slack)

  backlog.draw(start + 31s)
  backlog.confirm(start + 31s + 1ms)
  expect not backlog.is_behind(start + 32s, slack)

  // A later stall is still noticed.
  backlog.draw(start + 32s)
  expect backlog.is_behind(start + 33s, slack)
}

test "a round trip that stays longer comes to be the usual one" {
  var now = Clock.monotonic(), backlog = Backlog.new(), was_late = List<Bool>()
  for trip in [1ms] + List.filled(101, 200ms) {
    backlog.draw(now)
    was_late.push(backlog.is_behind(now + trip, slack))
    backlog.confirm(now + trip)
    now += 1s
  }

  expect was_late[1] and was_late.last() == false
}

test "a terminal is silent once it's been given up on, until it confirms a draw" {
  start = Clock.monotonic()
  var backlog = Backlog.new()
  for _ in 0..2 { backlog.draw(start) }
  backlog.confirm(start + 1ms)
  for now in [start + 31s, start + 62s] {
    backlog.draw(now)
    expect not backlog.is_silent(now + slack, slack)
    expect backlog.is_silent(now + 1s, slack) and not backlog.is_behind(now + 1s, slack)
  }

  backlog.confirm(start + 70s)
  expect not backlog.is_silent(start + 71s, slack)
}

test "the replies that end a long stall don't make the next one seem usual" {
  start = Clock.monotonic()
  var backlog = Backlog.new()
  for _ in 0..2 { backlog.draw(start) }
  backlog.confirm(start + 1ms)
  for _ in 0..200 { backlog.draw(start + 31s) }
  for _ in 0..=200 { backlog.confirm(start + 42s) }
  backlog.draw(start + 43s)
  expect backlog.is_behind(start + 43s + 2 * slack, slack)
}

test "a pause is unseen until its own draw is confirmed, whatever is drawn for a key" {
  start = Clock.monotonic()
  var backlog = Backlog.new()
  backlog.begin_pause(start)
  has_own_draw = each(true, false)
  if has_own_draw { backlog.draw(start) }
  backlog.draw(start + if has_own_draw { 1ms } else { 100ms })
  expect backlog.is_pause_unseen() == has_own_draw
  backlog.confirm(start + 200ms)
  expect not backlog.is_pause_unseen()
}
