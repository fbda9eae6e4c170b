const slack = 50ms

fn Backlog.draw(edit self, now: MonotonicTime) {
  @begin_draw(now)
  @end_draw()
}

test "a terminal that never confirms a draw is behind only while one is blocked" {
  start = Clock.monotonic()
  var backlog = Backlog.new()
  backlog.begin_draw(start)
  expect backlog.is_behind(start, slack)
  backlog.end_draw()
  expect not backlog.is_behind(start + each(0s, 1s, 1h), slack)
    and not backlog.expects_confirmation()
}

test "a lost confirmation holds the word up for half a minute, and never again" {
  start = Clock.monotonic()
  var backlog = Backlog.new()
  for _ in 0..2 { backlog.draw(start) }
  backlog.confirm(start + 1ms)
  expect backlog.is_behind(start + 30s, slack) and not backlog.is_behind(start + 31s, slack)

  backlog.draw(start + 31s)
  backlog.confirm(start + 31s + 1ms)
  expect not backlog.is_behind(start + 32s, slack)

  // A later stall is still noticed.
  backlog.draw(start + 32s)
  expect backlog.is_behind(start + 33s, slack)
}

test "a round trip that stays longer comes to be the usual one" {
  var now = Clock.monotonic(), backlog = Backlog.new(), was_late = List<Bool>()
  for trip in [1ms] + List.filled(101, 200ms) {
    backlog.draw(now)
    was_late.push(backlog.is_behind(now + trip, slack))
    backlog.confirm(now + trip)
    now += 1s
  }

  expect was_late[1] and was_late.last() == false
}
