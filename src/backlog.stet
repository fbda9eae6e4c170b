// Works out whether the terminal has fallen behind, from when it confirms each draw.
import ./signal { frame_time }

// A confirmation that takes longer than this is given up for lost.
const patience = 30s

// Some terminals never reply, and Esc is slow for as long as a reply is awaited. So one that hasn't
// replied yet only gets this long, which is enough for a distant connection's round trip.
const first_reply_wait = 1s

// The usual round trip is the quickest of this many, so that it follows a link that changes.
const trips_kept = 100

data Draw {
  began: MonotonicTime,
  // Once draws have been given up, the next replies may be theirs, so those time no round trip.
  is_timed: Bool,
}

data RoundTrip { took: Duration, ended: MonotonicTime }

pub type Backlog {
  // How many draws the system has yet to accept.
  blocked: Int = 0,
  // The draws that haven't been confirmed, oldest first.
  unconfirmed: Deque<Draw> = Deque(),
  round_trips: List<RoundTrip> = [],
  // Whether the patience has run out, and nothing has been confirmed since.
  has_given_up: Bool = false,
  // When the pause before a word began, until a draw of it is confirmed.
  unseen_pause: MonotonicTime? = none,
}

pub fn Backlog.new() -> Backlog { Backlog {} }

pub fn Backlog.begin_draw(edit self, now: MonotonicTime) {
  if @longest_wait(now) > patience {
    @forget()
    @has_given_up = true
  }

  @unconfirmed.push_back(Draw { began: now, is_timed: not @has_given_up })
  @blocked += 1
}

pub fn Backlog.end_draw(edit self) { @blocked -= 1 }

pub fn Backlog.confirm(edit self, now: MonotonicTime) {
  @has_given_up = false
  draw = @unconfirmed.pop_front() else return
  if @unseen_pause is some(pause) and draw.began >= pause { @unseen_pause = none }
  if draw.is_timed {
    @round_trips.push(RoundTrip { took: now - draw.began, ended: now })
  }

  if @round_trips.size > trips_kept { _ = @round_trips.remove(0) }
}

// Stops waiting for the draws that haven't been confirmed.
pub fn Backlog.forget(edit self) { @unconfirmed.clear() }

pub fn Backlog.begin_pause(edit self, now: MonotonicTime) { @unseen_pause = now }

// Whether the draw that began the pause, or an earlier one, has yet to be confirmed. A repeat's
// pause may change nothing on the screen, and then no later draw stands in for it.
pub fn Backlog.is_pause_unseen(self) -> Bool {
  @unseen_pause is some(pause)
    and @unconfirmed.first() is some(oldest)
    and oldest.began < pause + frame_time
}

// Whether a word should wait. A draw may be confirmed up to `slack` later than usual.
pub fn Backlog.is_behind(self, now: MonotonicTime, slack: Duration) -> Bool {
  if @blocked > 0 { return true }
  if @has_given_up { return false }
  usual = @usual_trip() else return false
  if usual + slack < @longest_wait(now) <= patience { return true }

  // The word went on during the slack, so a pose that has just arrived late is owed that time.
  @round_trips.any(trip => trip.took > usual + slack and now < trip.ended + slack)
}

// Whether the draws that came after giving up are late too. Then it wasn't only a confirmation that
// was lost, and nothing may be reaching the screen.
pub fn Backlog.is_silent(self, now: MonotonicTime, slack: Duration) -> Bool {
  @has_given_up and @usual_trip() is some(usual) and @longest_wait(now) > usual + slack
}

// Whether to wait for replies before giving the terminal back. One that has never replied isn't
// waited for, or quitting would always be slow there.
pub fn Backlog.has_replies_to_drain(self) -> Bool {
  not @unconfirmed.is_empty() and not @round_trips.is_empty()
}

// Whether input that looks like the start of a reply may really be one. That includes the
// terminal's very first reply.
pub fn Backlog.should_hold_back_input(self, now: MonotonicTime) -> Bool {
  is_new = not @has_given_up and @longest_wait(now) <= first_reply_wait
  not @unconfirmed.is_empty() and (is_new or not @round_trips.is_empty())
}

fn Backlog.usual_trip(self) -> Duration? { @round_trips.map(trip => trip.took).min() }

fn Backlog.longest_wait(self, now: MonotonicTime) -> Duration {
  now - (@unconfirmed.first()?.began else now)
}
