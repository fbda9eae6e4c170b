// Works out whether the terminal has fallen behind, from when it confirms each draw.

// A confirmation that takes longer than this is given up for lost.
const patience = 30s

// The usual round trip is the quickest of this many, so that it follows a link that changes.
const trips_kept = 100

data RoundTrip { took: Duration, ended: MonotonicTime }

pub type Backlog {
  // How many draws the system has yet to accept.
  blocked: Int = 0,
  // When each draw that hasn't been confirmed began, oldest first.
  unconfirmed: Deque<MonotonicTime> = Deque(),
  round_trips: List<RoundTrip> = [],
}

pub fn Backlog.new() -> Backlog { Backlog {} }

pub fn Backlog.begin_draw(edit self, now: MonotonicTime) {
  if @longest_wait(now) > patience { @forget() }
  @unconfirmed.push_back(now)
  @blocked += 1
}

pub fn Backlog.end_draw(edit self) { @blocked -= 1 }

pub fn Backlog.confirm(edit self, now: MonotonicTime) {
  began = @unconfirmed.pop_front() else return
  @round_trips.push(RoundTrip { took: now - began, ended: now })
  if @round_trips.size > trips_kept { _ = @round_trips.remove(0) }
}

// Gives up on any unconfirmed draws. If there are some, it expects nothing more of the terminal
// until that confirms a new one.
pub fn Backlog.forget(edit self) {
  if @unconfirmed.is_empty() { return }
  @unconfirmed.clear()
  @round_trips.clear()
}

// A draw may be confirmed up to `slack` later than usual.
pub fn Backlog.is_behind(self, now: MonotonicTime, slack: Duration) -> Bool {
  if @blocked > 0 { return true }
  usual = @round_trips.map(trip => trip.took).min() else return false
  if usual + slack < @longest_wait(now) <= patience { return true }

  // The word went on during the slack, so a pose that has just arrived late is owed that time.
  @round_trips.any(trip => trip.took > usual + slack and now < trip.ended + slack)
}

// Nothing is expected of a terminal that has never confirmed a draw.
pub fn Backlog.expects_confirmation(self) -> Bool {
  not @unconfirmed.is_empty() and not @round_trips.is_empty()
}

fn Backlog.longest_wait(self, now: MonotonicTime) -> Duration {
  now - (@unconfirmed.first() else now)
}
