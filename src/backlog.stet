// Works out whether the terminal has fallen behind, from when it confirms each draw.

// How much later than usual a draw may be confirmed, as by a terminal that's busy painting.
const slack = 50ms

// A confirmation that takes longer than this is given up for lost.
const patience = 30s

// The usual round trip is the quickest of this many, so that it follows a link that changes.
const trips_kept = 100

pub type Backlog {
  // How many draws the system has yet to accept.
  blocked: Int = 0,
  // When each draw that hasn't been confirmed began, oldest first.
  unconfirmed: Deque<MonotonicTime> = Deque(),
  round_trips: List<Duration> = [],
  caught_up_at: MonotonicTime? = none,
}

pub fn Backlog.new() -> Backlog { Backlog {} }

pub fn Backlog.begin_draw(edit self, now: MonotonicTime) {
  if @longest_wait(now) > patience { @forget() }
  @unconfirmed.push_back(now)
  @blocked += 1
}

pub fn Backlog.end_draw(edit self) { @blocked -= 1 }

pub fn Backlog.confirm(edit self, now: MonotonicTime) {
  // The word went on during the slack, so the pose that has just arrived is owed that time.
  if @is_overdue(now) { @caught_up_at = now + slack }

  began = @unconfirmed.pop_front() else return
  @round_trips.push(now - began)
  if @round_trips.size > trips_kept { _ = @round_trips.remove(0) }
}

// Expects nothing more of the terminal until it confirms a new draw.
pub fn Backlog.forget(edit self) {
  @unconfirmed.clear()
  @round_trips.clear()
}

pub fn Backlog.is_behind(self, now: MonotonicTime) -> Bool {
  @blocked > 0 or @is_overdue(now) or (@caught_up_at is some(time) and now < time)
}

// Nothing is expected of a terminal that has never confirmed a draw.
pub fn Backlog.expects_confirmation(self) -> Bool {
  not @unconfirmed.is_empty() and not @round_trips.is_empty()
}

fn Backlog.is_overdue(self, now: MonotonicTime) -> Bool {
  @round_trips.min() is some(usual) and usual + slack < @longest_wait(now) <= patience
}

fn Backlog.longest_wait(self, now: MonotonicTime) -> Duration {
  now - (@unconfirmed.first() else now)
}
