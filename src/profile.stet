// A scout who gave their name, and how much of their practice is safely in their record.
import zone { Zone }
import ./history { History }
import ./practice { Practice }
import ./record_file { RecordFile }

// term_ui copies the app at every key and frame, so the large parts are shared.
pub type Profile {
  pub readonly file: RecordFile,
  // The sessions that have ended.
  pub readonly history: Frozen<History>,
  // What was last loaded or saved, and why it isn't the latest if it isn't.
  pub readonly saved: Frozen<History>,
  pub readonly save_failure: Text? = none,
  has_saved_words: Bool = false,
  zone: Frozen<Zone>,
  session_began: Moment = Moment.epoch(),
}

// The caller has to hold the file's lock for as long as it uses the profile.
pub fn Profile.load(take file: RecordFile, zone: Zone) -> Profile {
  history = Frozen.of(file.load())
  Profile { file, history, saved: history, zone: Frozen.of(zone) }
}

pub fn Profile.begin_session(edit self, now: Moment) { @session_began = now }

pub fn Profile.history_with(self, practice: Practice) -> History {
  @history.after(practice, @zone.to_local(@session_began).date)
}

pub fn Profile.end_session(edit self, practice: Practice) {
  @history = Frozen.of(@history_with(practice))
}

// Each save writes everything, so one that works makes up for any that failed.
pub fn Profile.save(edit self, take latest: History) {
  // The scout is warned unless the latest history is saved.
  claim @save_failure is not none or @saved.value == old latest
  claim if @saved.value != old @saved.value { RecordFile.save(_, @saved.value) returned _ }
  claim before RecordFile.save(file, _) { file == old @file }

  if @save_failure is none and latest == @saved.value and not @has_lost_words() { return }
  @file.save(latest) catch e {
    @save_failure = e.unquoted()
    return
  }

  (@saved, @save_failure, @has_saved_words) = (Frozen.of(latest), none, true)
}

// Whether words that this run saved have gone from the record since. Another copy that has only
// added its own sessions has lost none.
fn Profile.has_lost_words(self) -> Bool {
  if not @has_saved_words { return false }

  // This loads through a copy, so that what it finds isn't taken for this run's own.
  var file = copy @file
  found = file.load() catch _ { return true }
  found.sessions.first_items(@saved.sessions.size) != @saved.sessions
}
