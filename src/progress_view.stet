// The screen that lists a scout's sessions, and the letters that need work.
import extra/term_ui as ui
import ./history { History, Session }
import ./pace { per_minute }
import ./profile { Profile }
import ./report
import ./widgets { good, muted, strong }

pub fn show(profile: Profile) {
  history = profile.history.value
  ui.column(height: :fill, padding: (1, 0), () => {
    ui.label("Progress for {profile.file.name} (↑ ↓)", style: good)

    // The letters are the first item, since below the sessions they could be thousands of rows
    // down.
    count = history.sessions.size
    ui.scroll_list("progress", 1 + count, at => {
      if at == 0 { top(history) } else { ui.text(describe(history.sessions[count - at])) }
    })
  })
}

fn top(history: History) {
  letters = history.tally.needing_work()
  ui.column(() => {
    ui.label("Letters to work on", style: strong)
    if letters.is_empty() { ui.label("None", style: muted) }
    for letter in letters { ui.text(report.letter_line(history.tally, letter)) }

    ui.label("")
    ui.label("Sessions, newest first", style: strong)
    if history.sessions.is_empty() { ui.label("None yet", style: muted) }
  })
}

fn describe(session: Session) -> Text {
  letters = session.lesson.letters().size
  words = "{session.words_clean} of {session.words_checked} clean"
  pace = if session.sustained is some(earned) { "pace {per_minute(earned)}" } else { "no pace" }
  "{session.date}  {letters} letters, {words}, chart open for {session.words_with_chart}, {pace}"
}
