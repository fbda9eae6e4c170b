// The screen on which words are sent, typed and checked.
import extra/term_ui as ui
import extra/tui { Run }
import ./alphabet { Letter, capitals, rest }
import ./app { App }
import ./attempt { Verdict }
import ./figure { Arms }
import ./mistakes_view
import ./output { Output }
import ./pace { per_minute, sustained }
import ./practice { Practice }
import ./signal { frame_time, slack }
import ./widgets { bad, good, muted, pace_text, signaler, strong }

// The other screens have room for `App.save_warning`, which gives the cause too.
const unsaved_label = "Saving failed!"

pub fn status_line(practice: Practice, is_saved: Bool) {
  pace = pace_text(practice.attempt.sending_pace())
  ui.row(gap: 2, () => {
    // On a row of its own, this could leave too little room for the signaler or a mistake.
    if not is_saved {
      ui.label(unsaved_label, style: bad, width: :fixed(unsaved_label.size))
    }

    if practice.attempt.repeat_pace is none {
      ui.label("Word {practice.word_number}", style: strong)
      ui.label(pace)
    } else {
      // If these could shrink, a narrow window would cut off "again" or the pace's digits.
      title = "Word {practice.word_number} again"
      ui.label(title, style: strong, width: :fixed(title.size))
      ui.label(pace, width: :fixed(pace.size))
    }

    ui.spacer()
    if sustained(practice.readings) is some(best) {
      ui.label("Sustained: {per_minute(best)}", style: good)
    }
  })
}

// Returns true if a word has just been checked.
pub fn show(edit practice: Practice, edit shown_mistake: Size) -> Bool {
  if practice.attempt.verdict is some(verdict) {
    ui.with_size((columns, _) => show_verdict(practice, verdict, edit shown_mistake, columns))
    if ui.is_pressed(:enter) {
      practice.next_word()
      shown_mistake = 0
    }

    false
  } else {
    show_signal(edit practice)
    if ui.is_pressed(:enter) { practice.check() }
    if ui.is_pressed(:tab) { practice.ask_again() }
    practice.attempt.verdict is not none
  }
}

// The answer takes a row below the signaler.
pub fn can_send_in(columns: Int, rows: Int) -> Bool {
  figure.rows_within(columns, rows - 1) >= figure.min_rows
}

fn show_signal(edit practice: Practice) {
  ui.with_size((columns, rows) => {
    // The word waits while it can't be seen, for lack of room or because the terminal is behind.
    if not can_send_in(columns, rows) {
      note_hidden(edit practice)
      return ui.text("Make the window larger to see the signaler.", align: :center)
    }

    if not practice.attempt.signal.is_finished() and ui.every("frame", frame_time) {
      play_frame(edit practice)
    }

    motion = practice.attempt.signal.motion()
    signaler(Arms.swinging(motion.from, motion.to, motion.progress))
    answer_line(practice, columns)
  })
}

// Tells Output when the pause before a sending begins, so that `play_frame` can wait for its first
// draw. Call this in every pass, on every screen, since it compares each with the one before.
pub fn watch_for_pause(app: App) {
  is_pausing = app.screen is :practice(practice) and practice.attempt.signal.is_pausing()
  if ui.has_changed("pause", "{is_pausing}") and is_pausing {
    Output.begin_pause(Clock.monotonic())
  }
}

// The pause waits only until it's on the screen. If it also waited for the draw of a key, typing
// could keep a stall off the stopwatch, which starts with the first letter.
fn play_frame(edit practice: Practice) {
  if not practice.attempt.signal.is_pausing() or Output.is_pause_unseen() {
    (now, allowed) = (Clock.monotonic(), slack(practice.attempt.sending_pace()))
    if Output.is_behind(now, allowed) { return }
    if Output.is_silent(now, allowed) { practice.note_unseen() }
  }

  practice.tick(ui.elapsed())
}

// Call this in place of showing the signaler. A pass may be given a size that layout then corrects,
// so this waits a moment, to be sure that the screen really was drawn that way.
pub fn note_hidden(edit practice: Practice) {
  // The timer only fires once, so it mustn't be used up before a repeat begins.
  if practice.attempt.signal.has_shown_word() { return }
  if not practice.attempt.was_hidden and ui.after("hidden", 1ms) { practice.note_hidden() }
}

// Nothing here gives away how long the word is, or whether a letter is right.
pub fn answer_line(practice: Practice, columns: Int) {
  if practice.attempt.answer.is_empty() {
    hint = if practice.attempt.signal.is_finished() {
      "Type the word. Take your time."
    } else {
      "Type as you read, or afterward."
    }

    return ui.label(hint, style: muted, align: :center)
  }

  keys = practice.attempt.answer.last_items(columns / 2).map(key => key?.capital() else "_")
  ui.label(keys.join(" "), style: strong, align: :center)
}

pub fn read_answer(edit practice: Practice) {
  if ui.is_pressed(:char(' ')) { practice.type_key(none) }
  if ui.is_pressed(:backspace) { practice.erase_key() }

  // Some terminals send Ctrl-H for Backspace.
  if ui.is_pressed(:char('h'), mods: :ctrl) { practice.erase_key() }

  ui.on_event(event => {
    :key(:char(char), :plain) = event else return false
    practice.type_key(Letter.from_char(char) else return false)
    true
  })
}

fn show_verdict(practice: Practice, verdict: Verdict, edit shown_mistake: Size, columns: Int) {
  word = capitals(practice.attempt.word)
  outcome = if verdict.grade == :clean {
    signaler(Arms.holding(rest))
    Run { text: "{word} is right!", style: good }
  } else {
    mistakes_view.show(verdict.marks, edit shown_mistake)
    Run { text: "It was {word}.", style: bad }
  }

  next = what_comes_next(practice, verdict, columns)
  ui.styled_text([outcome, Run { text: " {next}" }], align: :center)
}

// In fewer columns, a long message would leave no room for a mistake's poses.
const columns_for_long_message = 40

fn what_comes_next(practice: Practice, verdict: Verdict, columns: Int) -> Text {
  if verdict.outcome != :counted {
    scope = if verdict.outcome == :only_kept { " toward your pace" } else { "" }
    held_up = "The word was held up, so it doesn't count{scope}."
    if not practice.has_outrun_connection() { return held_up }
    advice = "The connection can't keep up. Start again slower."
    return if columns < columns_for_long_message { advice } else { "{held_up}\n{advice}" }
  }

  sent_at = practice.attempt.first_pace
  if practice.pace > sent_at { return "Speeding up to {per_minute(practice.pace)}." }
  if practice.pace < sent_at { return "Easing off to {per_minute(practice.pace)}." }
  "Staying at {per_minute(practice.pace)}."
}
