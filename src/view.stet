// What the screen shows, and what each key does.
import extra/term_ui as ui
import ./app { App }
import ./chart
import ./menu_view
import ./practice_view
import ./progress_view
import ./report_view
import ./widgets { bad }

// Enough for the menu, or for two of the smallest figures side by side.
const min_screen_width = 40

// This runs again after every key or timer, so the state changes only inside handlers.
pub fn show(edit app: App) {
  if app.screen is :practice(practice) {
    practice_view.status_line(practice, is_saved: app.save_warning() is none)
  } else if app.save_warning() is some(warning) {
    ui.text(warning, style: bad)
  }

  var is_in_view = false
  ui.with_size((columns, rows) => { is_in_view = show_with_chart(edit app, columns, rows) })

  // While Tab is listed, the keys only fit in 80 columns with shorter words.
  is_help_brief = is_in_view and app.screen is :practice(current) and current.verdict is none

  // This is outside the layout, so that no key is lost when the chart covers the signaler.
  if edit app.screen is :practice(practice) and practice.verdict is none {
    practice_view.read_answer(edit practice, is_help_brief)
  }

  hide_help = if is_help_brief { "hide" } else { "hide chart" }
  chart_help = if app.is_chart_open { hide_help } else { "chart" }
  if ui.is_pressed(:char('?'), help: chart_help) { app.toggle_chart() }
  if app.screen is :practice(_) {
    if ui.is_pressed(:escape, help: "finish") {
      app.finish()
      app.save()
    }
  } else if app.screen is :progress {
    if ui.is_pressed(:escape, help: "back") { app.screen = :menu }
  } else if ui.is_pressed(:escape, help: "quit") or ui.is_pressed(:char('q')) {
    ui.quit()
  }

  ui.key_help()
}

// The chart goes beside the screen if both fit, so that a beginner can look poses up while a word
// is being sent. Otherwise it covers the screen, the word waits, and this returns false.
fn show_with_chart(edit app: App, columns: Int, rows: Int) -> Bool {
  letters = app.lesson.letters()
  var chart_width = 0
  if app.is_chart_open {
    if chart.columns_needed(letters.size, rows) is some(needed) and needed <= columns {
      chart_width = max(needed, min(columns * 9 / 20, columns - min_screen_width))
      if columns - chart_width < min_screen_width { chart_width = columns }
    } else {
      ask_for_room(edit app)
      return false
    }
  }

  ui.row(height: :fill, () => {
    if chart_width < columns { ui.column(width: :fill, () => show_screen(edit app)) }
    if chart_width > 0 {
      ui.canvas(width: :fixed(chart_width), (edit frame) => chart.draw(edit frame, letters))
    }
  })

  if chart_width == columns
      and edit app.screen is :practice(practice)
      and practice.verdict is none {
    practice_view.note_hidden(edit practice)

    // A chart that covers the screen has the answer below it, if it can spare the row.
    if chart.columns_needed(letters.size, rows - 1) is some(needed) and needed <= columns {
      practice_view.answer_line(practice, columns)
    }
  }

  chart_width < columns
}

fn ask_for_room(edit app: App) {
  if edit app.screen is :practice(practice) { practice_view.note_hidden(edit practice) }
  ui.text("Make the window larger to see the chart.", align: :center)
}

fn show_screen(edit app: App) {
  if edit app.screen is :practice(practice) {
    // The word is saved before its verdict is drawn.
    was_checked = practice_view.show(edit practice, edit app.shown_mistake)
    if was_checked { app.save() }
  } else if app.screen is :report(practice) {
    report_view.show(practice, app.profile)
    if ui.is_pressed(:enter, help: "practice again") { app.open_menu() }
  } else if app.screen is :progress and app.profile is some(profile) {
    progress_view.show(profile)
  } else {
    menu_view.show(edit app)
  }
}
