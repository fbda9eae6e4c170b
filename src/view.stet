// What the screen shows, and what each key does.
import extra/term_ui as ui
import ./app { App }
import ./chart
import ./key_list { KeyList }
import ./menu_view
import ./practice_view { can_send_in }
import ./progress_view
import ./report_view
import ./widgets { bad }

// Enough for the menu, or for two of the smallest figures side by side.
const min_screen_width = 40

// This runs again after every key or timer, so the state changes only inside handlers.
pub fn show(edit app: App) {
  if app.screen is :practice(practice) {
    practice_view.status_line(practice, is_saved: app.save_warning() is none)
  } else if app.save_warning() is some(warning) {
    ui.text(warning, style: bad)
  }

  ui.with_size((columns, rows) => show_with_keys(edit app, columns, rows))

  // This comes after the screen, whose Enter or Tab may just have begun a sending.
  practice_view.watch_for_pause(app)
  handle_keys(edit app)
}

// Handles the keys that work whether or not the chart covers the screen.
fn handle_keys(edit app: App) {
  // The answer is read here, so that no key is lost when the chart covers the signaler.
  if edit app.answering() is some(practice) { practice_view.read_answer(edit practice) }

  if ui.is_pressed(:char('?')) { app.toggle_chart() }
  if app.screen is :practice(_) {
    if ui.is_pressed(:escape) {
      app.finish()
      app.save()
    }
  } else if app.screen is :progress {
    if ui.is_pressed(:escape) { app.screen = :menu }
  } else if ui.is_pressed(:escape) or ui.is_pressed(:char('q')) {
    ui.quit()
  }
}

// The chart goes beside the screen if both fit, so that a beginner can look poses up while a word
// is being sent. Otherwise it covers the screen, and the word waits.
fn show_with_keys(edit app: App, columns: Size, rows: Size) {
  keys = keys_in_view(app, columns, rows)
  chart_width = width_beside_screen(app, columns, rows - keys.rows(columns)) else {
    ui.with_size((_, chart_rows) => cover_with_chart(edit app, columns, chart_rows))
    return KeyList.covered(app).show()
  }

  // This only gets the rows that the keys leave, however many the screen would like.
  ui.with_size((_, _) => ui.row(height: :fill, () => {
    ui.column(width: :fill, () => show_screen(edit app))
    if chart_width > 0 { show_chart(app, chart_width) }
  }))

  keys.show()
}

// The keys are shortened only if that's what makes room for the signaler.
fn keys_in_view(app: App, columns: Size, rows: Size) -> KeyList {
  usual = KeyList.in_view(app)
  if app.answering() is none or can_send_in(columns, rows - usual.rows(columns)) { return usual }
  short = KeyList.shortened(app)
  if can_send_in(columns, rows - short.rows(columns)) { short } else { usual }
}

// Returns the chart's width, which is 0 if it's closed, or none if it can't go beside the screen.
fn width_beside_screen(app: App, columns: Int, rows: Int) -> Int? {
  if not app.is_chart_open { return 0 }
  needed = try chart.columns_needed(app.lesson.letters().size, rows)
  spare = columns - min_screen_width
  if needed > spare { none } else { max(needed, min(columns * 9 / 20, spare)) }
}

fn cover_with_chart(edit app: App, columns: Int, rows: Int) {
  if not chart_fits(app, columns, rows) { return ask_for_room(edit app) }
  show_chart(app, columns)

  // The answer goes below the chart, if that can spare the row.
  has_spare_row = chart_fits(app, columns, rows - 1)
  if edit app.answering() is some(practice) {
    practice_view.note_hidden(edit practice)
    if has_spare_row { practice_view.answer_line(practice, columns) }
  }
}

fn chart_fits(app: App, columns: Int, rows: Int) -> Bool {
  chart.columns_needed(app.lesson.letters().size, rows) is some(needed) and needed <= columns
}

fn show_chart(app: App, width: Int) {
  ui.canvas(width: :fixed(width), (edit frame) => chart.draw(edit frame, app.lesson.letters()))
}

fn ask_for_room(edit app: App) {
  if edit app.screen is :practice(practice) { practice_view.note_hidden(edit practice) }
  ui.text("Make the window larger to see the chart.", align: :center)
}

fn show_screen(edit app: App) {
  if edit app.screen is :practice(practice) {
    // The word is saved before its verdict is drawn.
    was_checked = practice_view.show(edit practice, edit app.shown_mistake)
    if was_checked { app.save() }
  } else if app.screen is :report(practice) {
    report_view.show(practice, app.profile)
    if ui.is_pressed(:enter) { app.open_menu() }
  } else if app.screen is :progress and app.profile is some(profile) {
    progress_view.show(profile)
  } else {
    menu_view.show(edit app)
  }
}
