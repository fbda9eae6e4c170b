// What the screen shows, and what each key does.
import extra/term_ui as ui
import ./app { App }
import ./menu_view
import ./practice_view
import ./report_view

// This runs again after every key or timer, so the state changes only inside handlers.
pub fn show(edit app: App) {
  if edit app.screen is :practice(practice) {
    practice_view.status_line(practice)
    practice_view.show(edit practice, edit app.shown_mistake)
    if ui.is_pressed(:escape, help: "finish") { app.finish() }
  } else {
    if app.screen is :report(practice) {
      report_view.show(practice)
      if ui.is_pressed(:enter, help: "practice again") { app.screen = :menu }
    } else {
      menu_view.show(edit app)
    }

    if ui.is_pressed(:escape, help: "quit") or ui.is_pressed(:char('q')) { ui.quit() }
  }

  ui.key_help()
}
