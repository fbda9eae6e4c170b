// What the screen shows, and what each key does.
import extra/term_ui as ui
import ./app { App }
import ./practice_view
import ./report_view

// This runs again after every key or timer, so the state changes only inside handlers.
pub fn show(edit app: App) {
  match app.screen {
    :practice => {
      practice_view.status_line(app.practice)
      practice_view.show(edit app.practice, edit app.shown_mistake)
      if ui.is_pressed(:escape, help: "finish") { app.finish() }
    }
    :report => {
      report_view.show(app.practice)
      if ui.is_pressed(:escape, help: "quit") { ui.quit() }
    }
  }

  ui.key_help()
}
