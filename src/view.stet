// What the screen shows, and what each key does.
import extra/term_ui as ui
import ./alphabet { Letter }
import ./app { App }

pub fn show(edit app: App) {
  ui.label("{app.letter.capital()}: {app.letter.right_hand} and {app.letter.left_hand}")
  if ui.is_pressed(:escape, help: "quit") { ui.quit() }
  ui.on_event(event => {
    :key(:char(char), :plain) = event else return false
    app.letter = Letter.from_char(char) else return false
    true
  })

  ui.key_help()
}
