// What the screen shows, and what each key does.
import extra/term_ui as ui
import ./alphabet { Letter }
import ./app { App }
import ./figure { Arms }

pub fn show(edit app: App) {
  ui.label("{app.letter.capital()}: {app.letter.right_hand} and {app.letter.left_hand}")
  ui.canvas((edit frame) => {
    rows = figure.rows_within(frame.columns, frame.rows)
    left = (frame.columns - figure.columns_for(rows)) / 2
    figure.draw(edit frame, left, 0, rows, Arms.holding(app.letter.pose()))
  })

  if ui.is_pressed(:escape, help: "quit") { ui.quit() }
  ui.on_event(event => {
    :key(:char(char), :plain) = event else return false
    app.letter = Letter.from_char(char) else return false
    true
  })

  ui.key_help()
}
