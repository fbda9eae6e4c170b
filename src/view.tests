// A Session runs the view with no terminal.

test "a key shows its letter's pose" {
  var app = App {}, session = ui.Session.new((80, 24))
  session.send_keys("j")
  frame = session.render((edit provider) => with ui.View = edit provider { show(edit app) })
  expect frame.text().contains("J: up and right")
}
