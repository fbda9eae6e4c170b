// The first screen, on which the scout chooses the letters and the starting pace.
import extra/term_ui as ui
import extra/tui { Style }
import ./alphabet { Letter, capitals, spell }
import ./app { App }
import ./figure { Arms }
import ./lesson { Lesson }
import ./pace { faster, per_minute, slower }
import ./widgets { good, muted, pace_text, signaler, strong }

const menu_width = 40

// The longest description of a lesson, and a gap.
const lesson_width = 28

pub fn show(edit app: App) {
  ui.row(height: :fill, () => {
    ui.column(width: :fixed(menu_width), padding: (1, 0), () => choices(app))

    // R is the signal for "ready".
    if not app.is_chart_open { signaler(Arms.holding(Letter.r.pose())) }
  })

  if ui.is_pressed(:enter) { app.start(Clock.now()) }
  if app.profile is not none and (ui.is_pressed(:char('p')) or ui.is_pressed(:char('P'))) {
    app.screen = :progress
  }

  if ui.is_pressed(:up) and Int(app.lesson) > 0 {
    app.choose_lesson(Lesson.all[Int(app.lesson) - 1])
  }

  if ui.is_pressed(:down) and app.lesson.next() is some(next) { app.choose_lesson(next) }

  if ui.is_pressed(:left) { app.choose_pace(slower(app.starting_pace)) }
  if ui.is_pressed(:right) { app.choose_pace(faster(app.starting_pace)) }
}

fn choices(app: App) {
  ui.spacer()
  ui.label("Semaphore Reading Practice", style: strong)
  if app.profile is some(profile) { ui.label("Practicing as {profile.file.name}", style: good) }
  ui.text("Watch the flags and type the word. They dip between doubled letters.", style: muted)
  ui.spacer()
  ui.label("Letters (↑ ↓)", style: strong)
  for lesson in Lesson.all {
    is_chosen = lesson == app.lesson
    marker = if is_chosen { ">" } else { " " }
    var line = describe(lesson)
    if app.profile?.history.best_pace(lesson) is some(best) {
      line = "{line.pad_end(lesson_width)}best {per_minute(best)}"
    }

    ui.label("{marker} {line}", style: Style { reverse: is_chosen })
  }

  ui.spacer()
  ui.label("Starting pace (← →)", style: strong)
  ui.label("  {pace_text(app.starting_pace)}")
  ui.spacer()
}

fn describe(lesson: Lesson) -> Text {
  count = "{lesson.letters().size}".pad_start(2)
  added = capitals(spell(lesson.new_letters), " ")
  if lesson == :first { "{count} letters: {added}" } else { "{count} letters: add {added}" }
}
