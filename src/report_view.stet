// The screen at the end of a session.
import extra/term_ui as ui
import ./alphabet { Letter, rest }
import ./figure { Arms }
import ./practice { Practice }
import ./profile { Profile }
import ./report
import ./tally { Tally }
import ./widgets { good, muted, signaler, strong }

pub fn show(practice: Practice, profile: Profile?) {
  // With both counts the line of words wraps in 80 columns, and could crowd out the figures.
  margin = if practice.words_with_chart > 0 and practice.words_repeated > 0 { 0 } else { 1 }
  ui.column(height: :fill, gap: 1, padding: (0, margin), () => {
    ui.column(() => {
      if profile is some(scout) {
        ui.text(report.name_line(scout), style: strong, align: :center)
      }

      ui.text(report.pace_line(practice), style: good, align: :center)
      ui.text(report.words_line(practice), align: :center)
    })

    ui.column(() => {
      ui.text(report.letters_line(practice.tally), style: strong, align: :center)
      if report.from_before_line(practice) is some(line) { ui.text(line, align: :center) }
      if profile is some(scout) and report.readiness_line(scout.history.value) is some(line) {
        ui.text(line, align: :center)
      }
    })

    ui.with_size((columns, rows) => {
      // The letters that need most work are drawn, as many as there's room for.
      room = columns / figure.columns_for(figure.min_rows)
      worst = practice.tally.needing_work()
      if room == 0 or rows < figure.min_rows + caption_rows { return }
      if worst.is_empty() { return signaler(Arms.holding(rest)) }
      ui.row(
        height: :fill,
        () => for letter in worst.first_items(room) { letter_card(practice.tally, letter) },
      )
    })
  })
}

const caption_rows = 3

fn letter_card(tally: Tally, letter: Letter) {
  ui.column(width: :fill, () => {
    signaler(Arms.holding(letter.pose()))
    ui.column(height: :fixed(caption_rows), () => {
      ui.label(letter.capital(), style: strong, align: :center)
      for phrase in report.details(tally, letter) { ui.label(phrase, style: muted, align: :center) }
    })
  })
}
