// These tests play the program as a scout would, by looking at the screen and pressing keys.
import extra/tui { Frame }
import ./alphabet { Letter, capitals }
import ./figure
import ./lesson { Lesson }
import ./pace { Pace, fastest, slowest }
import ./practice { Practice }
import ./testing/key_codes { down, escape, left, right, up }
import ./testing/paces { at_21, at_50, at_60, at_100, at_120, at_150, at_200 }
import ./testing/reader { Area }
import ./testing/sample { sending }
import ./testing/scout { Scout }

// Each window's size, and the part of it that the signaler fills.
table Window   | columns: Int | rows: Int | has_chart: Bool | top: Int | width: Int | height: Int {
  smallest     | 18           | 15        | false           | 1        | 18         | 8
  narrow       | 33           | 30        | false           | 11       | 33         | 15
  usual        | 80           | 24        | false           | 1        | 80         | 21
  beside_chart | 80           | 24        | true            | 2        | 44         | 20
  large        | 120          | 40        | false           | 1        | 120        | 37
}

// The word is the first of a session on the whole alphabet that passes this test.
fn expect_to_read_in(window: Window, pace: Pace, is_wanted: fn(Str) -> Bool) {
  practice = sample.sending_where(:whole, pace, is_wanted)
  var scout = Scout.during(practice, (window.columns, window.rows))
  if window.has_chart { _ = scout.press("?") }
  area = Area { left: 0, top: window.top, columns: window.width, rows: window.height }
  scout.expect_to_read_word(area)
}

const doubled: List<Text> = [
  "BB", "DD", "EE", "FF", "GG", "LL", "MM", "NN", "OO", "PP", "RR", "SS", "TT", "ZZ",
]

test "those are all the doubled letters in the word list" {
  words = Lesson.whole.words().map(word => capitals(word))
  pairs = Letter.all.map(letter => letter.capital().repeat(2))
  expect pairs.filter(pair => words.any(word => word.contains(pair))) == doubled
}

test "each doubled letter is seen as two with a rest between, at top speed in each window" {
  (window, pair) = (each(Window.all), each(doubled))
  expect_to_read_in(window, fastest, word => word.contains(pair))
}

test "a doubled letter that ends a word is seen as two at every pace, in the smallest window" {
  pace = each(slowest..=fastest)
  expect_to_read_in(:smallest, pace, word => word[word.size - 2] == word[word.size - 1])
}

test "a word with a doubled letter can be read off the screen at top speed, even if it stalls" {
  var scout = Scout.during(sample.sending_where(:first, fastest, word => word.contains("EE")))
  expect scout.watch(each(20ms, 3s)) == scout.word()
}

test "a clean reading speeds the signaler up, and a mistake eases off" {
  var scout = Scout.practicing(at_150)
  expect scout.press("").starts_with("Word 1  150 letters a minute")
  word = scout.watch()
  expect scout.press("{word.lower_ascii()}\r").contains("{word} is right! Speeding up to 175.")
  expect scout.press("\r").starts_with("Word 2  175 letters a minute")
  _ = scout.watch()
  expect scout.press("q\r").contains("Easing off to 150.")
}

test "keys appear as they're pressed, and can be erased" {
  var scout = Scout.practicing(at_150)
  expect scout.press("aB 1!qc\x7f").lines()[22].trim() == "A B _ Q"
  expect scout.press("x".repeat(200) + "y").lines()[22].trim().ends_with("X X Y")
}

test "Enter does nothing until the whole word has been shown" {
  var scout = Scout.practicing(at_150)
  _ = scout.press("\r\r\r")
  word = scout.watch()
  expect scout.press("{word}\r").contains("is right!")
}

test "a scout can take an hour over each key" {
  var scout = Scout.practicing(at_150)
  for key in scout.watch().char_list() {
    scout.session.advance(1h)
    _ = scout.press("{key}")
  }

  expect scout.press("\r").contains("is right! Speeding up")
}

test "keys that are pressed between frames don't disturb the flags or the verdict" {
  frames_per_key = each(1, 7, 19)
  var idle = Scout.practicing(at_200), scout = Scout.practicing(at_200)
  var keys = "{scout.word()}q\x7f".char_list().reversed(), frames = 0
  (_, _) = (idle.look(), scout.look())
  while idle.session.next_timeout() is not none or not keys.is_empty() {
    frames += 1
    scout.session.advance(13ms)
    if frames % frames_per_key == 0 and keys.pop() is some(key) { _ = scout.press("{key}") }
    scout.session.advance(7ms)
    idle.session.advance(20ms)
    expect scout.look().runs()[..22] == idle.look().runs()[..22]
  }

  expect scout.press("\r").contains("is right! Speeding up")
}

test "a stall on the last letter doesn't cost a slow typist the word" {
  var scout = Scout.practicing(at_200)
  _ = scout.press(scout.word())
  while not scout.practice().can_check() {
    scout.session.advance(20ms)
    _ = scout.look()
  }

  scout.session.advance(each(0s, 300ms, 1h))
  _ = scout.look()
  expect scout.press("\r").contains("is right! Speeding up")
}

test "a word that was held up says so" {
  var scout = Scout.practicing(fastest)
  word = scout.watch(50ms)
  expect scout.press("{word}\r").contains("doesn't count toward your pace")
}

test "the word waits while the window is too small" {
  var scout = Scout.practicing(at_150)
  scout.session.resize((60, 10))
  expect scout.press("").contains("Make the window larger") and scout.is_waiting()
  scout.session.advance(1m)
  scout.session.resize((80, 24))
  word = scout.watch()
  expect scout.press("{word}\r").contains("is right! Speeding up")
}

test "in any window, the word moves only while the signaler is on the screen" {
  (columns, has_chart) = (each(1..=90), each(false, true))
  for rows in 1..=26 {
    var scout = Scout.practicing(at_150)
    scout.session.resize((columns, rows))
    screen = scout.press(if has_chart { "?" } else { "" })
    if scout.is_waiting() {
      expect columns < 80 or rows < 24
    } else {
      figure_rows = screen.lines().count(line => ["▀", "▄", "█"].any(block => line.contains(block)))
      expect figure_rows >= 6 and not screen.contains("too small")
    }
  }
}

test "in any window, a word is noted as hidden just if it has to wait there" {
  (columns, has_chart) = (each(1..=90), each(false, true))
  for rows in 1..=26 {
    var scout = Scout.practicing(at_150)
    _ = scout.press(if has_chart { "?" } else { "" })
    scout.session.resize((columns, rows))
    _ = scout.look()
    is_waiting = scout.is_waiting()
    expect scout.practice().was_hidden == is_waiting
    if has_chart { continue }

    // Each later word is judged afresh, even if no frame is drawn between the keys that start it.
    for keys in ["\r\r", "\r\r", "{escape}\r\r"] {
      scout.skip_to_end()
      _ = scout.press(keys)
      expect scout.is_waiting() == is_waiting and scout.practice().was_hidden == is_waiting
    }
  }
}

// Returns the two poses that are side by side after a mistake.
fn Scout.compared_poses(edit self) -> (Text, Text) {
  frame = @look()
  half = Area { left: 0, top: 1, columns: 40, rows: 18 }
  (reader.read_pose(frame, half), reader.read_pose(frame, Area { ..half, left: 40 }))
}

test "each missed pose is shown beside the one it was mistaken for" {
  var scout = Scout.practicing(at_150)
  word = scout.watch()
  (first, last) = (word[..1], word[word.size - 1..])
  screen = scout.press("q{word[1..word.size - 1]}w\r")
  expect screen.contains("Sent {first}") and screen.contains("You typed Q")
  expect screen.contains("It was {word}.") and screen.contains("1 of 2")
  expect scout.compared_poses() == (first, "Q")
  expect scout.press(right).contains("2 of 2") and scout.compared_poses() == (last, "W")
  expect scout.press(right).contains("1 of 2") and scout.press(left).contains("2 of 2")

  // The next word's mistakes start from the first again.
  _ = scout.press("\r")
  next = scout.watch()
  _ = scout.press("z{next[1..]}\r")
  expect scout.compared_poses() == (next[..1], "Z")
}

test "a letter that was left out, or added, is shown by itself" {
  var scout = Scout.practicing(at_150)
  word = scout.watch()
  expect scout.press(" {word[1..]}z\r").contains("You typed nothing here")
  expect scout.compared_poses() == (word[..1], "?")
  expect scout.press(right).contains("Sent nothing here") and scout.compared_poses() == ("?", "Z")
}

test "a session ends with the pace that was sustained, and the letters that need work" {
  var scout = Scout.practicing(at_120)
  scout.read_words(4, is_watched: true)
  expect scout.press("").lines()[0].ends_with("Sustained: 150")
  word = scout.watch()
  _ = scout.press("z{word[1..]}\r")

  screen = scout.press(escape)
  expect screen.contains("Sustained pace: 150 letters a minute")
  expect screen.contains("4 of 5 words read cleanly, using 7 letters.")
  expect screen.contains("Letters to work on: {word[..1]}\n") and screen.contains("read as Z")
  expect not scout.session.has_quit()
  _ = scout.press(escape)
  expect scout.session.has_quit()
}

test "the report draws each letter that needs work above its name" {
  var scout = Scout.practicing(fastest)
  _ = scout.watch()
  _ = scout.press("\r{escape}")
  frame = scout.look()
  lines = frame.text().lines()

  // GAFFE was missed, and F twice.
  expect lines[4].trim() == "Letters to work on: F A E G"
  names = lines[19].words().list()
  expect names == ["F", "A", "E", "G"]
  for at, name in names {
    expect reader.read_pose(frame, Area { left: 20 * at, top: 10, columns: 20, rows: 9 }) == name
  }
}

test "two clean words aren't a pace, and the word that was under way isn't a miss" {
  var scout = Scout.practicing(fastest)
  scout.read_words(2, is_watched: true)
  screen = scout.press(escape)
  expect screen.contains("No sustained pace yet") and screen.contains("2 of 2 words")
  expect screen.contains("No letters stood out")
}

test "the menu starts on the first seven letters, and chooses the letters and the pace" {
  var scout = Scout.new()
  expect scout.press(up).contains(">  7 letters: A B C D E F G")
  expect scout.press(down.repeat(9) + up).contains("> 21 letters: add Q T U Y")
  expect scout.press(left.repeat(30)).contains("10 letters a minute")
  expect scout.press(right.repeat(30) + left + "\r").starts_with("Word 1  200 letters a minute")
  scout.read_words(1, is_watched: true)
  expect scout.press(escape).contains("using 21 letters")
}

test "the letters that the menu lists are the ones on the chart, and the only ones sent" {
  lesson = each(0..5)
  var scout = Scout.new()
  menu = scout.press(down.repeat(lesson) + right.repeat(20))
  rows = menu.lines().filter(line => line.contains(" letters: "))[..lesson + 1]
  listed = Set.of(rows.flat_map(row => row.char_list().filter(char => char is 'A'..='Z')))
  chart = scout.press("\r?")
    .lines()[1..23]
    .flat_map(line => line.char_list().last_items(max(line.char_count() - 44, 0)))
  expect Set.of(chart.filter(char => char is 'A'..='Z')) == listed

  _ = scout.press("?")
  for _ in 0..6 {
    word = scout.watch()
    expect word == scout.word() and word.char_list().all(char => listed.has(char))
    _ = scout.press("{word}\r\r")
  }
}

test "the next session starts afresh, at the pace that was sustained" {
  var scout = Scout.practicing(at_150)
  scout.read_words(3, is_watched: true)
  _ = scout.press(escape)
  expect scout.press("\r\r").lines()[0].trim() == "Word 1  150 letters a minute"

  // With no word checked, there's nothing new to report.
  expect scout.press(escape).contains("Starting pace")
  expect scout.app.last_report[0] == "Sustained pace: 150 letters a minute"
}

test "? calls up a chart of the chosen letters, and hides it again" {
  var scout = Scout.new()
  screen = scout.press("?")
  expect screen.contains("──B") and screen.contains("F──") and not screen.contains("R──")
  expect scout.press(down.repeat(4)).contains("──R──")
  expect not scout.press("?").contains("──")
}

test "the word goes on beside the chart, and the report says how often that was open" {
  var scout = Scout.practicing(fastest)
  expect scout.press("?").contains("──B")
  _ = scout.watch()
  expect scout.press("{scout.word()}\r").contains("is right!")

  // A look at the chart between words doesn't help with the next one.
  _ = scout.press("???\r")
  scout.read_words(2, is_watched: true)
  screen = scout.press(escape)
  expect screen.contains("Sustained pace: 250") and screen.contains("The chart was open for 1.")
}

test "in a small window the chart covers the signaler, who waits" {
  var scout = Scout.practicing(at_150)
  scout.session.resize((40, 14))
  expect scout.press("?").contains("──B") and scout.is_waiting()
  _ = scout.press("?")
  expect not scout.is_waiting()
}

type Action =
  | enter
  | again
  | letter(u8)
  | blank
  | erase
  | chart
  | finish
  | arrow(Bool, Bool)
  | wait
  | resize(u8, u8)

test "no keys or window sizes break the screen" (actions: List<Action>) {
  var scout = Scout.practicing(fastest)
  for action in actions {
    match action {
      :enter => _ = scout.press("\r")
      :again => _ = scout.press("\t")
      :letter(code) => _ = scout.press("{Char('a' + code % 26)}")
      :blank => _ = scout.press(" ")
      :erase => _ = scout.press("\x7f")
      :chart => _ = scout.press("?")
      :finish => _ = scout.press(escape)
      :arrow(is_vertical, is_forward) => {
        arrows = if is_vertical { [up, down] } else { [left, right] }
        _ = scout.press(arrows[if is_forward { 1 } else { 0 }])
      }
      :wait => {
        scout.skip_to_end()
        _ = scout.look()
      }
      :resize(columns, rows) => {
        scout.session.resize((Int(columns) / 2, Int(rows) / 6))
        _ = scout.look()
      }
    }
  }
}

test "the chart narrows to leave room for the signaler" {
  var scout = Scout.practicing(at_150)
  scout.session.resize((60, 18))
  screen = scout.press("?")
  expect screen.contains("──B") and screen.contains("Type as you read")
}

test "a letter that's looked up and typed while the chart covers the signaler is kept" {
  var scout = Scout.during(Practice.new(:whole, fastest, 0))
  scout.session.resize((70, 24))
  screen = scout.press("a?bc")
  expect scout.press("?").lines()[21].trim() == "A B C"
  expect screen.contains("──R──") and screen.lines()[22].trim() == "A B C"
}

test "every key reaches the answer, in any window, with the chart open or closed" {
  (lesson, has_chart) = (each(Lesson.first, Lesson.whole), each(false, true))
  start = Practice.new(lesson, fastest, 1)
  for columns in 1..100 by 7 {
    for rows in 1..30 by 3 {
      var scout = Scout.during(start, (columns, rows))
      if has_chart { _ = scout.press("?") }
      _ = scout.press("aQ x\x7fz")
      expect scout.practice().answer == [some(:a), some(:q), none, some(:z)]
    }
  }
}

test "Backspace erases, whichever of its two codes the terminal sends" {
  var scout = Scout.practicing(at_150)
  backspace = each("\x7f", "\x08")
  expect scout.press("abx{backspace}c").lines()[22].trim() == "A B C"
}

test "a held-up miss breaks no run, and is left out of the report" {
  var scout = Scout.practicing(at_50)
  scout.read_words(2, is_watched: true)

  // The chart fits beside the signaler, so it's no reason for the miss to count.
  _ = scout.press(each("", "?"))
  _ = scout.watch(50ms)
  screen = scout.press("\r")
  expect screen.starts_with("Word 3  75 letters") and screen.contains("You typed nothing")
  if scout.app.is_chart_open { _ = scout.press("?") }
  expect scout.press("").contains("The word was held up, so it doesn't count.")

  expect scout.press("\r").starts_with("Word 4  75 letters")
  scout.read_words(1, is_watched: true)
  _ = scout.press(escape)
  expect scout.app.last_report == [
    "Sustained pace: 50 letters a minute",
    "3 of 3 words read cleanly, using 7 letters.",
    "No letters stood out as needing work.",
  ]
}

test "a miss counts if the chart or a small window held the word up" {
  var scout = Scout.during(sending("HELM", at_100, :whole))
  scout.session.resize((70, 24))
  scout.wait(1300ms)
  if each(true, false) {
    _ = scout.press("?")
    scout.wait(2s)
    _ = scout.press("?")
  } else {
    scout.session.resize((70, 8))
    scout.wait(2s)
    scout.session.resize((70, 24))
  }

  scout.wait(3s)
  expect scout.practice().signal.was_held_up()
  expect scout.press("heln\r").contains("It was HELM. Easing off to 85.")
  _ = scout.press(escape)
  expect scout.app.last_report.last() == "  M: missed 1 of 1, read as N"
}

test "looking poses up after the last letter doesn't make a held-up miss count" {
  var scout = Scout.during(Practice.new(:whole, fastest, 0))
  _ = scout.watch(50ms)
  scout.session.resize((70, 24))
  expect not scout.press("?").contains("check")
  scout.wait(2s)
  expect scout.press("?\r").contains("The word was held up, so it doesn't count.")
}

const advice = "The connection can't keep up. Start again slower."

test "from the third held-up word in a row, the scout is told to start again slower" {
  var scout = Scout.practicing(at_100)
  is_read = each(false, true)
  for number in 1..=4 {
    word = scout.watch(50ms)
    screen = scout.press(if is_read { "{word}\r" } else { "\r" })
    expect screen.starts_with("Word {number}  100 letters") and screen.contains("doesn't count")
    expect screen.contains(advice) == (number >= 3)
    _ = scout.press("\r")
  }
}

test "a word that's on time, or that the scout hid, ends a run of held-up words" {
  var scout = Scout.during(sample.twice_held_up("BED", fastest))
  if each(false, true) {
    scout.session.resize((80, 8))
    scout.wait(100ms)
    scout.session.resize((80, 24))
    _ = scout.watch(50ms)
  } else {
    _ = scout.watch()
  }

  expect not scout.press(each("bed\r", "\r")).contains(advice)
  for count in 1..=3 {
    _ = scout.press("\r")
    _ = scout.watch(50ms)
    expect scout.press("\r").contains(advice) == (count == 3)
  }
}

// Returns the label, and the meaning, of each diagram in the screen's first columns.
fn diagrams(frame: Frame, columns: Int) -> List<(Text, Text)> {
  cells = reader.cells_of(frame).map(line => copy line.first_items(columns))
  read = reader.labels(cells).map(((label, x, y)) => (label, reader.read_diagram(cells, x, y)))
  read.filter(((_, meaning)) => meaning != "?")
}

test "a short or narrow window shows a mistake's poses" {
  var scout = Scout.during(sending("BED", fastest, :whole))
  scout.session.resize(each((80, 11), (80, 12), (30, 20)))
  scout.wait(3s)
  screen = scout.press("beg\r")
  expect not screen.contains("window too small")
  expect diagrams(scout.look(), 80) == [("D", "D"), ("G", "G")]
  expect screen.lines().any(line => line.words().list().join(" ") == "Sent D You typed G")
}

// C has to be on the left and D on the right, each above its name, as figures or as diagrams.
fn expect_c_beside_d(frame: Frame) {
  lines = frame.text().lines()
  row = lines.find_where(line => line.contains("Sent C")) else panic("no C in {frame.text()}")
  expect lines[row].contains("You typed D") or lines[row].contains("Typed D")
  (c_at, d_at) = (lines[row].cut_text("Sent C").0.size + 3, lines[row].cut_text("yped D").0.size)

  // The figure for D reaches the top of its picture.
  if lines.find_where(line => ["▀", "▄", "█"].any(block => line.contains(block))) is some(top) {
    columns = figure.columns_for(row - top)
    area = Area { left: c_at - columns / 2, top, columns, rows: row - top }
    expect reader.read_pose(frame, area) == "C"
    expect reader.read_pose(frame, Area { ..area, left: d_at - columns / 2 }) == "D"
  } else {
    expect diagrams(frame, d_at + 6) == [("C", "C"), ("D", "D")]
  }
}

test "any window that can send a word can show a mistake, and say what came of it" {
  set_time_limit(120s)

  // The longest word, several mistakes and a hold-up leave the least room for the poses.
  has_chart = each(false, true)
  (gap, outcome) = each((20ms, "200."), (1s, "count."), (1s, "slower."))
  var sender = Scout.during(sending("CABBAGE", fastest))
  if outcome == "slower." {
    sender = Scout.during(sample.twice_held_up("CABBAGE", fastest))
  }

  if has_chart { _ = sender.press("?") }
  var checker = Scout.new(sender.app)
  _ = checker.watch(gap)

  for columns in 1..=90 {
    for rows in 1..=20 {
      var scout = Scout.new(sender.app, (columns, rows))
      _ = scout.look()
      if scout.is_waiting() { continue }
      scout.app = checker.app
      screen = scout.press("dabbagz\r")
      expect screen.contains("CABBAGE.") and screen.contains(outcome)
      expect not screen.contains("too small")
      expect_c_beside_d(scout.look())
    }
  }
}

test "in the smallest window, a letter that was left out or added has a diagram by itself" {
  var scout = Scout.during(sending("BED", fastest, :whole), (18, 15))
  scout.wait(3s)
  expect scout.press(" edz\r").contains("nothing") and diagrams(scout.look(), 9) == [("B", "B")]
  expect scout.press(right).contains("Typed Z") and diagrams(scout.look(), 18) == [("Z", "Z")]
}

test "with no name, the menu has no progress to show" {
  var scout = Scout.new()
  menu = scout.press("")
  expect scout.press("pP") == menu and not menu.contains("progress")
}

// Watches until Enter works, and returns how long that took.
fn Scout.time_to_last_letter(edit self) -> Duration {
  var taken = 0s
  while not @practice().can_check() {
    @wait(20ms)
    taken += 20ms
  }

  taken
}

test "Tab sends the word again more slowly, and keeps what was typed" {
  var scout = Scout.during(sending("CAFE", at_60))
  _ = scout.watch()
  screen = scout.press("ca\t")
  expect screen.starts_with("Word 1 again  42 letters") and screen.lines()[22].trim() == "C A"

  // That's a second at rest, three letters at 42 a minute, and a swing.
  var timed = Scout.new(scout.app)
  expect timed.time_to_last_letter() == 1s + 1420ms * 3 + 400ms
  scout.expect_to_read_word()
  expect scout.press("").lines()[22].trim() == "C A"
  expect scout.press("fe\r").contains("CAFE is right! Staying at 60.")
  expect scout.press("\r").lines()[0] == "Word 2  60 letters a minute"

  words = "1 of 1 word read cleanly, using 7 letters. You asked for 1 again."
  expect scout.press(escape).contains(words) and scout.app.last_report[1] == words
}

test "repeats slow down as far as 10, each with its dip, and a miss eases off from the first pace" {
  var scout = Scout.during(sending("ADD", at_21))
  scout.skip_to_end()
  for pace in [15, 10, 10] {
    expect scout.press("\t").starts_with("Word 1 again  {pace} letters")
    scout.expect_to_read_word()
  }

  expect scout.press("ad \r").contains("It was ADD. Easing off to 18.")
  _ = scout.press(escape)
  expect scout.app.last_report[1..] == [
    "0 of 1 word read cleanly, using 7 letters. You asked for 1 again.",
    "Letters to work on: D",
    "  D: missed 1 of 2",
  ]
}

test "Tab and Enter wait for the last letter of each sending, and typing and erasing don't" {
  var scout = Scout.during(sending("BED", fastest))
  for title in ["Word 1  250", "Word 1 again  175", "Word 1 again  120"] {
    while not scout.practice().can_check() {
      screen = scout.press("\t\rb")
      expect screen.starts_with(title) and screen.lines()[22].trim() == "B"
      _ = scout.press("\x7f")
      scout.wait(20ms)
    }

    expect not scout.press("\t").starts_with(title)
  }
}

fn Scout.expect_tab_to_do_nothing(edit self) {
  before = @look()
  _ = @press("\t")
  expect @look().runs() == before.runs()
}

test "Tab does nothing on the menu, behind the chart, on a verdict or on the report" {
  var scout = Scout.new()
  scout.expect_tab_to_do_nothing()
  _ = scout.press("\r")
  scout.skip_to_end()
  scout.session.resize((40, 14))
  for (keys, shown) in [("?", "──B"), ("?\r", "It was"), (escape, "0 of 1 word")] {
    expect scout.press(keys).contains(shown)
    scout.expect_tab_to_do_nothing()
  }
}

test "the last row lists Tab with the other keys in 80 columns, with the chart closed or open" {
  var scout = Scout.practicing(at_60)
  (keys, chart) = each(("", "chart"), ("?", "hide"))
  expect scout.press(keys).lines()[23]
    == "enter check  tab again  space blank  backspace erase  ? {chart}  escape finish"
}

test "the top row has a repeat's number and pace at any width that can send it" {
  var scout = Scout.practicing(fastest)
  scout.skip_to_end()
  scout.session.resize((each(18..=40), 15))
  expect scout.press("\t").starts_with("Word 1 again  175")
}

test "a repeat that begins in a window that's too small is noted as hidden" {
  var scout = Scout.practicing(fastest)
  _ = scout.watch()
  scout.session.resize((80, 8))
  scout.wait(1s)
  expect not scout.practice().was_hidden
  _ = scout.press("\t")
  expect scout.is_waiting() and scout.practice().was_hidden
}

test "the report says nothing of a repeat that Esc dropped, or that was a held-up miss" {
  var scout = Scout.practicing(at_60)
  scout.read_words(1, is_watched: true)
  scout.skip_to_end()
  expect scout.press("").starts_with("Word 2  75 letters")
  expect scout.press("\t").starts_with("Word 2 again  50 letters")
  scout.wait(2s)
  if each(false, true) {
    _ = scout.watch(50ms)
    expect scout.press("\r").contains("held up")
  }

  expect not scout.press(escape).contains("asked")
  expect scout.app.last_report[1] == "1 of 1 word read cleanly, using 7 letters."
}

test "the words that were asked for again come after those with the chart open" {
  var scout = Scout.practicing(fastest)
  for keys in ["??\t", "\r\r", "\r\r", "\t", "\t", "\r{escape}"] {
    scout.skip_to_end()
    _ = scout.press(keys)
  }

  words =
    "0 of 3 words read cleanly, using 7 letters. The chart was open for 1. You asked for 2 again."
  expect scout.app.last_report[1] == words
  expect scout.press("").words().list().join(" ").contains(words)
}

// Returns a scout whose first word has gone by in this window.
fn after_word(lesson: Lesson, window: (Int, Int)) -> Scout {
  var scout = Scout.during(Practice.new(lesson, fastest, 1), window)
  scout.skip_to_end()
  scout
}

test "where the chart nearly fits beside the signaler, Enter and Tab work or aren't listed" {
  (lesson, window) = each((3, (72, 21)), (0, (62, 13)), (1, (66, 17)), (2, (72, 17)))
  var scout = after_word(Lesson.all[lesson], window)
  screen = scout.press("a?")
  is_in_view = screen.contains("█")
  expect screen.contains("enter") == is_in_view and screen.contains("tab") == is_in_view
  (key, outcome) = each(("\r", "It was"), ("\t", "Word 1 again"))
  expect scout.press(key).contains(outcome) == is_in_view
}

test "where the chart nearly fits beside a verdict, Enter and the arrow work or aren't listed" {
  (lesson, window) = each((2, (60, 25)), (3, (66, 25)))
  var scout = after_word(Lesson.all[lesson], window)
  screen = scout.press("\r?")
  is_in_view = screen.contains("It was")
  expect screen.contains("enter") == is_in_view and screen.contains("right") == is_in_view
  (key, outcome) = each(("\r", "Word 2"), (right, "(2 of"))
  expect scout.press(key).contains(outcome) == is_in_view
}

test "a word is sent, repeated and marked at 72 by 11 and at 26 by 13" {
  var scout = Scout.during(sending("BED", fastest))
  (columns, rows) = each((72, 11), (26, 13))
  scout.session.resize((columns, rows))
  area = Area { left: 0, top: 1, columns, rows: 8 }
  expect scout.watch_poses(area) == "_BED_"
  expect scout.press("\t").starts_with("Word 1 again  175") and scout.watch_poses(area) == "_BED_"
  _ = scout.press("beg\r")
  expect diagrams(scout.look(), columns) == [("D", "D"), ("G", "G")]
}

// Each screen, and the keys that lead to it from the end of a word. * stands for the word.
table Scene    | keys: Str {
  menu         | escape
  signaler     | "a"
  clean        | "*\r"
  one_mistake  | "*z\r"
  all_mistakes | "\r"
  report       | "\r{escape}"
}

table ListedKey | sends: Str {
  enter         | "\r"
  tab           | "\t"
  right         | right
  space         | " "
  backspace     | "\x7f"
  escape        | escape
}

// Returns where these keys leave the program, in this window.
fn outcome_of(keys: Str, app: App, window: (Int, Int)) -> Text {
  var scout = Scout.new(app, window)
  _ = scout.press(keys)
  if scout.session.has_quit() { return "quit" }
  :practice(practice) = scout.app.screen else return "at menu: {scout.app.screen is :menu}"
  progress = (practice.word_number, practice.answer.size, practice.sending_pace())
  "{progress} checked: {practice.verdict is not none}, mistake {scout.app.shown_mistake}"
}

test "in any window with the chart open, each key that's listed works as in a large one" {
  set_time_limit(120s)
  (lesson, scene) = (each(Lesson.all), each(Scene.all))
  var scout = after_word(lesson, (120, 40))
  _ = scout.press(scene.keys.replace("*", scout.word()))
  _ = scout.press("?")
  ignored = outcome_of("", scout.app, (120, 40))
  usual = ListedKey.all.map(key => outcome_of(key.sends, scout.app, (120, 40)))

  // The chart covers any screen that's narrower, and the keys take one row in any that's wider.
  for columns in 44..=80 {
    for rows in 4..=30 {
      scout.session.resize((columns, rows))
      last_rows = scout.look().text().replace("is right!", "").lines().last_items(2).join(" ")
      for key in ListedKey.all {
        if last_rows.contains(key.name) {
          outcome = outcome_of(key.sends, scout.app, (columns, rows))
          expect outcome == usual[Int(key)] and outcome != ignored
        } else if key == :enter {
          expect outcome_of(key.sends, scout.app, (columns, rows)) == ignored
        }
      }
    }
  }
}

// The narrowest window that can send a word, for each number of rows.
const least_columns = [(11, 70), (12, 39), (13, 24), (14, 20), (15, 18)]

test "a word is sent in any window that's at least as large as one of the smallest" {
  (rows, least) = each(least_columns)
  for columns in least..=90 {
    var scout = Scout.practicing(fastest)
    scout.session.resize((columns, rows))
    screen = scout.press("")
    expect not scout.is_waiting()
    expect ["enter", "tab", "space", "erase", "chart", "esc"].all(word => screen.contains(word))
  }
}
