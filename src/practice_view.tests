// These tests type and check answers, and read what the verdict says of the pace.
import system { FakeDisk }
import ./testing/paces { at_10, at_150, at_200, at_250 }
import ./testing/sample { sending }
import ./testing/scout { Scout }

with Fs, Disk, FileInfo, FileControl = FakeDisk.new()

test "keys appear as they're pressed, and can be erased" {
  var scout = Scout.practicing(at_150)
  expect scout.press("aB 1!qc\x7f").lines()[22].trim() == "A B _ Q"
  expect scout.press("x".repeat(200) + "y").lines()[22].trim().ends_with("X X Y")
}

test "Backspace erases, whichever of its two codes the terminal sends" {
  var scout = Scout.practicing(at_150)
  backspace = each("\x7f", "\x08")
  expect scout.press("abx{backspace}c").lines()[22].trim() == "A B C"
}

test "Enter does nothing until the whole word has been shown" {
  var scout = Scout.practicing(at_150)
  _ = scout.press("\r\r\r")
  word = scout.watch()
  expect scout.press("{word}\r").contains("is right!")
}

test "a scout can take an hour over each key" {
  var scout = Scout.practicing(at_150)
  for key in scout.watch().char_list() {
    scout.session.advance(1h)
    _ = scout.press("{key}")
  }

  expect scout.press("\r").contains("is right! Speeding up")
}

test "keys that are pressed between frames don't disturb the flags or the verdict" {
  frames_per_key = each(1, 7, 19)
  var idle = Scout.practicing(at_200), scout = Scout.practicing(at_200)
  var keys = "{scout.word()}q\x7f".char_list().reversed(), frames = 0
  (_, _) = (idle.look(), scout.look())
  while idle.session.next_timeout() is not none or not keys.is_empty() {
    frames += 1
    scout.session.advance(13ms)
    if frames % frames_per_key == 0 and keys.pop() is some(key) { _ = scout.press("{key}") }
    scout.session.advance(7ms)
    idle.session.advance(20ms)
    expect scout.look().runs()[..22] == idle.look().runs()[..22]
  }

  expect scout.press("\r").contains("is right! Speeding up")
}

test "a stall on the last letter doesn't cost a slow typist the word" {
  var scout = Scout.practicing(at_200)
  _ = scout.press(scout.word())
  while not scout.practice().attempt.can_check() {
    scout.session.advance(20ms)
    _ = scout.look()
  }

  scout.session.advance(each(0s, 300ms, 1h))
  _ = scout.look()
  expect scout.press("\r").contains("is right! Speeding up")
}

test "a clean reading speeds the signaler up, and a mistake eases off" {
  var scout = Scout.practicing(at_150)
  expect scout.press("").starts_with("Word 1  150 letters a minute")
  word = scout.watch()
  expect scout.press("{word.lower_ascii()}\r").contains("{word} is right! Speeding up to 175.")
  expect scout.press("\r").starts_with("Word 2  175 letters a minute")
  _ = scout.watch()
  expect scout.press("q\r").contains("Easing off to 150.")
}

test "the pace stays at the fastest after a clean word, and at the slowest after a miss" {
  (word, pace, keys, verdict, next) = each(
    ("BEEF", at_250, "beef", "BEEF is right! Staying at 250.", "Word 2  250 letters"),
    ("FADE", at_10, "", "It was FADE. Staying at 10.", "Word 2  10 letters"),
  )

  var scout = Scout.during(sending(word, pace))
  expect scout.answer(keys).contains(verdict) and scout.press("\r").starts_with(next)
}

test "q doesn't quit from a verdict, and keys pressed there reach neither answer" {
  var ann = Scout.named("Ann")
  _ = ann.press("\r")
  expect ann.answer("j").contains("It was")
  verdict = ann.look()
  for key in ["q", "a", " ", "\x7f", "\x7f"] {
    _ = ann.press(key)
    expect ann.look().runs() == verdict.runs() and not ann.session.has_quit()
    expect ann.practice().attempt.answer == [some(:j)]
  }

  expect ann.press("\r").starts_with("Word 2") and ann.practice().attempt.answer.is_empty()
}
