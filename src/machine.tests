// These tests run copies of the real program on a simulated machine, which has a disk.
import tasks
import extra/tui
import server/scenarios { CommandResult, HostProcess, becomes_true, run_command, start_command }
import ./alphabet { capitals, spell }
import ./lesson { Lesson }
import ./main
import ./record_file
import ./testing/key_codes { ctrl_c, escape, right }
import ./testing/reader

fn on_machine(variables: [Str] = ["HOME=home"], scene: fn()) {
  scenarios.run(main.main, autostart: false, settings: variables, scene)
}

fn screen_of(program: HostProcess) -> Text {
  var pane = tui.Pane.new(80, 24, 0)
  _ = pane.push(program.terminal_output().bytes)
  pane.frame(0).text()
}

// Types the keys, and waits for the screen to show the text.
fn press(program: HostProcess, keys: Str, expected: Str) {
  program.type_text(keys)
  expect becomes_true(10s, () => screen_of(program).contains(expected))
}

fn launch(arguments: Str) -> HostProcess {
  program = start_command(arguments, has_terminal: true)
  press(program, "", "Starting pace")
  program
}

fn quit(program: HostProcess) {
  program.type_text(ctrl_c)
  expect program.wait_for_exit(10s) == 130
}

fn start_at_top_speed(program: HostProcess) { press(program, right.repeat(20) + "\r", "Word 1") }

// Each look at the screen replays all of its output, so this doesn't look while the flags move.
fn watch_word(program: HostProcess) {
  scenarios.wait(5s)
  press(program, "", "Take your time")
}

// Checks an empty answer.
fn miss_word(program: HostProcess) {
  watch_word(program)
  press(program, "\r", "It was")
}

const anns_record = "home/.local/share/semaphore/ann.record"

// Returns how many words each session in this record has.
fn words_in(path: Str) -> List<Int> {
  contents = scenarios.read_file_bytes(path) else return []
  history = record_file.decode(contents) else panic("the record is damaged")
  history.sessions.map(session => session.words_checked)
}

test "a word that's been shown as checked is kept once, however the program ends" with scenarios {
  on_machine(() => {
    ann = launch("Ann")
    start_at_top_speed(ann)
    miss_word(ann)
    press(ann, "\r", "Word 2")
    miss_word(ann)
    match each("kill", "term", "hangup", "power", "ctrl-c", "quit") {
      "kill" => ann.signal(:kill)
      "term" => ann.signal(:term)
      "hangup" => ann.signal(:hup)
      "power" => scenarios.power_loss()
      "ctrl-c" => ann.type_text(ctrl_c)
      else => ann.type_text("{escape}q")
    }

    expect ann.wait_for_exit(10s) is not none and words_in(anns_record) == [2]
    again = launch("ANN")
    start_at_top_speed(again)
    miss_word(again)
    quit(again)
    expect words_in(anns_record) == [2, 1]
  })
}

test "a second copy of one scout is refused, and two scouts practice at once" with scenarios {
  on_machine(() => {
    ann = launch("Ann")
    in_use = "semaphore: ann's record is in use by another copy of this program\n"
    expect run_command("ann") == CommandResult { exit_code: 1, stderr: in_use }

    ben = launch("Ben")
    tasks.map_index(2, at => {
      start_at_top_speed([ann, ben][at])
      miss_word([ann, ben][at])
    })

    press(ben, "\r", "Word 2")
    miss_word(ben)
    expect run_command("ann").exit_code == 1
    ann.signal(:kill)
    quit(launch("Ann"))
    quit(ben)
    expect words_in(anns_record) == [1] and words_in(anns_record.replace("ann", "ben")) == [2]
  })
}

test "a damaged or unreadable record is reported, and left as it is" with scenarios {
  on_machine(() => {
    scenarios.write_file("club/ann.record", "rubbish")
    damaged = "semaphore: Ann's record is damaged: club/ann.record\n"
    expect run_command("Ann --data club") == CommandResult { exit_code: 1, stderr: damaged }
    expect scenarios.read_file("club/ann.record") == "rubbish"

    scenarios.write_file("club/ben.record/inside", "a folder is in the way")
    refused = run_command("Ben --data club")
    expect refused.exit_code == 1 and refused.stderr.contains("Ben's record is unreadable")
  })
}

fn disk_contents() -> List<Text> {
  var names = List<Text>()
  scenarios.main_host().edit_disk(disk => { names = disk.files.keys() + disk.folders.keys() })
  names
}

test "a bad name creates nothing, and nor does a session with no name" with scenarios {
  on_machine(() => {
    before = disk_contents()
    for name in ["../ann", "7up", "a".repeat(21), "ann ben"] {
      expect run_command(name, has_terminal: true).exit_code == 2
    }

    nobody = launch(each("", "--data club"))
    start_at_top_speed(nobody)
    miss_word(nobody)
    press(nobody, escape, "0 of 1 word")
    quit(nobody)
    expect disk_contents() == before
  })
}

// Returns the files that are in this folder, or below it.
fn files_in(folder: Str) -> List<Text> {
  var paths = List<Text>()
  scenarios.main_host().edit_disk(disk => { paths = disk.files.keys() })
  paths.filter(path => path.starts_with("{folder}/")).sorted()
}

test "records go in the folder that --data names, or else in the first usual one that's set"
    with scenarios {
  all_set = ["XDG_DATA_HOME=xdg", "LOCALAPPDATA=local", "HOME=home"]
  (unset, option, folder) = each(
    (0, "", "xdg/semaphore"),
    (1, "", "local/semaphore"),
    (2, "", "home/.local/share/semaphore"),
    (each(0..=3), "--data club", "club"),
  )

  on_machine(all_set[unset..], () => {
    scenarios.main_host()
      .edit_disk(disk => for empty in ["xdg", "local", "home"] { disk.folders[empty] = true })
    ann = launch("Ann {option}")
    start_at_top_speed(ann)
    miss_word(ann)
    quit(ann)
    expect files_in(folder) == ["{folder}/ann.lock", "{folder}/ann.record"]
    for other in ["xdg", "local", "home", "club"] {
      if folder.starts_with(other) { continue }
      expect not disk_contents().any(path => path.starts_with("{other}/"))
    }
  })
}

test "a name is refused if there's no folder for its record" with scenarios {
  on_machine([], () => {
    expect run_command("Ann")
      == CommandResult { exit_code: 2, stderr: "semaphore: HOME: it isn't set\n" }
  })
}

test "an unknown time zone stops a scout who gave a name, and nobody else" with scenarios {
  on_machine(["TZ=Nowhere/Land"], () => {
    before = disk_contents()
    refused = run_command("Ann --data club")
    expect refused.exit_code == 2 and refused.stderr.contains("Nowhere/Land")
    expect disk_contents() == before
    quit(launch(""))
  })
}

// Watches the word as `watch_word` does, and reads it off the screen.
fn read_word(program: HostProcess) -> Text {
  var pane = tui.Pane.new(80, 24, 0), played = 0, word = "", last = "", still = 0
  while not pane.frame(0).text().contains("Take your time") {
    scenarios.wait(20ms)
    output = program.terminal_output()
    _ = pane.push(output.bytes[played..])
    played = output.size
    pose = reader.read_pose(pane.frame(0), reader.usual_signaler)
    still = if pose == last { still + 1 } else { 1 }
    if still == 6 { word += pose }
    last = pose
  }

  word.replace("_", "")
}

test "Ctrl-C in place of Enter leaves no report and no record" with scenarios {
  // The reader knows the flags by their colors.
  on_machine(["TERM=xterm-256color"], () => {
    ann = launch("Ann --data club")
    start_at_top_speed(ann)
    word = read_word(ann)
    expect Lesson.first.words().has(spell(word))
    press(ann, word, capitals(spell(word), " "))
    quit(ann)
    expect screen_of(ann).is_blank() and not ann.terminal_output().contains("Report")
    expect files_in("club") == ["club/ann.lock"]
  })
}

test "quitting tries a failed save again, and the report warns if that fails too" with scenarios {
  on_machine(() => {
    ann = launch("Ann")
    start_at_top_speed(ann)
    scenarios.set_disk_fault(:full)
    miss_word(ann)
    expect screen_of(ann).contains("Saving failed")

    is_mended = each(false, true)
    if is_mended { scenarios.set_disk_fault(:ok) }
    quit(ann)
    left_behind =
      ann.terminal_output().cut_text("0 of 1 word read cleanly").1 else panic("no report")
    expect left_behind.contains("Saving failed") == not is_mended
    expect words_in(anns_record).size == if is_mended { 1 } else { 0 }
  })
}

test "a signal in the middle of a slow save loses nothing" with scenarios {
  on_machine(() => {
    ann = launch("Ann")
    start_at_top_speed(ann)
    watch_word(ann)
    scenarios.set_disk_fault(:slow(1s))
    ann.type_text("\r")
    scenarios.wait(each(500ms, 1500ms))
    ann.signal(each(:term, :hup))
    expect ann.wait_for_exit(10s) is not none and words_in(anns_record) == [1]
  })
}

test "whatever fails while a word is saved, no other is lost, and none unless it's warned of"
    with scenarios {
  on_machine(() => {
    ann = launch("Ann")
    start_at_top_speed(ann)
    miss_word(ann)
    press(ann, "\r", "Word 2")
    watch_word(ann)
    simulate(() => {
      ann.type_text("\r")
      scenarios.wait(1s)
    })

    screen = screen_of(ann)
    seems_saved = screen.contains("It was") and not screen.contains("Saving failed")
    scenarios.power_loss()
    expect words_in(anns_record) == [2] or (not seems_saved and words_in(anns_record) == [1])
    quit(launch("Ann"))
  })
}

// Lets a second copy in, as someone who tidied the folder would.
fn remove_anns_lock() {
  lock = anns_record.replace(".record", ".lock")
  scenarios.main_host().edit_disk(disk => { expect disk.files.swap_remove(lock) is not none })
}

test "a copy whose lock was removed warns until it quits, and wipes nothing out" with scenarios {
  on_machine(() => {
    first = launch("Ann")
    start_at_top_speed(first)
    watch_word(first)
    remove_anns_lock()

    second = launch("Ann")
    start_at_top_speed(second)
    miss_word(second)
    quit(second)
    left_by_second = scenarios.read_file_bytes(anns_record)

    press(first, "\r", "Saving failed")
    press(first, "\r", "Word 2")
    miss_word(first)
    quit(first)
    left_behind = first.terminal_output().cut_text("0 of 2 words").1 else panic("no report")
    expect left_behind.contains("Saving failed")
    expect scenarios.read_file_bytes(anns_record) == left_by_second and words_in(anns_record) == [1]
  })
}
