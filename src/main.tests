// These tests run the real main on a simulated machine, with a scripted catch log.
import exec { Script, ScriptStep }
import sim
import tasks
import extra/tui
import server/scenarios {
  HostProcess, becomes_true, main_host, read_file, run_command, start_command, write_file,
}

with scenarios

const species = "1) Cod  2) Ling  3) Saithe  4) Tusk\r\nSpecies: "

fn with_machine(scene: fn()) { scenarios.run(main, autostart: false, scene) }

fn start(take steps: List<ScriptStep>, options: Str = "") -> HostProcess {
  Exec.register_once("log", Script { steps, code: 7 })
  start_command("--state state {options} log", has_terminal: true)
}

fn shows(app: HostProcess, text: Str) -> Bool {
  becomes_true(2s, () => {
    var pane = tui.Pane.new(80, 24, 0)
    _ = pane.push(app.terminal_output().bytes)
    pane.frame(0).text().contains(text)
  })
}

fn press(app: HostProcess, keys: Str, gap: Duration = 300ms) {
  for key in keys.chars {
    app.type_text("{key}")
    _ = tasks.sleep(gap)
  }
}

test "an answer reaches the log, whose last words and exit code are passed on" {
  with_machine(() => {
    app = start([:stdout(species), :read_until("\r"), :stdout("\r\nBye")], "--keys a,b,c,d")
    expect shows(app, "Between hauls | Species:")
    press(app, "1cdcb")
    expect app.wait_for_exit(1s) == 7
    expect Exec.stdin_of(0) == "4\r"
    expect app.stdout().trim_end().ends_with("Bye")
  })
}

test "--enter says whether a log that reads key by key gets Enter" {
  (rule, echo, typed) = each(
    ("auto", "", "B"),
    ("skip", "", "B"),
    ("always", "", "B\r"),
    ("auto", "B", "B\r"),
    ("skip", "B", "B"),
    ("always", "B", "B\r"),
  )
  with_machine(() => {
    app = start(
      [:stdout("Grade (A/B/C): "), :read_until("B"), :stdout(echo), :read_to_end],
      "--enter {rule}",
    )
    expect shows(app, "| Grade")
    var modes = exec.TerminalModes {}
    modes.set([:icanon, :echo], false)
    Exec.terminal = modes
    press(app, "2", gap: 2s)
    expect Exec.stdin_of(0) == typed
  })
}

test "hauls are followed in the log's own words, if the settings give them" {
  has_settings = each(true, false)
  menu = "1) Ling  2) Cod  3) Halibut\r\nSpecies: "
  next_haul = "09:45 Set 7 aboard\r\n10:30 Set 8 begun\r\n"
  with_machine(() => {
    app = start(
      asking(["06:10 Set 7 begun\r\n" + menu, menu, menu, next_haul + menu]),
      if has_settings { `--haul-starts "set # begun" --haul-ends "set # aboard"` } else { "" },
    )
    for _ in 0..3 {
      expect shows(app, if has_settings { "Haul 7 | Species:" } else { "Between hauls | Species:" })
      press(app, "31")
    }

    expect shows(app, if has_settings { "Haul 8 | Species:" } else { "Between hauls | Species:" })
    press(app, if has_settings { "2" } else { "31" })
    expect Exec.stdin_of(0) == "1\r".repeat(4)
  })
}

test "with no --state, what's learned is saved in the user's state folder" {
  (settings, file): (List<Text>, Text) = each(
    (["XDG_STATE_HOME=/state", "HOME=/crew"], "/state/gloves/memory.json"),
    (["HOME=/crew"], "/crew/.local/state/gloves/memory.json"),
  )
  scenarios.run(main, autostart: false, settings: settings.map(it => it[..]), () => {
    Exec.register_once("log", Script { steps: [:stdout("Haul 1 started\r\n"), :sleep(1s)] })
    expect start_command("log", has_terminal: true).wait_for_exit(5s) == 0
    expect read_file(file) is not none
  })
}

test "an alarm in mid-choice isn't answered, even by a press at the same instant" {
  sim.set_max_delay(0ms)  // With a delay, the press could come before the alarm is printed.
  with_machine(() => {
    app = start([
      :stdout("Press Enter"),
      :read_until("\r"),
      :stdout("\r\n{species}"),
      :sleep(900ms),
      :stdout("\r\nDelete? (y/n) "),
      :read_to_end,
    ])
    expect shows(app, "| Press Enter")
    press(app, "1432")  // The last comes 900 ms after the first.
    expect shows(app, "Your choice was not sent")
    expect shows(app, "| Delete?")
    expect Exec.stdin_of(0) == "\r"
  })
}

test "Ctrl-C and signals hang up the log" {
  with_machine(() => {
    app = start([:stdout(species), :read_to_end])
    expect shows(app, "| Species:")
    code = each(130, 143)
    if code == 130 { app.type_text("\u{3}") } else { app.signal(:term) }
    expect app.wait_for_exit(10s) == code
    expect Exec.signals.first() == :hup
  })
}

test "it says why it can't start" {
  with_machine(() => {
    expect run_command("--keys 1,2 log").stderr.contains("four different keys")
    expect run_command("--state state log").stderr.contains("terminal")

    Exec.only_scripts = true
    app = start_command("--state state missing", has_terminal: true)
    expect app.wait_for_exit(1s) == 2
    expect shows(app, "the catch log didn't start")
  })
}

// Runs a log that prints `before`, takes one species and prints `after`, and then cuts the power.
fn log_one_fish(before: Str, buttons: Str, after: Str) {
  app = start([:stdout(before + species), :read_until("\r"), :stdout(after), :read_to_end])
  expect shows(app, "| Species:")
  press(app, buttons)
  main_host().power_loss()
  expect app.wait_for_exit(1s) is not none
}

test "a power cut in mid-haul changes no path, and loses no answer" {
  with_machine(() => {
    log_one_fish("Haul 1 started\r\n", "32", "")
    log_one_fish("", "31", "\r\nHaul 1 ended\r\n")
    log_one_fish("Haul 2 started\r\n", "2", "")
    expect [0, 1, 2].map(run => Exec.stdin_of(run)) == ["4\r", "3\r", "4\r"]
  })
}

test "a narrower range keeps its presses, even after a power cut" {
  with_machine(() => {
    first = start([
      :stdout("Haul 1 started\r\nBoxes (1-40): "),
      :read_until("\r"),
      :stdout("12\r\nBoxes (1-30): "),
      :read_to_end,
    ])
    for range in ["1-40", "1-30"] {
      expect shows(first, "| Boxes ({range}):")
      press(first, "1331")
    }

    main_host().power_loss()
    expect first.wait_for_exit(1s) is not none

    second = start([:stdout("Boxes (5-20): "), :read_to_end])
    expect shows(second, "| Boxes (5-20):")
    press(second, "1331")
    expect [0, 1].map(run => Exec.stdin_of(run)) == ["12\r12\r", "12\r"]
  })
}

test "a second copy can't share the folder" {
  with_machine(() => {
    expect shows(start([:stdout(species), :read_to_end]), "| Species:")
    second = start([])
    expect second.wait_for_exit(1s) == 2
    expect shows(second, "another copy is using")
  })
}

test "a damaged file is reported and left alone" {
  with_machine(() => {
    write_file("state/memory.json", "oops")
    app = start([])
    expect app.wait_for_exit(1s) == 2
    expect shows(app, "is damaged")
    expect read_file("state/memory.json") == "oops"
  })
}

test "the crew can go on logging with a full disk" {
  with_machine(() => {
    app = start([:stdout(species), :read_to_end])
    expect shows(app, "| Species:")
    main_host().edit_disk(disk => disk.free_bytes = 0)
    press(app, "1")
    expect Exec.stdin_of(0) == "1\r"
    expect shows(app, "CAN'T SAVE HABITS")
  })
}

// The log is silent for `quiet`, and then repaints for 100 ms. Returns what it got from Tusk's two
// presses, which are 140 ms apart.
fn typed_during_repaint(quiet: Duration, has_bounce: Bool) -> Text {
  var steps: List<ScriptStep> = [
    :stdout("Press Enter"),
    :read_until("\r"),
    :stdout("\r\n{species}"),
    :sleep(quiet),
  ]
  for _ in 0..20 { steps.extend([:stdout("\u{1b}[m"), :sleep(5ms)]) }
  app = start(steps + [:read_to_end])
  expect shows(app, "| Press Enter")
  press(app, "14")
  for key in ["3", "2"] {
    app.type_text(key)
    _ = tasks.sleep(20ms)
    if has_bounce { app.type_text(key) }
    _ = tasks.sleep(120ms)
  }

  _ = tasks.sleep(1s)
  Exec.stdin_of(0)
}

test "a press isn't lost because the one before it came during a repaint" {
  sim.set_max_delay(0ms)  // A delay could bring the presses together.
  with_machine(() => {
    expect typed_during_repaint(595ms, has_bounce: false) == "\r4\r"
  })
}

test "each press counts once, whenever the log repaints" {
  sim.set_max_delay(0ms)  // A delay could make a bounce look like a press.
  quiet = 483ms + 20ms * each(0..15)
  has_bounce = each(true, false)
  with_machine(() => { expect typed_during_repaint(quiet, has_bounce) == "\r4\r" })
}

// Holds a button down, on a pad that repeats its key after `delay` and then every 33 ms.
fn hold(app: HostProcess, key: Str, time: Duration, delay: Duration = 500ms) {
  release = Clock.monotonic() + time
  app.type_text(key)
  _ = tasks.sleep(delay)
  while Clock.monotonic() < release {
    app.type_text(key)
    _ = tasks.sleep(33ms)
  }
}

test "a held button doesn't answer the next question" {
  sim.set_max_delay(0ms)  // A delay could make a repeat look like a press.
  delay = each(250ms, 500ms, 660ms)
  with_machine(() => {
    app = start([
      :stdout("Grade (A/B/C): "),
      :read_until("\r"),
      :stdout("B\r\nDiscard it? (n/y) "),
      :read_to_end,
    ])
    expect shows(app, "| Grade")
    hold(app, "2", 1500ms, delay)
    _ = tasks.sleep(1s)
    expect Exec.stdin_of(0) == "B\r"
    press(app, "1")
    expect Exec.stdin_of(0) == "B\rn\r"
  })
}

type Touch = taps | bounces | chatters | holds_briefly | holds | holds_long

fn touch_button(app: HostProcess, key: Str, touch: Touch) {
  match touch {
    :taps => app.type_text(key)
    :bounces | :chatters => for _ in 0..if touch is :bounces { 2 } else { 6 } {
      app.type_text(key)
      _ = tasks.sleep(10ms)
    }
    :holds_briefly => hold(app, key, 330ms, delay: 250ms)
    :holds => hold(app, key, 1s)
    :holds_long => hold(app, key, 1300ms, delay: 660ms)
  }
}

test "a button counts once, however it's touched" (touches: [Touch; 7], has_long_keys: Bool) {
  sim.set_max_delay(0ms)  // A delay could make a repeat look like a press.
  keys = if has_long_keys {
    ["\u{1b}OP", "\u{1b}OQ", "\u{1b}OR", "\u{1b}"]
  } else {
    ["1", "2", "3", "4"]
  }

  with_machine(() => {
    app = start(
      [:stdout("Boxes (1-40): "), :read_until("\r"), :stdout("\r\nSure? (y/n) "), :read_to_end],
      if has_long_keys { "--keys f1,f2,f3,escape" } else { "" },
    )
    expect shows(app, "| Boxes")

    // 1331 is 12, and Back undoes one press on the way. The last press answers the next question.
    for at, button in "1334311".bytes {
      touch_button(app, keys[button - '1'], touches[at])
      _ = tasks.sleep(if at < 5 { 150ms } else { 300ms })
      expect Exec.stdin_of(0) == if at < 5 { "" } else if at == 5 { "12\r" } else { "12\rn\r" }
    }
  })
}

test "quick presses of one button each count, and a held Back undoes one" {
  sim.set_max_delay(0ms)  // A delay could make a bounce look like a press.
  (has_bounce, path) = (each(true, false), each("1331", "133431"))
  with_machine(() => {
    app = start([:stdout("Boxes (1-40): "), :read_to_end])
    expect shows(app, "| Boxes")
    for key in path.chars {
      if key == '4' { hold(app, "4", 1s) } else { app.type_text("{key}") }
      _ = tasks.sleep(10ms)
      if has_bounce { app.type_text("{key}") }
      _ = tasks.sleep(140ms)
    }

    expect Exec.stdin_of(0) == "12\r"
  })
}

test "a press that's waiting to be judged doesn't reach the next question" {
  sim.set_max_delay(0ms)  // A delay could move the question out of that wait.
  with_machine(() => {
    app = start([
      :stdout("Press Enter"),
      :read_until("\r"),
      :stdout("\r\nBoxes (1-40): "),
      :sleep(1220ms),
      :stdout("\r\nDelete haul? (y/n) "),
      :read_to_end,
    ])
    expect shows(app, "| Press Enter")
    press(app, "14")
    press(app, "1333", gap: 200ms)  // The last comes 1200 ms after the log got its Enter.
    expect shows(app, "Your choice was not sent")
    expect shows(app, "| Delete haul?") and not shows(app, "Back")
    expect Exec.stdin_of(0) == "\r"
  })
}

// Makes one press at a form, which the log then redraws. Returns whether the choice is still open.
fn outlives(options: Str, before: Str, after: Str) -> Bool {
  clear = "\u{1b}[H\u{1b}[2J"
  app = start([:stdout(before), :sleep(1s), :stdout(clear + after), :read_to_end], options)
  expect shows(app, "[1]")
  press(app, "1")
  expect shows(app, "Back")
  _ = tasks.sleep(3s)
  shows(app, "Back")
}

const weight = "\r\nWeight (1-99): "

test "another tub discards a choice only if tubs are a subject" {
  options = each("", "--subject TUB")
  with_machine(() => {
    expect outlives(options, "Tub 3{weight}", "Tub 4{weight}") == (options == "")
  })
}

test "the log isn't started with a bad list of words" {
  options = each(
    "--subject 12",
    "--subject tub,",
    "--ignore wind,,gps",
    "--learn grade,,weight --by species",
    "--learn grade --by species2",
  )
  with_machine(() => {
    app = start([], options)
    expect app.wait_for_exit(1s) == 2
    expect shows(app, "needs words of letters")
    expect Exec.calls.is_empty()
  })
}

test "the log isn't started with just one of --learn and --by" {
  options = each("--by species", "--learn grade,weight")
  with_machine(() => {
    app = start([], options)
    expect app.wait_for_exit(1s) == 2
    expect shows(app, "--learn and --by need each other")
    expect Exec.calls.is_empty()
  })
}

test "an ignored wind leaves a choice alone, but hides no other fish or question" {
  form = "Fish 12: Cod   Wind NNE 20 kn{weight}"
  (before, after, stays) = each(
    (form, form.replace("NNE", "NE"), true),
    (form, form.replace("12", "13"), false),
    ("Wind force (0-12): ", "Wind speed (0-80): ", false),
  )
  with_machine(() => { expect outlives("--ignore wind", before, after) == stays })
}

test "a glove that's held on two buttons answers one question" {
  sim.set_max_delay(0ms)  // A delay could make a repeat look like a press.
  with_machine(() => {
    app = start([
      :stdout("Grade (A/B/C): "),
      :read_until("\r"),
      :stdout("A\r\nDiscard it? (n/y) "),
      :read_to_end,
    ])
    expect shows(app, "| Grade")
    press(app, "1", gap: 20ms)
    hold(app, "2", 1500ms)
    _ = tasks.sleep(1s)
    expect Exec.stdin_of(0) == "A\r"
  })
}

const by_species = "--learn grade,weight --by species"

const fish_questions: List<Text> = [
  "1) Cod  2) Halibut  3) Ling\r\nSpecies: ",
  "Grade (A/B/C/D/E/F): ",
  "Weight (0.5-99.9): ",
]

// A log that waits for a line after each of these.
fn asking(questions: [Text]) -> List<ScriptStep> {
  var steps = List<ScriptStep>()
  for question in questions { steps.extend([:stdout("\r\n{question}"), :read_until("\r")]) }
  steps + [:read_to_end]
}

// A file from haul 2, after ten cod, five halibut and four ling. `more` is any further topics.
fn saved_in_second_haul(more: Str = "") -> Text {
  grades = `"b",`.repeat(10) + `"f",`.repeat(5) + `"a","a","a","a"`
  weights = `"4.5",`.repeat(10) + `"30.0",`.repeat(5) + `"9.0","9.0","9.0","9.0"`
  (
    `{"tracker":{"current":{"number":2},"is_resumed":false},`
      + `"learned":{@},"pins":[],"ranges":[],"gathered":{@}}`
  ).replace("@", "\"grade\":[{grades}],\"weight\":[{weights}]{more}")
}

test "a file from before species were learned has the habits of all fish" {
  with_machine(() => {
    write_file("state/memory.json", saved_in_second_haul())
    app = start(asking(fish_questions), by_species)
    expect shows(app, "Haul 2 | Species:")
    press(app, "2231", gap: 600ms)
    expect Exec.stdin_of(0) == "2\rF\r30.0\r"
  })
}

test "the species outlasts a power cut, but not its haul" {
  with_machine(() => {
    own = `,"grade\thalibut":["f","f","f","f","f"],"weight\thalibut":["30.0","30.0","30.0","30.0","30.0"]`
    write_file("state/memory.json", saved_in_second_haul(own))
    first = start(asking(fish_questions[..2]), by_species)
    expect shows(first, "Haul 2 | Species:")
    press(first, "21", gap: 600ms)
    main_host().power_loss()
    expect first.wait_for_exit(1s) is not none

    next_haul = "Haul 2 ended\r\nHaul 3 started\r\n"
    second = start(asking([fish_questions[2], next_haul + fish_questions[1]]), by_species)
    expect shows(second, "Haul 2 | Halibut | Weight (0.5-99.9):")
    press(second, "2")
    expect shows(second, "Haul 3 | Grade")
    press(second, "1")
    expect [0, 1].map(run => Exec.stdin_of(run)) == ["2\rF\r", "30.0\rB\r"]
  })
}

test "a question is known to have a menu after a power cut, though its range is now too wide" {
  with_machine(() => {
    first =
      start(asking(["Haul 1 started\r\n1) Ling  2) Cod  3) Halibut  4) Tusk\r\nSpecies (1-4): "]))
    expect shows(first, "| Species")
    press(first, "1")
    main_host().power_loss()
    expect first.wait_for_exit(1s) is not none

    second = start(asking(["1) Cod  2) Halibut  3) Tusk\r\nSpecies (1-4): "]))
    expect shows(second, "| Species")
    press(second, "32")
    expect [0, 1].map(run => Exec.stdin_of(run)) == ["2\r", "3\r"]
  })
}

test "a log that ignores the hangup is killed after five seconds" {
  with_machine(() => {
    Exec.register_once("log", Script {
      steps: [:stdout(species), :sleep(1h)],
      ignores_signals: true,
    })

    app = start_command("--state state log", has_terminal: true)
    expect shows(app, "| Species:")
    code = each(130, 143)
    if code == 130 { app.type_text("\u{3}") } else { app.signal(:term) }
    _ = tasks.sleep(5s)
    expect not Exec.signals.has(:kill)
    expect app.wait_for_exit(2s) == code and Exec.signals.has(:kill)
  })
}
