// These tests run the real main on a simulated machine, with a scripted catch log.
import exec { Script, ScriptStep }
import sim
import tasks
import extra/tui
import server/scenarios { HostProcess, becomes_true, run_command, start_command }

with scenarios

const species = "1) Cod  2) Ling  3) Saithe  4) Tusk\r\nSpecies: "

fn with_machine(scene: fn()) { scenarios.run(main, autostart: false, scene) }

fn start(take steps: List<ScriptStep>, options: Str = "") -> HostProcess {
  Exec.register_once("log", Script { steps, code: 7 })
  start_command("{options} log", has_terminal: true)
}

fn shows(app: HostProcess, text: Str) -> Bool {
  becomes_true(2s, () => {
    var pane = tui.Pane.new(80, 24, 0)
    _ = pane.push(app.terminal_output().bytes)
    pane.frame(0).text().contains(text)
  })
}

fn press(app: HostProcess, keys: Str) {
  for key in keys.chars {
    app.type_text("{key}")
    _ = tasks.sleep(300ms)
  }
}

test "an answer reaches the log, whose last words and exit code are passed on" {
  with_machine(() => {
    app = start([:stdout(species), :read_until("\r"), :stdout("\r\nBye")], "--keys a,b,c,d")
    expect shows(app, "Between hauls | Species:")
    press(app, "1cdcb")
    expect app.wait_for_exit(1s) == 7
    expect Exec.stdin_of(0) == "4\r"
    expect app.stdout().trim_end().ends_with("Bye")
  })
}

test "an alarm in mid-choice isn't answered, even by a press at the same instant" {
  sim.set_max_delay(0ms)  // With a delay, the press could come before the alarm is printed.
  with_machine(() => {
    app = start([:stdout(species), :sleep(5s), :stdout("\r\nDelete? (y/n) "), :read_to_end])
    _ = tasks.sleep(4700ms)
    press(app, "32")
    expect shows(app, "Your choice was not sent")
    expect shows(app, "| Delete?")
    expect Exec.stdin_of(0) == ""
  })
}

test "Ctrl-C and signals hang up the log" {
  with_machine(() => {
    app = start([:stdout(species), :read_to_end])
    expect shows(app, "| Species:")
    code = each(130, 143)
    if code == 130 { app.type_text("\u{3}") } else { app.signal(:term) }
    expect app.wait_for_exit(10s) == code
    expect Exec.signals.first() == :hup
  })
}

test "it says why it can't start" {
  with_machine(() => {
    expect run_command("--keys 1,2 log").stderr.contains("four different keys")
    expect run_command("log").stderr.contains("terminal")

    Exec.only_scripts = true
    app = start_command("missing", has_terminal: true)
    expect app.wait_for_exit(1s) == 2
    expect shows(app, "the catch log didn't start")
  })
}
