// The catch log as a child process, on a pseudo-terminal of its own.
import error
import exec
import net
import tasks
import ./processes { Pid }
import ./sessions { InputMode }

const chunk_bytes = 4096

// Output with no longer gap than this is read as one piece, so a redraw isn't seen half done.
const burst_gap = 10ms
const burst_limit = 100ms

// How long quitting waits for a script to end on a hangup, for the log to save, and for a kill.
const script_limit = 250ms
const saving_limit = 5s
const killing_limit = 1s
const poll_gap = 20ms

// Whether Enter follows an answer, if the log sees each key at once.
pub type EnterRule = auto | always | skip

pub type CatchLog { child: exec.Child, terminal: net.ConnId, enter: EnterRule }

pub fn CatchLog.start(command: Command, enter: EnterRule, columns: Int, rows: Int) -> CatchLog {
  options = exec.Start {
    input: :terminal,
    output: :terminal,
    error: :terminal,
    rows,
    columns,
    settings: [
      exec.EnvVar { name: "TERM", value: "xterm-256color" },
      exec.unset("LINES"),
      exec.unset("COLUMNS"),
    ],
    parent_death_signal: :hup,
  }

  child = match exec.start(command, options) {
    :started(started) => started
    :not_runnable => fail error.other("the catch log isn't a program that can be run")
    :failed(cause) => fail error.other("the catch log didn't start: {cause}")
  }

  terminal = Exec.stream(child, :input) else panic("its input is a terminal")
  CatchLog { child, terminal, enter }
}

// Waits for output, and returns nothing if it's canceled first.
pub fn CatchLog.read(self) -> List<u8> {
  var bytes = List<u8>()

  // A closed terminal has nothing more to say, and `wait_for_exit` reports the rest.
  if Net.read(@terminal, edit bytes, chunk_bytes) is :closed | :malformed {
    _ = tasks.sleep(forever)
  }

  bytes
}

// Adds any output that has already arrived, and the rest of its burst.
pub fn CatchLog.drain(self, edit bytes: List<u8>) {
  _ = Net.read_some(@terminal, edit bytes, chunk_bytes)
  deadline = Clock.monotonic() + burst_limit
  while not bytes.is_empty() and Clock.monotonic() < deadline {
    more = tasks.limit_waits(burst_gap, () => @read())
    if more.is_empty() { return }
    bytes.extend(more)
  }
}

pub fn CatchLog.write(self, bytes: [u8]) {
  if bytes.is_empty() { return }

  // Any other failure means that the log or this program is ending, which the next wait finds.
  if tasks.limit_waits(1m, () => Net.write(@terminal, bytes)) is :timed_out {
    fail error.other("the catch log has stopped reading its terminal")
  }
}

// Asks the kernel how the log has set up its terminal. One that has closed reads nothing anyway.
pub fn CatchLog.input_mode(self) -> InputMode {
  :ok(modes) = Exec.modes(@terminal) else return :lines
  if modes.hides_lines() { return :hidden_lines }
  if modes.has(:icanon) { return :lines }
  match @enter {
    :auto => :keys

    // A log that reads lines gets its answer and Enter at once, whatever it shows in between.
    :always => :lines
    :skip => :hotkeys
  }
}

pub fn CatchLog.resize(self, columns: Int, rows: Int) { _ = Exec.resize(@terminal, rows, columns) }

// Returns the exit code as a shell would report it, or none if the wait is canceled.
pub fn CatchLog.wait_for_exit(self) -> u8? {
  match exec.wait_for_end(@child) {
    :exited(code) => u8(code)
    :killed(signal) => u8(128 + signal)
    :gone | :timed_out => none
  }
}

// Ends the log as closing its terminal would, and gives it and all that it started there time to
// save. It does nothing if the log has already been seen to exit.
pub fn CatchLog.hang_up(self) {
  session = Pid.of(Exec.pid(@child)) else return
  _ = tasks.uncanceled(forever, () => tasks.race(() => @end(session), () => @discard_output()))
}

fn CatchLog.end(self, session: Pid) {
  // Nothing that's started from now on is hung up, since it may be doing the saving.
  others = processes.in_session(session).filter(member => member.pid != session)
  _ = Exec.signal(@child, :hup, false)
  _ = Exec.signal(@child, :cont, false)

  // If that ends a script, the kernel hangs up the foreground. A second hangup could spoil a save.
  is_passed_on = becomes_true(script_limit, () => Exec.has_ended(@child))
  for member in others {
    if not (is_passed_on and member.is_in_foreground) { member.signal(:hup) }
    member.signal(:cont)
  }

  if becomes_true(saving_limit, () => Exec.has_ended(@child) and processes.are_gone(session)) {
    return
  }

  // One may start another just as it's killed.
  _ = Exec.signal(@child, :kill, true)
  _ = becomes_true(killing_limit, () => {
    for member in processes.in_session(session) { member.signal(:kill) }
    processes.are_gone(session)
  })
}

// A log that prints would otherwise block, once its terminal's buffer was full.
fn CatchLog.discard_output(self) {
  while not tasks.is_canceled() { _ = @read() }
}

fn becomes_true(limit: Duration, condition: fn() -> Bool) -> Bool {
  deadline = Clock.monotonic() + limit
  while not condition() {
    if Clock.monotonic() >= deadline or tasks.sleep(poll_gap) is not :woke { return false }
  }

  true
}
