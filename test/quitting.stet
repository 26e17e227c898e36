// Quits the built program in each way, with real logs that are started in each way.
import error
import exec
import io
import tasks
import ./program { Gloves }

// The log's arguments are the name for its files, and the work that it does on a hangup. It adds a
// line to NAME.hangups before that, and one to NAME.saved after it.
const log = """
  on_hangup() \{ echo >> $name.hangups; eval "$work"; echo >> $name.saved; exit; }
  name=$1 work=$2
  trap on_hangup HUP
  echo $$ > $name.pid; echo ready
  for _ in $(seq 1200); do sleep 0.05; done
  """

// The @ is the log.
table Launch | script: Str {
  alone      | "exec @"
  scripted   | "@; echo Goodbye"
  nested     | "(@; echo Goodbye); echo Goodbye"
  trapping   | "trap : HUP; @; echo Goodbye"
  redirected | "@ < /dev/null > /dev/null 2>&1; echo Goodbye"
  own_group  | "set -m; @; echo Goodbye"
  background | "set -m; @ & sleep 60"
  orphaned   | "set -m; (@ &); sleep 60"
}

// `least` and `most` are how long quitting may take.
table Work | command: Str                  | finishes: Bool | least: Duration | most: Duration {
  brief    | "sleep 0.1; seq 3000"         | true           | 100ms           | 4s
  wordy    | "seq 200000"                  | true           | 0s              | 4s
  slow     | "sleep 3.5"                   | true           | 3.5s            | 9s
  stuck    | "read -t 60 <> <(:)"          | false          | 5s              | 9s
  endless  | "timeout --foreground 60 yes" | false          | 5s              | 9s
}

table Quit | code: Int {
  ctrl_c   | 130
  sigterm  | 143
  closing  | 129
}

// Returns once NAME.pid says that the log is ready.
fn start_log(name: Str, script: Str) -> Gloves {
  gloves = program.start(name, script)
  deadline = Clock.monotonic() + 30s
  while not io.exists("./{name}.pid") {
    error.check(Clock.monotonic() < deadline, "the log didn't start")
    _ = tasks.sleep(20ms)
  }

  _ = tasks.sleep(200ms)
  gloves
}

// Returns how long it took.
fn quit(gloves: Gloves, way: Quit) -> Duration {
  start = Clock.monotonic()
  match way {
    :ctrl_c => gloves.terminal.add("\u{3}")
    :sigterm => _ = Exec.signal(gloves.child, :term, false)
    :closing => Net.close(gloves.terminal)
  }

  code = match tasks.limit_waits(30s, () => exec.wait_for_end(gloves.child)) {
    :exited(code) => code
    :killed(signal) => 128 + signal
    :gone | :timed_out => fail error.other("the program didn't quit")
  }

  error.check(code == way.code, "the exit code was {code}")
  Clock.monotonic() - start
}

fn lines_in(file: Path) -> Int {
  text = io.read_text(file) catch io.Error { reason: :missing, .. } { "" }
  text.count("\n")
}

// One that has ended is a zombie until something reaps it.
fn is_running(name: Str) -> Bool {
  pid = io.read_text("./{name}.pid")
  stat = io.read_text("/proc/{pid.trim()}/stat") catch io.Error { reason: :missing, .. } {
    return false
  }

  not stat.contains(") Z ")
}

fn try_quitting(launch: Launch, work: Work, way: Quit) {
  name = "{launch.name}-{work.name}-{way.name}"
  gloves = start_log(name, launch.script.replace("@", "bash log.sh {name} '{work.command}'"))
  time = quit(gloves, way)
  Console.print("{name} took {time}")
  saves = lines_in("./{name}.saved")
  error.check(saves == if work.finishes { 1 } else { 0 }, "it saved {saves} times")
  error.check(lines_in("./{name}.hangups") == 1, "it wasn't hung up just once")
  error.check(work.least <= time <= work.most, "quitting took {time}")
  error.check(not is_running(name), "the log is still running")
}

fn leave_a_daemon_alone() {
  gloves = start_log("daemon", "setsid bash -c 'echo $$ > daemon.pid; exec sleep 5' & sleep 60")
  time = quit(gloves, :ctrl_c)
  error.check(time < 4s and is_running("daemon"), "quitting didn't leave a daemon alone")
}

fn main() {
  io.save("log.sh", log)
  leave_a_daemon_alone()
  for launch in Launch.all {
    for way in Quit.all { try_quitting(launch, :brief, way) }
    try_quitting(launch, :wordy, :ctrl_c)
  }

  // These take seconds each, so they run side by side.
  for work in [Work.slow, Work.stuck] {
    _ = tasks.map(Launch.all, launch => try_quitting(launch, work, Quit.all[Int(launch) % 3]))
  }

  try_quitting(:scripted, :endless, :ctrl_c)
}
