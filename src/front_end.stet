// The event loop, which joins the pad, the catch log and the display to a Session.
import tasks
import terminal
import extra/tui
import ./catch_log { CatchLog, EnterRule }
import ./contexts { Vocabulary }
import ./hauls { Phrases }
import ./pads { Pad }
import ./screens
import ./sessions { Session }
import ./storage { Storage }
import ./view

pub data Setup {
  command: Command,
  enter: EnterRule,
  pad: Pad,
  phrases: Phrases,
  vocabulary: Vocabulary,
}

const interrupted: u8 = 130

pub type FrontEnd {
  log: CatchLog,
  pad: Pad,
  session: Session,
  storage: Storage,
  display: tui.Display,
}

pub fn FrontEnd.start(setup: Setup, take store: Storage, size: (Int, Int)) -> FrontEnd {
  (columns, rows) = (size.0, view.log_rows(size.1))
  FrontEnd {
    log: CatchLog.start(setup.command, setup.enter, columns, rows),
    pad: setup.pad,
    session: Session(
      screens.Screen(columns, rows, setup.phrases),
      setup.vocabulary,
      store.resume(),
      Clock.monotonic(),
    ),
    storage: store,
    display: tui.Display.new(tui.Modes { palette: terminal.palette(:output) }),
  }
}

// Runs until the log exits or someone stops it, and returns the exit code.
pub fn FrontEnd.run(edit self, window: terminal.Screen) -> u8 {
  while not tasks.is_canceled() {
    @storage.save_if_changed(@session.memory)
    @draw(window)
    events = @wait(window)

    // One time serves the whole round, so that a slow round isn't taken for the log's silence.
    now = Clock.monotonic()
    if events.is_resized { @resize(window.size()) }

    // Output goes first, so that no press is applied to a prompt that the log has already left.
    if not events.output.is_empty() { @log.write(@session.print(events.output, now)) }
    if events.exit_code is some(code) { return code }

    for arrival in events.arrivals {
      for input in @pad.feed(arrival.keys else return interrupted, @session.stamp(arrival.time)) {
        :press(press) = input else return interrupted
        @type_keys(@session.press(press.button, press.made, @log.input_mode(), now))
      }
    }

    // This goes last, so that no press is applied to a prompt that hasn't been drawn.
    @type_keys(@session.tick(@log.input_mode(), now))
  }

  interrupted
}

// Stops the log if it's still running, and returns what its screen last showed.
pub fn FrontEnd.finish(edit self) -> Text {
  as_cleanup(() => @storage.save_if_changed(@session.memory))
  @log.hang_up()
  Stdout.write(@display.restore())
  @session.screen.frame().text().trim_end()
}

// `keys` is none once the pad's terminal has closed.
data Arrival { keys: List<u8>?, time: MonotonicTime }

data Events { output: List<u8>, arrivals: List<Arrival>, is_resized: Bool, exit_code: u8? }

fn FrontEnd.wait(self, window: terminal.Screen) -> Events {
  deadline = [@session.deadline(), @pad.deadline()].filter_map(time => time).min()
  patience = deadline.map(time => max(time - Clock.monotonic(), 1ms)) else forever
  (first_output, first_arrival, is_resized, exit_code, _) = tasks.race(
    () => @log.read(),
    read_keys,
    () => window.wait_for_resize(),
    () => @log.wait_for_exit(),
    () => tasks.sleep(patience),
  )

  // The pad is still read meanwhile. If a press were timed late, the next would seem a bounce.
  var output = first_output
  (_, later) = tasks.race(() => @log.drain(edit output), read_keys_until_canceled)

  // A read that was canceled may have left keys waiting, so only the last shows a silent pad.
  heard = ([first_arrival] + later).filter(arrival => arrival.keys?.size != 0)
  silence = Arrival { keys: List<u8>(), time: Clock.monotonic() }
  Events { output, arrivals: heard + [silence], is_resized, exit_code }
}

fn read_keys_until_canceled() -> List<Arrival> {
  var arrivals = List<Arrival>()
  while not tasks.is_canceled() and arrivals.all(arrival => arrival.keys is not none) {
    arrivals.push(read_keys())
  }

  arrivals
}

fn read_keys() -> Arrival {
  keys: List<u8>? = match Stdin.read(4096) {
    :ok(bytes) => bytes
    :timed_out | :canceled => List<u8>()
    :closed | :failed(_) | :malformed => none
  }

  Arrival { keys, time: Clock.monotonic() }
}

fn FrontEnd.type_keys(self, keys: [tui.Key]) { @log.write(@session.screen.encode(keys)) }

fn FrontEnd.resize(edit self, size: (Int, Int)) {
  (columns, rows) = (size.0, view.log_rows(size.1))
  @session.resize(columns, rows, Clock.monotonic())
  @log.resize(columns, rows)
  @display.invalidate()
}

fn FrontEnd.draw(edit self, window: terminal.Screen) {
  var frame = view.draw(@session, @log.input_mode(), window.size())
  if @storage.is_failing { view.warn(edit frame, "CAN'T SAVE HABITS") }
  Stdout.write(@display.draw(frame))
  _ = Stdout.flush()  // If the terminal has gone, the next read says so.
}
