// Turns the bytes that the pad sends into presses.
import extra/tui { Keystroke }
import ./choices { Button }
import ./sessions { Stamp }

const quit_key: Keystroke = Keystroke { key: :char('c'), mods: :ctrl }

// The key that each button sends, in the order of Button's cases.
pub type PadKeys { strokes: List<Keystroke> } where strokes.size == 4

// Reads a list such as "f1,f2,f3,escape".
pub fn PadKeys.parse(text: Str) -> PadKeys? {
  var strokes = List<Keystroke>()
  for name in text.split(',') {
    stroke = try Keystroke.read(name)
    if stroke == quit_key or strokes.has(stroke) { return none }
    strokes.push(stroke)
  }

  if strokes.size == 4 { PadKeys { strokes } } else { none }
}

pub data Press { button: Button, made: Stamp }

pub type Input = press(Press) | quit

// A button that's held down has begun to repeat its key by this time.
const repeat_window = 1s

// A run's first key, and all the buttons that it has had.
data Run { press: Press, buttons: List<Button> }

// A contact that bounces, a glove that lands on two buttons and a button that's held down all send
// keys faster than anyone presses them. Such a run of keys is at most one press.
pub type Pad {
  keys: PadKeys,
  debounce: Duration,
  parser: tui.InputParser,

  // One for each byte that the parser is still holding.
  stamps: Deque<Stamp> = Deque(),

  // An Esc by itself could be the start of another key, so it has to be read again at this time.
  flush_at: MonotonicTime? = none,
  last_key: MonotonicTime? = none,

  // The last run that counted as a press.
  counted: Run? = none,

  // A run that may be a held button's repeats, until it has ended.
  doubtful: Run? = none,
}

pub fn Pad.new(take keys: PadKeys, debounce: Duration) -> Pad {
  Pad { keys, debounce, parser: tui.InputParser.new(4096) }
}

// When `feed` next has something to do, even with no bytes.
pub fn Pad.deadline(self) -> MonotonicTime? {
  if @flush_at is none and @doubtful is not none { (try @last_key) + @debounce } else { @flush_at }
}

// No bytes means that the pad has been silent since the last call.
pub fn Pad.feed(edit self, bytes: [u8], stamp: Stamp) -> List<Input> {
  var inputs = List<Input>()
  for batch in @parse(bytes, stamp).chunks_by(input => input) {
    for input in batch {
      match input {
        :press(key) => inputs.extend(@note_key(key, batch.size).map(press => Input.press(press)))
        :quit => inputs.push(:quit)
      }
    }
  }

  is_silent = @deadline() is some(due) and stamp.time >= due
  if is_silent and @end_run() is some(press) { inputs.push(:press(press)) }
  inputs
}

// Returns each key with the stamp of its own bytes, since the parser may have held it back.
fn Pad.parse(edit self, bytes: [u8], stamp: Stamp) -> List<Input> {
  if @flush_at is some(due) and stamp.time >= due and bytes.is_empty() {
    @parser.flush()
  } else if bytes.is_empty() {
    return []
  } else {
    @parser.push(bytes)
    for _ in bytes { @stamps.push_back(stamp) }
  }

  var inputs = List<Input>()
  while @parser.next() is some(event) {
    made = @stamps[0]
    for _ in @parser.last_bytes() { _ = @stamps.pop_front() }
    stroke = Keystroke.from_event(event) else continue
    if stroke == quit_key { inputs.push(:quit) }
    at = @keys.strokes.find(stroke) else continue
    inputs.push(:press(Press { button: Button.all[at], made }))
  }

  @flush_at = @parser.next_timeout().map(timeout => stamp.time + timeout)
  if @flush_at is none { @stamps.clear() }
  inputs
}

// Returns the presses that this key settles. It's one of `batch_size` that were read together.
fn Pad.note_key(edit self, key: Press, batch_size: Size) -> List<Press> {
  var presses = List<Press>()
  if not @continues_run(key, batch_size) {
    if @end_run() is some(press) { presses.push(press) }
    run = Run { press: key, buttons: [key.button] }
    if @may_be_repeat(key) {
      @doubtful = run
    } else {
      @counted = run
      presses.push(key)
    }
  } else if edit @doubtful is some(run) {
    run.buttons.push_unique(key.button)
  } else if edit @counted is some(run) {
    run.buttons.push_unique(key.button)
  }

  @last_key = key.made.time
  presses
}

fn Pad.continues_run(self, key: Press, batch_size: Size) -> Bool {
  // Repeats pile up while this program is busy, so the gap before them is shared between them.
  gaps = if @doubtful?.press.button == key.button { batch_size } else { 1 }
  @last_key is some(previous) and key.made.time - previous < @debounce * gaps
}

// If a glove is held on several buttons, the pad may repeat any of them.
fn Pad.may_be_repeat(self, key: Press) -> Bool {
  last = @counted else return false
  last.buttons.has(key.button) and key.made.time - last.press.made.time <= repeat_window
}

// Returns the press that was in doubt, unless its run was a hold.
fn Pad.end_run(edit self) -> Press? {
  run = try @doubtful.take()
  if (try @last_key) - run.press.made.time > @debounce { return none }
  @counted = run
  run.press
}
