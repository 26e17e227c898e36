// Turns the bytes that the pad sends into presses.
import extra/tui { Keystroke }
import ./choices { Button }

const quit_key: Keystroke = Keystroke { key: :char('c'), mods: :ctrl }

// The key that each button sends, in the order of Button's cases.
pub type PadKeys { strokes: List<Keystroke> } where strokes.size == 4

// Reads a list such as "f1,f2,f3,escape".
pub fn PadKeys.parse(text: Str) -> PadKeys? {
  var strokes = List<Keystroke>()
  for name in text.split(',') {
    stroke = try Keystroke.read(name)
    if stroke == quit_key or strokes.has(stroke) { return none }
    strokes.push(stroke)
  }

  if strokes.size == 4 { PadKeys { strokes } } else { none }
}

pub type Input = press(Button) | quit

pub type Pad {
  keys: PadKeys,
  debounce: Duration,
  parser: tui.InputParser,
  last_press: MonotonicTime? = none,

  // An Esc by itself could be the start of another key, so it has to be read again at this time.
  pub readonly deadline: MonotonicTime? = none,
}

pub fn Pad.new(take keys: PadKeys, debounce: Duration) -> Pad {
  Pad { keys, debounce, parser: tui.InputParser.new(4096) }
}

pub fn Pad.feed(edit self, bytes: [u8], now: MonotonicTime) -> List<Input> {
  if @deadline is some(due) and now >= due and bytes.is_empty() {
    @parser.flush()
  } else if bytes.is_empty() {
    return []
  } else {
    @parser.push(bytes)
  }

  var inputs = List<Input>()
  while @parser.next() is some(event) {
    stroke = Keystroke.from_event(event) else continue
    if stroke == quit_key { inputs.push(:quit) }
    at = @keys.strokes.find(stroke) else continue
    if @is_deliberate(now) { inputs.push(:press(Button.all[at])) }
  }

  @deadline = @parser.next_timeout().map(timeout => now + timeout)
  inputs
}

// A contact that bounces, a glove that lands on two buttons and a button that's held down all send
// keys faster than anyone presses them. An ignored key restarts the wait too.
fn Pad.is_deliberate(edit self, now: MonotonicTime) -> Bool {
  previous = replace(edit @last_press, now) else return true
  now - previous >= @debounce
}
