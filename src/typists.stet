// Types the rest of an answer to a log that sees each key at once. Such a log may act before Enter,
// and the keys left over would answer its next prompt. So this watches the screen, as a person
// would.
import unicode
import extra/tui { Key }
import ./screens { Line }
import ./sightings { Sighting }

const key_pause = 50ms
const enter_pause = 300ms

pub type Typist {
  asked: Sighting,
  typed: Text,
  pub readonly rest: List<Key>,
  pub readonly deadline: MonotonicTime,
  typed_at: MonotonicTime,
  pub readonly has_seen_output: Bool = false,
  has_seen_echo: Bool = false,
}

// `first` has just been typed.
pub fn Typist.new(take asked: Sighting, first: Key, rest: [Key], now: MonotonicTime) -> Typist {
  Typist { asked, typed: text_of(first), rest, deadline: now + pause_before(rest), typed_at: now }
}

fn text_of(key: Key) -> Text {
  if key is :char(char) { "{char}" } else { "" }
}

fn pause_before(keys: [Key]) -> Duration {
  if keys.first() == :enter { enter_pause } else { key_pause }
}

pub fn Typist.is_done(self) -> Bool { @rest.is_empty() }

pub fn Typist.is_still_asked(self, seen: Sighting) -> Bool {
  seen == @asked or @echo_in(seen) is not none
}

// What stands after the question, if that's only an echo.
fn Typist.echo_in(self, seen: Sighting) -> Text? {
  if seen.blank_row is not none or seen.line == @asked.line { return none }
  start = if @asked.blank_row is some(row) { Line { text: "", row } } else { copy @asked.line }
  if seen.subject != @asked.subject or not seen.line.continues(start) { return none }
  shown = seen.line.text[start.text.size..]
  if is_echo_of(shown, @typed) { shown } else { none }
}

fn Typist.shows_keys(self, seen: Sighting) -> Bool {
  @echo_in(seen) is some(echo) and not unformatted(echo).is_empty()
}

// A form that has taken its answer may look just as it did before.
fn Typist.is_erased(self, seen: Sighting) -> Bool { @has_seen_echo and not @shows_keys(seen) }

// `seen` is what the log's latest output has left on its screen.
pub fn Typist.watch(edit self, seen: Sighting) {
  @has_seen_output = true
  if @shows_keys(seen) { @has_seen_echo = true }

  // It may only be halfway through a redraw.
  if @is_erased(seen) { @deadline = @typed_at + enter_pause }
}

// An echo may lag behind or be masked. Anything more is the log going on to something else.
fn is_echo_of(shown: Str, typed: Str) -> Bool {
  (echo, keys) = (unformatted(shown), unformatted(typed))
  echo.size <= keys.size and every at, char in echo { char == keys[at] or char is '*' | '•' | '●' }
}

// A form may put in capitals and separators of its own, as in a date.
fn unformatted(text: Str) -> List<Char> {
  unicode.lower(text).char_list().filter(char => char is not ' ' | '/' | '-' | ',' | ':')
}

// Returns none if the log seems to have taken its answer already.
pub fn Typist.next(edit self, seen: Sighting, now: MonotonicTime) -> Key? {
  claim if result is not none { (old self).is_still_asked(seen) }

  // Once the log has erased its echo, it gets nothing more.
  claim if old @has_seen_echo and result is not none { (old self).shows_keys(seen) }

  // One key that isn't echoed is a hotkey.
  is_hotkey = @typed.char_count() == 1 and @rest.first() == :enter and seen == @asked
  if @is_done() or not @is_still_asked(seen) or @is_erased(seen) or is_hotkey { return none }
  key = @rest.remove(0)
  @typed.add(text_of(key))
  @typed_at = now
  @deadline = now + pause_before(@rest)
  key
}
