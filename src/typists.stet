// Types the rest of an answer to a log that sees each key at once. Such a log may act before Enter,
// and the keys left over would answer its next prompt. So this watches the screen, as a person
// would.
import extra/tui { Key }
import ./screens { Sighting }

const key_pause = 50ms
const enter_pause = 300ms

pub type Typist {
  asked: Sighting,
  pub readonly rest: List<Key>,
  is_one_key: Bool,
  pub readonly deadline: MonotonicTime,
  pub has_seen_output: Bool = false,
}

// The answer's first key has just been typed.
pub fn Typist.new(take asked: Sighting, rest: [Key], now: MonotonicTime) -> Typist {
  Typist { asked, rest, is_one_key: rest.first() == :enter, deadline: now + pause_before(rest) }
}

fn pause_before(keys: [Key]) -> Duration {
  if keys.first() == :enter { enter_pause } else { key_pause }
}

pub fn Typist.is_done(self) -> Bool { @rest.is_empty() }

pub fn Typist.is_still_asked(self, seen: Sighting) -> Bool { seen == @asked or @is_echoed(seen) }

fn Typist.is_echoed(self, seen: Sighting) -> Bool {
  if seen.blank_row is not none { return false }
  if @asked.blank_row is some(row) { return seen.line.row == row and seen.prompt.kind is :unclear }
  seen.line != @asked.line and seen.line.continues(@asked.line)
}

// Returns none if the log seems to have taken its answer already.
pub fn Typist.next(edit self, seen: Sighting, now: MonotonicTime) -> Key? {
  claim if result is not none { (old self).is_still_asked(seen) }

  // One key that isn't echoed is a hotkey.
  if @is_done() or not @is_still_asked(seen) or (@is_one_key and seen == @asked) { return none }
  key = @rest.remove(0)
  @deadline = now + pause_before(@rest)
  key
}
