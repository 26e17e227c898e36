// Decides when a prompt is offered, when a choice is discarded and what is typed. It's told the
// time and what has happened, and returns the keys to type.
import extra/tui { Dimension, Key }
import ./choices { Button, Choice }
import ./contexts { Vocabulary }
import ./dialogues { Dialogue }
import ./hauls
import ./layouts { Layout }
import ./memory { Memory }
import ./screens { Screen }
import ./sheets { Answer }
import ./sightings { Sighting }
import ./tree { Span }
import ./typists { Typist }

// How the log is reading its terminal. With `keys`, it sees each key at once and may or may not
// wait for Enter. With `hotkeys`, it's known not to.
pub type InputMode = lines | hidden_lines | keys | hotkeys

pub type Phase =
  // The log is printing or working. What's on its screen will be offered if it stays until then.
  | waiting(until: MonotonicTime)
  // The same, after a choice was discarded. The rest of its presses may still be on their way.
  | discarded(until: MonotonicTime)
  | choosing(Choice)
  | typing(Typist)

// When a press was made, and which offer was open then. The pad may only pass it on later.
pub data Stamp { time: MonotonicTime, offer: Int? }

const settling_time = 150ms
const discard_pause = 1s

// Once a press is dropped, the rest of its path would lead somewhere else. So that's dropped too.
const path_gap = 500ms

// How long the log may be silent before it's taken to be waiting, though it hasn't asked anything.
const silence_limit = 3s

pub type Session {
  pub readonly screen: Screen,
  dialogue: Dialogue,
  pub readonly memory: Memory,
  pub readonly seen: Sighting,
  pub readonly phase: Phase,

  // Nothing is offered or chosen before this, however soon the log is ready.
  held_until: MonotonicTime,

  // The answers that have gone, and that the latest presses may be meant for.
  stray: Span? = none,

  // Each time that a prompt is offered, it gets the next number.
  last_offer: Int = 0,
  last_answered_offer: Int = 0,
}
  // No choice outlives the prompt that it was begun for.
  claim every method {
    if @phase is :choosing(_) { @seen == old @seen }
  }

  // Nor does an offer's number.
  claim every method {
    @last_offer >= old @last_offer
      and if @open_offer() == old @last_offer { old @phase is :choosing(_) }
  }
  claim every method except [press] { @held_until == old @held_until }
  claim every method except [print] { memory.keeps_paths(old @memory, @memory) }

pub fn Session.new(
  take screen: Screen,
  take vocabulary: Vocabulary,
  take known: Memory,
  now: MonotonicTime,
) -> Session {
  dialogue = Dialogue(vocabulary)
  seen = dialogue.sighting(screen, known.had_menus)
  Session {
    screen,
    dialogue,
    memory: known,
    seen,
    phase: :waiting(now + silence_limit),
    held_until: now,
  }
}

fn Session.sighting(self) -> Sighting { @dialogue.sighting(@screen, @memory.had_menus) }

// Whether the screen shows the prompt that was seen, in the same place and context.
spec fn Session.is_current(self) -> Bool {
  @sighting().without_columns() == @seen.without_columns()
}

// Takes the log's output, and returns the terminal's replies to any queries in it.
pub fn Session.print(edit self, bytes: [u8], now: MonotonicTime) -> Text {
  claim if @phase is :choosing(_) { @is_current() }
  claim @owed() == old @owed() or @owed().is_empty()
  claim memory.keeps_paths(old @memory, @memory)
    or hauls.Tracker.note returned true
    or old @memory.tracker.current is none

  // Before its first answer too, a haul goes on and keeps its paths.
  claim if (old @memory.tracker).unanswered() is some(haul) {
    every Screen.print(_, _, _) returned shown {
      if every marker in shown.markers { haul.outlasts(marker) } {
        @memory.tracker.unanswered() == haul and memory.keeps_paths(old @memory, @memory)
      }
    }
  }

  claim Screen.print.calls.size == 1

  printed = @screen.print(bytes, now)
  @dialogue.note_printed(printed)
  for at, marker in printed.markers {
    // An unanswered haul goes on for as long as it outlasts each line.
    invariant if (old @memory.tracker).unanswered() is some(haul)
        and (every earlier in printed.markers[..at] { haul.outlasts(earlier) }) {
      @memory.tracker.unanswered() == haul and memory.keeps_paths(old @memory, @memory)
    }

    invariant if old @memory.tracker.current is not none {
      hauls.Tracker.note returned true
        or (@memory.tracker.current is not none and memory.keeps_paths(old @memory, @memory))
    }

    was_hauling = @memory.tracker.current is not none
    @memory.track_haul_and_relearn(marker)

    // Old paths mustn't stay on offer into the next haul.
    if was_hauling and @memory.tracker.current is none { @withdraw(now) }
  }

  @look(now)
  if edit @phase is :typing(typist) { typist.watch(@seen) }

  // A prompt that stays on offer as a haul starts is the first of that haul.
  if not printed.markers.is_empty() and @phase is :choosing(choice) {
    spec tracked = @memory
    layout = Layout(@seen.prompt, edit @memory)

    // Laying it out keeps whatever paths the haul lines kept.
    prove if memory.keeps_paths(old @memory, tracked) {
      memory.keeps_paths(old @memory, @memory)
    } by {
      memory.paths_stay_kept(old @memory, tracked, @memory)
    }

    if layout != choice.layout { @withdraw(now) }
  }

  printed.replies
}

pub fn Session.resize(edit self, columns: Dimension, rows: Dimension, now: MonotonicTime) {
  claim if @phase is :choosing(_) { @is_current() }
  claim @owed() == old @owed() or @owed().is_empty()

  @dialogue.note_resized(@screen.resize(columns, rows))
  if @sighting() != @seen { @look(now) }
}

fn Session.look(edit self, now: MonotonicTime) {
  sighting = @sighting()
  if @has_changed_to(sighting) {
    @seen = sighting
    @withdraw(now)
  } else if @phase is :waiting(until) {
    // The log may have taken an answer and drawn the very same prompt again.
    @seen = sighting
    @phase = :waiting(min(until, now + @patience()))
  }
}

// A menu's further columns may hold a clock or a gauge, so they only count if they change a button.
fn Session.has_changed_to(self, sighting: Sighting) -> Bool {
  if sighting == @seen { return false }
  if sighting.without_columns() != @seen.without_columns() { return true }

  var trial = copy @memory
  before = Layout(@seen.prompt, edit trial)
  Layout(sighting.prompt, edit trial) != before
}

fn Session.patience(self) -> Duration {
  if @seen.prompt.kind is :unclear { silence_limit } else { settling_time }
}

fn Session.withdraw(edit self, now: MonotonicTime) {
  settled = now + @patience()
  @phase = match @phase {
    :choosing(choice) if choice.is_half_made() => :discarded(max(now + discard_pause, settled))
    :discarded(until) => :discarded(max(until, settled))
    :typing(typist) if typist.is_still_asked(@seen) => return
    :choosing(_) | :typing(_) | :waiting(_) => :waiting(settled)
  }
}

// When `tick` next has something to do.
pub fn Session.deadline(self) -> MonotonicTime? {
  match @phase {
    :waiting(until) | :discarded(until) => max(until, @held_until)
    :typing(typist) => typist.deadline
    :choosing(_) => none
  }
}

// The keys of an answer that are still to be typed.
spec fn Session.owed(self) -> [Key] {
  if @phase is :typing(typist) { typist.rest } else { [] }
}

// Returns the next key of an answer that's being typed, if one is due.
pub fn Session.tick(edit self, mode: InputMode, now: MonotonicTime) -> List<Key> {
  claim if not result.is_empty() {
    old @phase is :typing(typist) and typist.is_still_asked(@seen)
  }

  // No key is typed twice or out of turn, though the rest may be dropped.
  claim result + @owed() == old @owed() or (result.is_empty() and @owed().is_empty())

  if now < (@deadline() else return []) { return [] }
  :typing(typist) = edit @phase else {
    @offer()
    return []
  }

  // A log that has gone back to reading lines has taken its answer.
  key = if mode is :keys | :hotkeys { typist.next(@seen, now) } else { none }
  if key is none or typist.is_done() {
    has_responded = key is none and typist.has_seen_output
    @phase = :waiting(now + if has_responded { @patience() } else { silence_limit })
  }

  [key else return []]
}

fn Session.offer(edit self) {
  @dialogue.note_asked(@screen, @seen)
  @memory.note_asked(@seen.prompt)
  @stray = none
  @last_offer += 1
  @phase = :choosing(Choice(Layout(@seen.prompt, edit @memory)))
}

fn Session.open_offer(self) -> Int? {
  if @phase is :choosing(_) { @last_offer } else { none }
}

pub fn Session.stamp(self, time: MonotonicTime) -> Stamp { Stamp { time, offer: @open_offer() } }

// Returns the keys to type. A press is dropped, and not kept for later, if it wasn't made at the
// open offer, its button is blank, or it would finish one answer on the way to another that has
// gone.
pub fn Session.press(
  edit self,
  button: Button,
  made: Stamp,
  mode: InputMode,
  now: MonotonicTime,
) -> List<Key> {
  claim if button is :back { result.is_empty() and @held_until == old @held_until }
  claim if not result.is_empty() { old @phase is :choosing(_) and @phase is not :choosing(_) }

  // A press moves no choice but the one that it was made for.
  claim if made.offer != old @last_offer {
    result.is_empty() and (identical(@phase, old @phase) or @phase is :discarded(_))
  }

  // A blank button begins a run of dropped presses, which only a pause ends.
  claim if button is not :back and old @phase is :choosing(choice) and choice.is_blank(button) {
    result.is_empty() and @held_until == made.time + 500ms
  }

  claim if button is not :back and made.time < old @held_until {
    result.is_empty() and identical(@phase, old @phase) and @held_until == made.time + 500ms
  }

  // However long the pause, nothing is typed while a path through a blank button has presses left.
  claim if old @stray is not none { result.is_empty() }
  claim if old @phase is :choosing(choice) and made.offer == old @last_offer {
    @stray == choice.stray_after(old @stray, button)
  }

  // Any other press goes to the open choice.
  claim before Choice.press(_, pressed) { pressed == button }
  claim if old @phase is :choosing(choice)
      and made.offer == old @last_offer
      and (button is :back or (made.time >= old @held_until and not choice.is_blank(button)))
      and (old @stray is none or not choice.is_final(button)) {
    Choice.press.calls.size == 1
  }

  // What's typed is the answer that this press finished.
  claim before Session.send(_, sent, _, _) {
    last Choice.press returned finished and finished == sent
  }

  claim after Choice.press(_, _) returned some(_) { Session.send called }
  claim every Session.send(_, _, _, _) returned keys { result == keys }
  claim result.is_empty() or Session.send called

  is_for_offer = made.offer == @open_offer()
  is_accepted = is_for_offer and (button is :back or @accepts(button, made.time))
  if is_for_offer and @phase is :choosing(open) { @stray = open.stray_after(@stray, button) }
  if not is_accepted {
    if button is :back { return [] }
    if @has_lost(made) { @phase = :discarded(now + max(discard_pause, @patience())) }
    @held_until = made.time + path_gap
    return []
  }

  :choosing(choice) = edit @phase else return []
  answer = choice.press(button) else return []
  @send(answer, mode, now)
}

// Whether a press would have counted, had its offer not been withdrawn. Even if it was a choice's
// first, the crew must be told, or their next presses would answer another prompt.
fn Session.has_lost(self, made: Stamp) -> Bool {
  made.offer is some(offer)
    and made.offer != @open_offer()
    and offer > @last_answered_offer
    and made.time >= @held_until
}

fn Session.accepts(self, button: Button, time: MonotonicTime) -> Bool {
  time >= @held_until
    and @phase is :choosing(choice)
    and not choice.is_blank(button)
    and (@stray is none or not choice.is_final(button))
}

fn Session.send(edit self, answer: Answer, mode: InputMode, now: MonotonicTime) -> List<Key> {
  claim match answer {
    :key(key) => result == [key] and @owed().is_empty()
    :line(text, _) => {
      chars = text.char_list().map(char => Key.char(char))
      result + @owed()
        == if mode is :hotkeys and not chars.is_empty() { chars } else { chars + [:enter] }
    }
  }

  claim if mode is :lines | :hidden_lines { @owed().is_empty() }
  claim before Memory.note_answered(_, _, _, kept) {
    kept is none or not (old self).is_secret(mode)
  }

  claim before Memory.record(_, _, kept, _) { kept is none or not (old self).is_secret(mode) }

  habit: Text? = if answer is :line(_, learned) and not @is_secret(mode) { learned } else { none }

  line: Str? = if answer is :line(text, _) { text } else { none }
  @dialogue.note_answered(@screen, line)
  @phase = :waiting(now + silence_limit)
  @last_answered_offer = @last_offer
  @memory.note_answered(@seen.prompt, line else "", habit)
  match answer {
    :key(key) => [key]
    :line(text, _) => @start_typing(text.char_list().map(char => Key.char(char)), mode, now)
  }
}

fn Session.start_typing(edit self, text: [Key], mode: InputMode, now: MonotonicTime) -> List<Key> {
  keys = if mode is :hotkeys and not text.is_empty() { copy text } else { text + [:enter] }
  if mode is :lines | :hidden_lines or keys.size == 1 { return keys }
  @phase = :typing(Typist(@seen, keys[0], keys[1..], now))
  [keys[0]]
}

// Whether the answer that's being chosen must be neither shown nor kept.
pub fn Session.is_secret(self, mode: InputMode) -> Bool {
  is_spelled = @phase is :choosing(choice) and choice.here.page is :spelling
  mode is :hidden_lines
    or (is_spelled and @seen.prompt.names_secret())
    or (@seen.prompt.kind is not :menu(_) and @seen.prompt.asks_for_secret())
}
