// What the crew usually enters. Button paths come from `learned`, `pins` and `ranges` alone. Until
// a haul ends, the first is frozen and the others only grow.
import json { Json }
import ./hauls { Marker, Tracker }
import ./numbers { Range }

// Few enough that the buttons follow a change of ground.
const answers_kept = 500

// A menu's options by name: those that it had when it was first seen since the last haul ended,
// and those that have joined it since. Options that come and go then can't move the others.
pub data Pin { topic: Text, first: List<Text>, late: List<Text> = [] }

// A range that was offered in this haul. Narrower ones for the same question borrow its tree.
pub data RangePin { topic: Text, range: Range }

fn RangePin.holds(self, topic: Str, range: Range) -> Bool {
  @topic == topic and @range.holds(range)
}

pub type Memory {
  pub readonly tracker: Tracker = Tracker {},

  // Each topic's answers, oldest first, as they stood when the last haul ended.
  pub readonly learned: Map<Text, List<Text>> = Map(),
  pub readonly pins: List<Pin> = [],
  pub readonly ranges: List<RangePin> = [],

  // The same as `learned`, but up to date.
  gathered: Map<Text, List<Text>> = Map(),
}
  claim every method except [note] { keeps_paths(old self, self) }

pub Memory is Json { is_saved = true }

pub spec fn keeps_paths(before: Memory, after: Memory) -> Bool {
  identical(after.learned, before.learned)
    and after.ranges.size >= before.ranges.size
    and (every at, pin in before.ranges { after.ranges[at] == pin })
    and after.pins.size >= before.pins.size
    and every at, pin in before.pins {
      after.pins[at].topic == pin.topic
        and after.pins[at].first == pin.first
        and after.pins[at].late.size >= pin.late.size
        and every slot, name in pin.late { after.pins[at].late[slot] == name }
    }
}

pub fn Memory.new() -> Memory { Memory {} }

pub fn Memory.note_restart(edit self) { @tracker.is_resumed = @tracker.current is not none }

pub fn Memory.habits(self, topic: Str) -> List<Text> { copy (@learned.get(topic) else return []) }

// Notes that the crew answered. `habit` is what to learn from that, if anything.
pub fn Memory.record(edit self, topic: Str, habit: Text?) {
  @tracker.note_answer()
  answer = habit else return
  edit answers = @gathered.get_or_insert(topic, [])
  answers.push(answer)
  if answers.size > answers_kept { _ = answers.remove(0) }
}

// This is the only place where anything is relearned.
pub fn Memory.note(edit self, marker: Marker) {
  claim keeps_paths(old self, self) or (marker is :ended(_) and @tracker.haul() is none)

  if @tracker.note(marker) {
    @learned = @gathered
    @pins = []
    @ranges = []
  }
}

// Returns the range whose tree this one is offered on, which is the first in the haul to hold it.
pub fn Memory.pin_range(edit self, topic: Str, range: Range) -> Range {
  claim result.holds(range)
  claim if @tracker.haul() is not none {
    @ranges.first_where(pin => pin.holds(topic, range))?.range == result
  }

  if @tracker.haul() is none { return range }
  if @ranges.first_where(pin => pin.holds(topic, range)) is some(pin) { return pin.range }
  @ranges.push(RangePin { topic, range })
  range
}

// Returns the pin for a menu with these options, in which each of them has a place.
pub fn Memory.pin(edit self, topic: Str, names: [Text]) -> Pin {
  claim every name in names { result.first.has(name) or result.late.has(name) }
  claim @pins.has(result)

  offered = Set.of(names)
  at = @pins.find_where(pin => pin.topic == topic and is_same_menu(pin.first, offered)) else {
    fresh = Pin { topic, first: names }
    @pins.push(fresh)
    return fresh
  }

  placed = Set.of(@pins[at].first + @pins[at].late)
  @pins[at].late.extend(names.filter(name => not placed.has(name)))
  @pins[at]
}

// Many menus may share a question such as "Choice:", so they're told apart by their options.
fn is_same_menu(first: [Text], offered: Set<Text>) -> Bool {
  common = first.count(name => offered.has(name))
  common == min(first.size, offered.size) or common * 2 > max(first.size, offered.size)
}
