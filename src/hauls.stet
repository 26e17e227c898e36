// Follows hauls by the lines in which the catch log announces them. A false end would move the
// buttons in mid-haul, while a missed one only puts off learning, so a doubtful end is ignored.
import unicode
import ./menus

// A line's number for the haul, if it gives one.
pub type Marker = started(Int?) | ended(Int?)

// The words that each kind of line begins with. A # stands for the haul's number, if there is one.
pub data Phrases { starts: Text = "haul # started", ends: Text = "haul # ended" }

pub fn Phrases.marker_in(self, line: Str) -> Marker? {
  if line.has('?') or not menus.options_in_line(line).is_empty() { return none }

  // A time or some decoration may come first.
  all = phrase_words(line).filter(word => word != "#")
  words = all[try all.find_where(word => word.to_int() is none)..]
  if match_phrase(@starts, words) is some(number) { return :started(number) }
  :ended(try match_phrase(@ends, words))
}

fn phrase_words(line: Str) -> List<Text> {
  var spaced = ""
  for char in unicode.lower(line).replace("#", " # ").chars {
    spaced.push_char(if unicode.is_letter(char) or char is '0'..='9' | '#' { char } else { ' ' })
  }

  spaced.words().map(word => copy word)
}

fn match_phrase(phrase: Str, words: [Text]) -> Int?? {
  var at = 0, number: Int? = none
  for wanted in phrase_words(phrase) {
    if wanted == "#" {
      number = words.get(at)?.to_int()
      if number is not none { at += 1 }
    } else {
      if words.get(at) != wanted { return none }
      at += 1
    }
  }

  some(number)
}

pub data Haul { number: Int? }

// A haul is `announced` by its line, and becomes `current` at the crew's first answer. So a start
// and an end with no answer between them are only a report about some other haul.
pub data Tracker {
  current: Haul? = none,
  announced: Haul? = none,

  // The current haul began in an earlier run, so it may have ended unseen.
  is_resumed: Bool = false,
}

pub fn Tracker.haul(self) -> Haul? { @next_haul() else @current }

// An announcement of an earlier haul is part of a report, even if its end is on a later page.
fn Tracker.next_haul(self) -> Haul? {
  if is_earlier(@announced, @current) and not @is_resumed { none } else { @announced }
}

fn is_earlier(one: Haul?, other: Haul?) -> Bool {
  one?.number is some(first) and other?.number is some(second) and first < second
}

// Whether the line is only this haul's start again, an earlier haul's start or another haul's end.
pub spec fn Haul.outlasts(self, marker: Marker) -> Bool {
  match marker {
    :started(number) =>
      number == @number or (number is some(given) and @number is some(own) and given < own)
    :ended(number) => number is not none and number != @number
  }
}

// The haul whose start line has come between hauls, until its first answer.
pub spec fn Tracker.unanswered(self) -> Haul? {
  if @current is none { @announced } else { none }
}

pub fn Tracker.note_restart(edit self) {
  claim @haul() == (old self).haul()

  self = Tracker { current: @haul(), is_resumed: @haul() is not none }
}

// Some answers, such as Enter by itself, may only turn a page of a report.
pub fn Tracker.note_answer(edit self, may_turn_page: Bool = false) {
  claim @haul() == (old self).haul() and (@current is none) == (@haul() is none)

  if may_turn_page and (is_earlier(@announced, @current) or is_earlier(@current, @announced)) {
    return
  }

  if @next_haul() is some(haul) { self = Tracker { current: haul } } else { @announced = none }
}

// Returns true if the marker ends the current haul.
pub fn Tracker.note(edit self, marker: Marker) -> Bool {
  claim if result { marker is :ended(_) and @current is none } else { @current == old @current }

  // A haul is ended by its own number, and by no other.
  claim if marker is :ended(some(given)) and (old @current)?.number is some(own) {
    result == (given == own)
  }

  claim if old @current is none { not result }

  match marker {
    :started(number) => {
      is_report = @current is none and is_earlier(Haul { number }, @announced)
      if not is_report { @announced = Haul { number } }
      false
    }
    :ended(number) => {
      has_ended = @is_ended_by(number)
      if has_ended {
        // The next haul's line may have been drawn first.
        self = Tracker {
          announced: if is_earlier(@current, @announced) { @announced } else { none },
        }
      } else if number is none or @announced?.number == number {
        @announced = none
      }

      has_ended
    }
  }
}

fn Tracker.is_ended_by(self, number: Int?) -> Bool {
  current = @current else return false
  if number is none or current.number is none {
    @announced is none
  } else {
    number == current.number
  }
}
