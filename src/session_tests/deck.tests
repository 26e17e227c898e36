// Plays the crew and a catch log against a Session, for the tests in this folder and in
// sessions.tests. The questions and fish that several of them use are at the end.
import json
import extra/tui { Key }
import ../choices { Button, Choice }
import ../contexts { Vocabulary }
import ../hauls { Phrases }
import ../helpers { by_species }
import ../memory { Memory }
import ../screens { Screen }
import ../sessions { InputMode, Session, Stamp }
import ../view

// A session, its clock, and all that it has typed.
pub data Deck { session: Session, now: MonotonicTime, mode: InputMode = :lines, typed: Text = "" }

pub fn Deck.showing(text: Str, vocabulary: Vocabulary = Vocabulary {}) -> Deck {
  now = Clock.monotonic()
  var deck = Deck { session: Session(Screen(40, 12, Phrases {}), vocabulary, Memory(), now), now }
  deck.print(text)
  deck.wait(150ms)
  deck
}

pub fn Deck.reading_keys(text: Str) -> Deck { Deck { ..Deck.showing(text), mode: :keys } }

pub fn Deck.restart(edit self, vocabulary: Vocabulary = Vocabulary {}) {
  var known = @session.memory
  known.note_restart()
  @session = Session(Screen(40, 12, Phrases {}), vocabulary, known, @now)
}

// Starts again from this text of a memory.json.
pub fn Deck.open_file(edit self, saved: Str) {
  @session =
    Session(Screen(40, 12, Phrases {}), Vocabulary {}, json.decode_saved<Memory>(saved), @now)
}

pub fn Deck.print(edit self, text: Str) { _ = @session.print(text.replace("\n", "\r\n"), @now) }

pub fn Deck.wait(edit self, time: Duration) {
  @now = @now + time
  @enter(@session.tick(@mode, @now))
}

// The log echoes its last answer, and prints `text`.
pub fn Deck.ask(edit self, text: Str) {
  @print("x\n{text}")
  @wait(150ms)
}

// The buttons are 1, 2 and 3, and 4 for Back.
pub fn Deck.press(edit self, buttons: Str) {
  for byte in buttons.bytes { @pass_on(Button.all[byte - '1'], @session.stamp(@now)) }
}

pub fn Deck.pass_on(edit self, button: Button, made: Stamp) {
  @enter(@session.press(button, made, @mode, @now))
}

fn Deck.enter(edit self, keys: [Key]) { @typed.add(@session.screen.encode(keys).utf8_lossy()) }

// Answers with no presses, and leaves `typed` alone.
pub fn Deck.send(edit self, text: Str, habit: Text?) {
  sessions.send_line(edit @session, text, habit, @now)
}

pub fn Deck.choice(self) -> Choice {
  :choosing(choice) = @session.phase else panic("nothing is on offer")
  choice
}

pub fn Deck.labels(self) -> List<List<Text>> {
  if @session.phase is :choosing(choice) { choice.labels() } else { [] }
}

pub fn Deck.buttons(self) -> List<Text> { @labels().map(labels => labels.join(",")) }

pub fn Deck.shows(self, wanted: Str) -> Bool { helpers.button_for(@labels(), wanted) is not none }

pub fn Deck.status(self) -> Text {
  view.draw(@session, @mode, (80, 24)).text().lines()[view.log_rows(24)].trim()
}

pub fn Deck.haul(self) -> Int? { @session.memory.tracker.haul()?.number }

pub fn Deck.species(self) -> Text? { @session.memory.species().map(it => it.name) }

// Presses whichever buttons show the way to `wanted`, and returns those presses.
pub fn Deck.choose(edit self, wanted: Str) -> ignorable Text {
  var plan = @choice()
  outcome = helpers.follow_labels(edit plan, [wanted])
  expect outcome.presses != ""
  @press(outcome.presses)
  expect if outcome.is_finished {
    @session.phase is not :choosing(_)
  } else {
    @choice().here == plan.here
  }

  outcome.presses
}

pub fn Deck.answer(edit self, question: Str, wanted: Str) {
  @ask(question)
  @choose(wanted)
}

// Answers a question by a label, which has to type `key` and Enter, or itself if there's no key.
// It clears `typed` first.
pub fn Deck.presses_for(edit self, question: Str, label: Str, key: Str? = none) -> ignorable Text {
  @ask(question)
  @typed = ""
  presses = @choose(label)
  expect @typed == "{key else label}\r"
  presses
}

pub fn Deck.begin_spelling(edit self, text: Str) {
  if not @shows("Spell…") { @choose("Other…") }
  @choose("Spell…")
  for char in text.chars { @choose("{char}") }
}

pub fn Deck.spell(edit self, text: Str) {
  @begin_spelling(text)
  @choose("Done")
}

// Before anything is learned, Cod is 1, Ling is 2, Saithe is 31 and Tusk is 32.
pub const species = "Fish 1\nc) Cod  l) Ling  s) Saithe  t) Tusk\nSpecies: "
pub const clear = "\u{1b}[H\u{1b}[2J"

// Where a log may put a line, which is the @, on a screen whose prompt is the $.
pub const designs: List<Text> = [
  "@\n$",
  "@\n\n-----\n$",
  "@\nLength 71 cm\n$",
  "Haul 1 started | @\n$",
  "$\u{1b}7\u{1b}[10;1H@\u{1b}8",
]

// What a menu may call an option.
pub table Label | text: Str {
  plain         | "Cod"
  capitals      | "COD"
  accented      | "Ýsa"
  two_words     | "Blue ling"
  sized         | "Cod 2-4 kg"
  graded        | "Cod (B)"
  totaled       | "Cod: 12"
  boxed         | "Box (25 kg)"
  cut           | "Cod  whole"
  counted       | "Cod  whole  7"
  other         | "Other…"
}

// Every line that some presses type, short of spelling it or pressing a key.
pub fn typable(from: Choice) -> List<Text> {
  Button.all[..3].flat_map(button => {
    var choice = copy from
    if choice.press(button) is some(:line(text, _)) { return List.filled(1, text) }
    has_moved = choice.trail.size > from.trail.size
    if has_moved and choice.here.page is not :spelling | :keys { typable(choice) } else { [] }
  })
}

pub type Pause = brief | short | long

pub const which_fish = "1) Cod  2) Halibut  3) Ling\nSpecies: "
pub const which_grade = "Grade (A/B/C/D/E/F): "
pub const what_weight = "Weight (0.5-99.9): "

// A fish, and its answers to the questions above and to "Keep?".
pub table Catch | label: Str | grade: Str | weight: Str | kept: Str {
  cod           | "Cod"      | "B"        | "4.5"       | "y"
  halibut       | "Halibut"  | "F"        | "30.0"      | "n"
  ling          | "Ling"     | "A"        | "9.0"       | "y"
}

pub const species_or_finish = "1) Cod  2) Halibut  3) Ling\nSpecies (1-3, 0 to finish): "
pub const ling_first = "1) Ling  2) Cod  3) Halibut\n"

// The ways out that a question may name.
pub table Leaving | text: Str {
  stays           | ""
  finishes        | " (0 to finish)"
  undoes          | " [0 to finish, u to undo]"
}

pub fn Deck.enter_boxes(edit self, range: Str, presses: Str) {
  @ask("Boxes ({range}): ")
  @press(presses)
}

// The log prints `text`, and the crew enter a tusk.
pub fn Deck.land_tusk(edit self, text: Str) {
  @ask(text + species)
  @choose("Tusk")
}

pub fn Deck.turn_page(edit self, text: Str) {
  @ask("{text}Press Enter")
  @choose("Enter")
}

// Returns the presses for its grade and its weight.
pub fn Deck.land(edit self, caught: Catch) -> (Text, Text) {
  @answer(which_fish, caught.label)
  presses = (@presses_for(which_grade, caught.grade), @presses_for(what_weight, caught.weight))
  @answer("Keep? (y/n) ", caught.kept)
  presses
}

// After a first haul of ten cod, five halibut and four ling.
pub fn Deck.in_second_haul(vocabulary: Vocabulary = by_species()) -> Deck {
  var deck = Deck.showing("Haul 1 started\n", vocabulary)
  for (caught, count) in [(Catch.cod, 10), (Catch.halibut, 5), (Catch.ling, 4)] {
    for _ in 0..count { _ = deck.land(caught) }
  }

  deck.ask("Haul 1 ended\nHaul 2 started\n")
  deck
}
