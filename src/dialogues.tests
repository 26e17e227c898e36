import ./hauls { Phrases }

// A small screen, and what has been asked on it.
type Log {
  screen: Screen = Screen(30, 6, Phrases {}),
  dialogue: Dialogue = Dialogue(Vocabulary {}),
}

fn Log.print(edit self, text: Str) {
  @dialogue.note_printed(@screen.print(text.replace("\n", "\r\n"), Clock.monotonic()))
}

fn Log.sighting(self) -> Sighting { @dialogue.sighting(@screen, had_menus: []) }

// Prints a prompt, and returns its options' labels or else its kind.
fn Log.ask(edit self, text: Str) -> Text {
  @print(text)
  seen = @sighting()
  @dialogue.note_asked(@screen, seen)
  expect @sighting() == seen

  :menu(options) = seen.prompt.kind else return "{seen.prompt.kind}"
  options.map(option => option.label).join(",")
}

const clear = "\u{1b}[H\u{1b}[2J"

test "colors, erased text and wrapping don't change a prompt" {
  var log = Log {}
  expect log.ask(
    "wait\r\u{1b}[K1) \u{1b}[1mCod\u{1b}[m\n2) Ling\nWhich species came over the rail? "
  ) == "Cod,Ling"
  expect log.sighting().prompt.question.caption() == "Which species came over the rail?"
}

test "a menu that's taller than the screen is read whole" {
  var log = Log {}
  expect log.ask(List.filled_by(40, at => "{at}) F{at}\n").join("") + "> ").count("F") == 40

  log.dialogue.note_answered(log.screen, none)
  expect log.ask("{clear}a) Large\nb) Small\n> ") == "Large,Small"
}

test "a menu belongs to its own question, however often that's asked" {
  var log = Log {}
  _ = log.ask("A long banner that wraps onto a second row\n1) Cod\n2) Ling\nSpecies: ")
  expect log.ask("\nNo GPS fix\nSpecies: ") == "Cod,Ling"
  expect log.ask("9\nNo such fish\nSpecies: ") == "Cod,Ling"
  expect log.ask("1\nNote?\n") == "open"

  log.dialogue.note_resized(log.screen.resize(60, 10))
  expect log.ask("") == "open"
}

test "a menu that's printed slowly is read whole" {
  var log = Log {}
  expect log.ask("1) Cod\n") == "Cod"
  expect log.ask("2) Ling\n") == "Cod,Ling"
  expect log.ask("3) Tusk\nSpecies: ") == "Cod,Ling,Tusk"
}

test "a question is found in a box, with the cursor hidden" {
  var log = Log {}
  expect log.ask("\u{1b}[?25l│ Save? (y/n) │\n└─────────────┘") == "y,n"
}

test "an answer's echo isn't a question" {
  var log = Log {}
  _ = log.ask("Save? (y/n) ")
  log.dialogue.note_answered(log.screen, none)
  expect log.ask(each("y", "y\n", "\n")) == "unclear"
}

test "a question is read up to the cursor, however wide its letters are" {
  var log = Log {}
  question = each("Fjo\u{308}ldi a\u{301} y\u{301}su (1-2):", "重量 (1-2):")
  log.print("{question} ___\u{1b}[3D")
  expect log.sighting().prompt.question.caption() == question
}
