fn small_screen() -> Screen { Screen(30, 6, Phrases {}) }

fn Screen.show(edit self, text: Str) -> List<Marker> { @print(text, Clock.monotonic()).markers }

// Prints a prompt, and returns its options' labels or else its kind.
fn Screen.ask(edit self, text: Str) -> Text {
  _ = @show(text.replace("\n", "\r\n"))
  seen = @sighting([])
  @note_asked(seen)
  expect @sighting([]) == seen

  :menu(options) = seen.prompt.kind else return "{seen.prompt.kind}"
  options.map(option => option.label).join(",")
}

const clear = "\u{1b}[H\u{1b}[2J"

test "colors, erased text and wrapping don't change a prompt" {
  var screen = small_screen()
  expect screen.ask(
    "wait\r\u{1b}[K1) \u{1b}[1mCod\u{1b}[m\n2) Ling\nWhich species came over the rail? "
  ) == "Cod,Ling"
  expect screen.sighting([]).prompt.question.caption() == "Which species came over the rail?"
}

test "a menu that's taller than the screen is read whole" {
  var screen = small_screen()
  expect screen.ask(List.filled_by(40, at => "{at}) F{at}\n").join("") + "> ").count("F") == 40

  screen.note_answered()
  expect screen.ask("{clear}a) Large\nb) Small\n> ") == "Large,Small"
}

test "a menu belongs to its own question, however often that's asked" {
  var screen = small_screen()
  _ = screen.ask("A long banner that wraps onto a second row\n1) Cod\n2) Ling\nSpecies: ")
  expect screen.ask("\nNo GPS fix\nSpecies: ") == "Cod,Ling"
  expect screen.ask("9\nNo such fish\nSpecies: ") == "Cod,Ling"
  expect screen.ask("1\nNote?\n") == "open"

  screen.resize(60, 10)
  expect screen.ask("") == "open"
}

test "a menu that's printed slowly is read whole" {
  var screen = small_screen()
  expect screen.ask("1) Cod\n") == "Cod"
  expect screen.ask("2) Ling\n") == "Cod,Ling"
  expect screen.ask("3) Tusk\nSpecies: ") == "Cod,Ling,Tusk"
}

test "a question is found in a box, with the cursor hidden" {
  var screen = small_screen()
  expect screen.ask("\u{1b}[?25l│ Save? (y/n) │\n└─────────────┘") == "y,n"
}

test "an answer's echo isn't a question" {
  var screen = small_screen()
  _ = screen.ask("Save? (y/n) ")
  screen.note_answered()
  expect screen.ask(each("y", "y\n", "\n")) == "unclear"
}

test "each haul line counts once, even if it's cleared at once or drawn in place" {
  var screen = small_screen()
  expect screen.show("Haul 1 sta") == []
  expect screen.show("rted\r\n") == [:started(1)]
  expect screen.show("> ") == []
  expect screen.show("\r\nHaul 1 ended\r\n{clear}") == [:ended(1)]
  expect screen.show("Haul 2 ended") + screen.show("? n\r\n") == []
  expect screen.show("\u{1b}[?1049h\u{1b}[2;1HHaul 2 started\u{1b}[4;1H> ") == [:started(2)]
}

test "a question is read up to the cursor, however wide its letters are" {
  var screen = small_screen()
  question = each("Fjo\u{308}ldi a\u{301} y\u{301}su (1-2):", "重量 (1-2):")
  _ = screen.show("{question} ___\u{1b}[3D")
  expect screen.sighting([]).prompt.question.caption() == question
}
