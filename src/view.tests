import ./contexts { Vocabulary }
import ./hauls { Phrases }
import ./memory { Memory }
import ./screens { Screen }

fn choosing_species() -> Session {
  now = Clock.monotonic()
  var session = Session(Screen(46, 8, Phrases {}), Vocabulary {}, Memory(), now)
  _ = session.print("Haul 2 started\r\n1) Cod  2) Ling  3) Saithe  4) Tusk\r\nSpecies: ", now)
  _ = session.tick(:lines, now + 1s)
  session
}

test "the buttons are drawn below the log" {
  lines = draw(choosing_species(), :lines, (46, 12)).text().lines().map(line => copy line)
  expect lines[2] == "Species:"
  expect lines[8..] == [
    " Haul 2 | Species:",
    " [1]         [2]         [3]         [4]",
    " Cod         Ling        Saithe",
    "                         … Other…",
  ]
}

expect fit(["Blue ling", "Cod"], 5, 3) == ["Blue ", "ling", "Cod"]
expect fit(["Cod", "Ling", "a", "b"], 9, 2) == ["Cod, Ling", "a b"]
expect fit(["Cod", "Ling", "Saithe", "Skate", "Tusk"], 9, 2) == ["Cod, Ling", "… Tusk"]

test "any size of terminal can be drawn" {
  size = (each(1, 10, 21, 22, 300), each(1, 2, 6, 8, 90))
  expect draw(choosing_species(), :lines, size).text().starts_with("H")
}

table Row        | text: Str {
  cod            | "Cod"
  gutted         | "Cod     gutted"
  whole          | "Cod     whole"
  run_together   | "Cod whole"
  totaled        | "Cod: 3"
  graded         | "Cod     [A]"
  other          | "Other…"
  long_gutted    | "Greenland halibut, frozen at sea     gutted"
  long_whole     | "Greenland halibut, frozen at sea     whole"
  long_by_itself | "Greenland halibut, frozen at sea in blocks"
}

// The rows of text on each choosing button of a terminal that's 80 by 24.
fn button_rows(session: Session) -> List<List<Text>> {
  screen = draw(session, :lines, (80, 24)).text()
  List.filled_by(3, button => screen.lines()[17..].filter_map(line => {
    var text = ""
    for at, char in line.char_list() {
      if at / 23 == button { text.push_char(char) }
    }

    if text.is_blank() { none } else { copy text.trim() }
  }))
}

test "no two options are drawn alike" (first: Row, second: Row, rest: List<Row>) {
  now = Clock.monotonic()
  var session = Session(Screen(80, 15, Phrases {}), Vocabulary {}, Memory(), now)
  for at, row in [first, second] + rest.first_items(16) {
    _ = session.print("{at + 1}) {row.text}\r\n", now)
  }

  _ = session.print("Product: ", now)
  _ = session.tick(:lines, now + 1s)
  :choosing(choice) = session.phase else panic("the menu isn't on offer")
  labels = choice.labels().flat_map(shown => shown)
  expect Set.of(labels).size == labels.size

  // Nor may two be cut short to the same words.
  cut_short = button_rows(session).flat_map(rows => rows).filter(row => row.ends_with("…"))
  expect Set.of(cut_short).size == cut_short.size
}

test "a password is spelled in stars" {
  question = each("PIN:", "Code:")
  now = Clock.monotonic()
  var session = Session(Screen(46, 8, Phrases {}), Vocabulary {}, Memory(), now)
  _ = session.print("{question} ", now)
  _ = session.tick(:lines, now + 1s)
  _ = session.press(:first, session.stamp(now + 1s), :lines, now + 1s)
  while session.phase is :choosing(choice) and choice.here.spelled.is_empty() {
    _ = session.press(:second, session.stamp(now + 1s), :lines, now + 1s)
  }

  expect status(session, :hidden_lines) == " Between hauls | {question} *_"
  expect status(session, :lines).contains("*") == (question == "PIN:")
}
