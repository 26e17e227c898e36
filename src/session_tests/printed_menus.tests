// Which rows are offered as a menu, and when a list is only a report.
import ./deck { Deck, Label, clear, ling_first, typable, what_weight, which_grade }

// How a log may write an option, with # for its key and @ for its label.
table Style   | form: Str {
  parenthesis | "#) @"
  period      | "#. @"
  brackets    | "[#] @"
  parentheses | "(#) @"
  colon       | "#: @"
  dash        | "# - @"
  equals_sign | "#=@"
  column      | "#  @"
}

// What comes after an option.
table Break | text: Str {
  row       | "\n"
  column    | "   "
  border    | " | "
  blank_row | "\n\n"
  section   | "\n\n-----\nFlatfish\n"
}

test "each option that a log prints is offered once, however the menu is set out" (
  style: Style,
  first: Label,
  rest: List<(Break, Label)>,
  has_question: Bool,
  has_letters: Bool,
) {
  listed = [(Break.row, first)] + rest.first_items(14)
  keys = List.filled_by(listed.size, at => {
    if has_letters and style is not :column { "{Char("aAbBcCdDeEfFgGh"[at])}" } else { "{at + 1}" }
  })

  var menu = "Species"
  for at, (gap, label) in listed {
    menu.add(gap.text + style.form.replace("#", keys[at]).replace("@", label.text))
  }

  deck = Deck.showing(menu + if has_question { "\nChoice: " } else { "\n" })
  expect typable(deck.choice()).sorted() == keys.sorted()
}

test "a menu with no question is read whole when it's redrawn with another row or a total" {
  var deck = Deck.reading_keys("{clear}1) Cod\n2) Ling\n")
  deck.press("2")
  deck.print("{clear}1) Cod\n2) Ling" + each("\n3) Tusk\n", " (1)\n"))
  deck.wait(3s)
  expect deck.buttons()[0] == "Cod"
}

test "each menu that a log shows is offered whole, whatever it showed before" (
  showings: List<(Label, u8)>,
  has_question: Bool,
  has_letters: Bool,
  is_redrawn: Bool,
) {
  var deck = Deck.showing("")
  for (label, size) in showings.first_items(5) {
    keys =
      (if has_letters { "abcd" } else { "1234" })[..size % 4 + 1].char_list().map(key => "{key}")
    deck.print(if is_redrawn { clear } else if has_question { "x\n" } else { "" })
    deck.print(keys.map(key => "{key}) {label.text}\n").join(""))
    if has_question { deck.print("Choice: ") }
    deck.wait(3s)
    expect typable(deck.choice()).sorted() == keys
    deck.send(keys[0], none)
  }
}

test "a menu that's redrawn for a taller terminal keeps its top rows" {
  menu = "{clear}1) Cod\n2) Ling\n3) Tusk\nSpecies: "
  var deck = Deck.showing("Loading\n".repeat(20) + menu)
  deck.press("1")
  deck.session.resize(40, 14, deck.now)
  deck.print(menu)
  deck.wait(150ms)
  expect deck.buttons() == ["Cod", "Ling", "Tusk,Other…"]
}

test "a menu that's redrawn after any resize is offered whole" {
  size = each(3, 18)
  menu = clear + List.filled_by(size, at => "{at + 1}) Cod {at}\n").join("") + "Species: "
  var deck = Deck.showing("{"Loading ".repeat(each(1, 7))}\n".repeat(20) + menu)
  deck.press("111")
  deck.session.resize(each(30, 40, 70), each(6, 12, 14, 30), deck.now)
  deck.print(menu)
  deck.wait(1s)
  expect typable(deck.choice()).size == size
}

test "a row that scrolled off before the screen was cleared doesn't join the next menu" {
  var deck = Deck.showing("Haul 1 started\n1) Ling\n2) Cod\nSpecies (1-2): ")
  deck.print("\n".repeat(10))
  deck.print(each(clear, "\u{1b}[H\u{1b}[J") + "2) Cod\nSpecies (1-2): ")
  deck.wait(150ms)
  expect deck.buttons() == ["Cod", "", "Other…"]
}

const four_fish = "1) Ling  2) Cod  3) Halibut  4) Tusk\nSpecies (1-4): "

test "a menu that's shorter than its range is still its question's menu" {
  var deck = Deck.showing("Haul 1 started\n")
  deck.answer(four_fish, "Cod")
  deck.answer(which_grade, "B")
  before = each("", clear, "restart")
  for (label, key, presses) in [("Cod", "1", "1"), ("Halibut", "2", "2"), ("Tusk", "3", "32")] {
    if before == "restart" { deck.restart() } else { deck.print(before) }
    deck.ask("1) Cod  2) Halibut  3) Tusk\nSpecies (1-4): ")
    expect deck.buttons() == ["Cod", "Halibut", "Tusk,Other…"]
    deck.typed = ""
    expect deck.choose(label) == presses and deck.typed == "{key}\r"
  }
}

type Interlude = nothing | grades | clears | restarts | ends_haul

// Which fish are open, and whether they're numbered afresh or keep their first keys.
data Opening { is_open: [Bool; 4], is_renumbered: Bool, before: Interlude, is_wider: Bool }

test "the buttons are those of the latest menu, whatever range its question gives" (
  openings: List<Opening>,
) {
  fish: List<Text> = ["Ling", "Cod", "Halibut", "Tusk"]
  var deck = Deck.showing("Haul 1 started\n"), haul = 1
  var paths = Map<Text, Text>()
  deck.answer(four_fish, "Cod")
  for opening in openings.first_items(5) {
    match opening.before {
      :nothing => {}
      :grades => deck.answer(which_grade, "B")
      :clears => deck.print(clear)
      :restarts => deck.restart()
      :ends_haul => {
        deck.ask("Haul {haul} ended\nHaul {haul + 1} started\n")
        haul += 1
      }
    }

    open = [0, 1, 2, 3].filter(at => opening.is_open[at] or at == 1)
    keys =
      List.filled_by(open.size, at => "{1 + if opening.is_renumbered { at } else { open[at] }}")
    question = "Species (1-{if opening.is_wider { 9 } else { 4 }}): "
    var menu = List.filled_by(open.size, at => "{keys[at]}) {fish[open[at]]}\n").join("")
    for at, key in keys {
      deck.ask(menu + question)
      expect typable(deck.choice()).sorted() == keys

      // One that has opened in mid-haul is behind "Other…".
      name = fish[open[at]]
      presses = if deck.shows(name) { deck.choose(name) } else { "" }
      expect presses == "" or deck.typed.ends_with("\r{key}\r")
      if haul == 1 {
        expect presses != "" and presses == paths.get_or_insert(name, presses)
      }

      menu = ""
    }
  }
}

test "a short menu may have all new options, and a number that it lacks can be spelled" {
  var deck = Deck.showing("Haul 1 started\n")
  deck.answer(four_fish, "Cod")
  deck.ask("1) Skate  2) Saithe\nSpecies (1-4): ")
  expect deck.buttons() == ["Saithe", "Skate", "Other…"]
  deck.spell("4")
  expect deck.typed == "2\r4\r"
}

test "a range that has never had a menu doesn't take a report for one" {
  var deck = Deck.showing("Haul 1 started\n")
  deck.answer(ling_first + "Species (1-3): ", "Cod")
  deck.answer(each("Boxes? (y/n) ", "Keep? (y/n) "), "y")
  if each(true, false) { deck.restart() }
  deck.ask("1. Cod 4.5 kg\n2. Ling 3.0 kg\nBoxes (1-40): ")
  expect deck.buttons() == ["1 to 13", "14 to 27", "28 to 40,Other…"]
}

test "a report of the catch doesn't take the place of a menu that's still on the screen" {
  var deck = Deck.showing("Haul 1 started\n")
  deck.answer(four_fish, "Cod")
  deck.answer(what_weight, "4.5")
  expect deck.presses_for("1. Cod 4.5 kg\n2. Ling 3.0 kg\nSpecies (1-4): ", "Cod", "2") == "1"
}

test "a range beside a bare > has had a menu just if the question above it has" {
  var deck = Deck.showing("Haul 1 started\n")
  deck.answer("1) Add  2) End\n> ", "Add")
  deck.answer(ling_first + "Species:\n(1-3) > ", "Cod")
  deck.presses_for("1) Cod  2) Halibut\nSpecies:\n(1-3) > ", "Cod", "1")
  deck.presses_for("1. Cod 4.5 kg\n2. Ling 3.0 kg\nBoxes:\n(1-40) > ", "40")
}
