// When a question keeps a menu that was printed once.
import ./deck { Catch, Deck, Leaving, clear, ling_first, species, what_weight }

test "a menu that's printed once keeps its presses, as the shell's select does it" {
  var deck = Deck.showing("Haul 1 started\n" + species)
  deck.press("2")
  deck.enter_boxes("1-2", "1")
  deck.ask("Species: ")
  deck.press("2")
  expect deck.typed == "l\r1\rl\r"
}

table Topic | menu: Str              | question: Str {
  fish      | "1) Tusk  2) Cod\n"    | "Species: "
  grade     | "1) Small\n2) Large\n" | "Grade (1-2): "
  hold      | "f) Fore  a) Aft\n"    | "Which hold?\n"
  boxes     | ""                     | "Boxes (1-2): "
  remark    | ""                     | "Remark: "
}

test "a question has the same buttons each time, whether or not its menu is printed again" (
  askings: List<(Topic, Bool)>,
) {
  var deck = Deck.showing("Haul 1 started\n"), first = Map<Topic, List<Text>>()
  for (topic, is_reprinted) in askings.first_items(10) {
    deck.ask((if is_reprinted or not first.has(topic) { topic.menu } else { "" }) + topic.question)
    expect deck.buttons() == first.get_or_insert(topic, deck.buttons())
    deck.press("2")
  }
}

test "a menu that's printed once is kept, though its question changes a little" {
  (first, second) = each(
    ("Fish 1 species (1-3): ", "Fish 2 species (1-3): "),
    ("Species (1-3) [1]: ", "Species (1-3) [2]: "),
    ("Species (1-3, 0 to finish): ", "Species (1-3, 0 to finish, u to undo): "),
    ("Species:\n> ", "Species:\n> "),
  )
  var deck = Deck.showing("Haul 1 started\n")
  for question in [ling_first + first, second] {
    expect deck.presses_for(question, "Cod", "2") == "1"
    deck.answer(what_weight, "4.5")
  }
}

test "a kept menu's way out stays put, and one that its question gains is new this haul" {
  var deck = Deck.showing("Haul 1 started\n{ling_first}Species (1-3, 0 to finish): ")
  expect deck.buttons() == ["Cod", "finish", "Halibut,Ling,Other…"]
  deck.choose("Cod")
  deck.answer(what_weight, "4.5")
  deck.ask("Species (1-3, 0 to finish, u to undo): ")
  expect deck.buttons() == ["Cod", "finish", "Halibut,Ling,Other…"]
  for label in ["Other…", "New this haul…", "undo"] { deck.choose(label) }
  expect deck.typed == "2\r4.5\ru\r"
}

// Ways to ask for a species. The # is the fish's number, the % and the $ are the last fish's key
// and name, and the @ is any ways out.
table Wording | form: Str {
  numbered    | "Fish # species (1-3)@: "
  counted     | "Species (1-3, fish # of 99)@? "
  last_key    | "Species (1-3) [%]@: "
  last_name   | "Species (1-3) [$]@: "
  said        | "Species (1-3, default $)@: "
  in_round    | "Species (1-3) ($)@: "
  rangeless   | "Species #@: "
  listed      | "Species (1/2/3) [%]@: "
  own_line    | "Species #@:\n"
  above       | "Fish # species@:\n> "
  range_above | "Species (1-3) [%]@:\n> "
  unmarked    | "Fish # species (1-3)\n> "
}

// What the log asks between two fish.
table Between | question: Str                         | answer: Str {
  weight      | "Logged\nWeight (0.5-99.9): "         | "4.5"
  same_range  | "Boxes (1-3): "                       | "2"
  own_menu    | "1) Small  2) Large  3) Roe\nGrade: " | "Roe"
  below       | "Hooks (1-3):\n> "                    | "3"
}

data Landing { caught: Catch, leaving: Leaving, is_reordered: Bool, then: List<Between> }

fn Wording.asked(self, number: Int, key: Int, name: Str, leaving: Leaving) -> Text {
  @form.replace("#", "{number}").replace("%", "{key}").replace("$", name).replace("@", leaving.text)
}

fn listing(names: [Text]) -> Text {
  List.filled_by(names.size, at => "{at + 1}) {names[at]}").join("  ") + "\n"
}

test "a fish keeps its presses and sends its latest key, however its question varies" (
  wording: Wording,
  landings: List<Landing>,
) {
  var deck = Deck.showing("Haul 1 started\n"), paths = Map<Catch, Text>()
  var names: List<Text> = ["Ling", "Cod", "Halibut"], last = 0
  for at, landing in landings.first_items(6) {
    if landing.is_reordered { names = names[1..] + names[..1] }
    menu = if at == 0 or landing.is_reordered { listing(names) } else { "" }
    question = wording.asked(at + 8, last + 1, names[last], landing.leaving)
    last = names.find(landing.caught.label) else panic("it's on the menu")
    deck.ask(menu + question)
    deck.print("\u{1b}[m")  // Any output has the prompt read again.
    deck.typed = ""
    presses = deck.choose(landing.caught.label)
    expect deck.typed == "{last + 1}\r"
    expect presses == paths.get_or_insert(landing.caught, presses)
    for between in landing.then.first_items(3) { deck.answer(between.question, between.answer) }
  }
}

test "a menu is kept though its default was taken, or its question was erased" {
  var deck = Deck.showing("Haul 1 started\n{ling_first}Species (1-3) [1]: ")
  deck.send("", "")
  deck.answer(each("", "\u{1b}[A\u{1b}[K") + what_weight, "4.5")
  expect deck.presses_for("Species (1-3) [2]: ", "Cod", "2") == "1"
}

test "a menu is kept for a question that stood above it" {
  var deck = Deck.showing("Haul 1 started\n")
  deck.answer("Which species?\n{ling_first}> ", "Cod")
  deck.answer(what_weight, "4.5")
  expect deck.presses_for("Which species?\n> ", "Cod", "2") == "1"
}

test "a menu that was printed later is the one that's kept, even if nothing was chosen from it" {
  var deck = Deck.showing("Haul 1 started\n")
  deck.answer(ling_first + "Species: ", "Cod")
  deck.ask("1) Cod  2) Halibut  3) Ling\nSpecies: ")
  deck.spell("x")
  deck.answer(what_weight, "4.5")
  expect deck.presses_for("Species: ", "Cod", "1") == "1"
}

test "a kept menu that has scrolled out of view outlasts a redraw and an ignored answer" {
  var deck = Deck.showing("Haul 1 started\n")
  deck.answer(ling_first + "Fish 1 species (1-3): ", "Cod")
  deck.answer("\n".repeat(20) + what_weight, "4.5")
  deck.ask("Fish 2 species (1-3): ")
  for _ in 0..2 {
    deck.print("\u{1b}[m")
    deck.wait(3s)
    expect deck.choose("Cod") == "1"
  }

  expect deck.typed == "2\r4.5\r2\r2\r"
}

test "another question doesn't get a menu that was printed once" {
  (first, second, buttons) = each(
    ("Species (1-3): ", "Species (1-2): ", "1|2|Other…"),
    ("Species (1-3): ", "Species code (1-3): ", "1|2|3,Other…"),
    ("Species (wet fish): ", "Species (bait): ", "Spell…|Enter"),
    ("Species (1/2/3): ", "Species (y/n): ", "n|y|Other…"),
    ("Species: ", "Species: 2\n", "Other…"),
    ("Species (1-3): ", "Species (1-3): 7", "Other…"),
    ("Species:\n> ", "Remark:\n> ", "Spell…|Enter"),
    ("Species (1-3): ", "{clear}Species (1-3): ", "1|2|3,Other…"),
  )
  var deck = Deck.showing("Haul 1 started\n")
  deck.answer(ling_first + first, "Cod")
  if each(true, false) { deck.answer(what_weight, "4.5") }
  deck.ask(second)
  deck.wait(3s)
  expect deck.buttons().join("|") == buttons
}

test "questions that differ by a number keep menus of their own, if those share no option" {
  var deck = Deck.showing("Haul 1 started\n")
  deck.answer("1) Fore  2) Aft\nHold 1 (1-2): ", "Aft")
  deck.answer("1) Port  2) Starboard\nHold 2 (1-2): ", "Port")
  deck.presses_for("Hold 1 (1-2): ", "Aft", "2")
  deck.presses_for("Hold 2 (1-2): ", "Port", "1")
}

test "a report that was taken for a menu isn't kept for its question" {
  var deck = Deck.showing("1. Cod 3.4\n2. Ling 5.0\nRemark: ")
  deck.send("seal", "seal")
  deck.enter_boxes("1-2", "1")
  deck.ask("Remark: ")
  expect deck.buttons() == ["Spell…", "Enter"]
}

test "only the last sixteen menus are kept" {
  (count, buttons) = each((15, "Cod|Halibut|Ling,Other…"), (16, "1|2|3,Other…"))
  var deck = Deck.showing("Haul 1 started\n")
  deck.session.resize(40, 60, deck.now)
  deck.answer(ling_first + "Species (1-3): ", "Cod")
  for letter in "abcdefghijklmnop"[..count].chars {
    deck.answer("1) Fore  2) Aft\nHold {letter} (1-2): ", "Aft")
  }

  deck.ask("Species (1-3): ")
  expect deck.buttons().join("|") == buttons
}

test "a menu is lost if the log prints only a complaint and a bare >" {
  (line, buttons) = each(("> ", "Spell…|Enter"), ("(0 to finish) > ", "finish|Spell…|Enter"))
  var deck = Deck.showing("Haul 1 started\n")
  deck.answer("{ling_first}Species:\n{line}", "Cod")
  deck.ask("No such fish.\n{line}")
  expect deck.buttons().join("|") == buttons
}
