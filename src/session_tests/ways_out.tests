// How a way out, such as "0 to cancel", is offered at each kind of question.
import ../helpers { by_species }
import ./deck { Deck, Leaving, species, species_or_finish }

test "at a menu, a way out is one more option" {
  var deck = Deck.showing("Haul 1 started\n")
  question = species_or_finish + each("", "\n> ")
  for (label, key, presses) in [
    ("Cod", "1", "1"),
    ("finish", "0", "2"),
    ("Halibut", "2", "31"),
    ("Ling", "3", "32"),
  ] {
    expect deck.presses_for(question, label, key) == presses
  }
}

test "a way out that's an option already gets no second button" {
  (key, named) = each(("0", "0"), ("Q", "q"))
  deck = Deck.showing("1) Cod  2) Halibut  3) Ling  {key}) Done\nSpecies ({named} to finish): ")
  expect deck.buttons() == ["Cod", "Done", "Halibut,Ling,Other…"]
}

test "a way out is offered with the choices that its question lists" {
  var deck = Deck.showing("Keep? (y/n, q to quit) ")
  expect deck.buttons() == ["n", "quit", "y,Other…"]
  for (label, key) in [("n", "n"), ("quit", "q"), ("y", "y")] {
    deck.presses_for("Keep? (y/n, q to quit) ", label, key)
  }
}

test "a menu's way out is learned, and kept if the menu isn't printed again" {
  question = "Species (Enter to skip): "
  var deck = Deck.showing("Haul 1 started\n")
  expect deck.presses_for("1) Cod  2) Halibut  3) Ling\n" + question, "skip", "") == "32"
  deck.answer("Keep? (y/n) ", "y")
  expect deck.presses_for(question, "skip", "") == "32"
  deck.ask("Haul 1 ended\nHaul 2 started\n1) Cod  2) Halibut  3) Ling\n" + question)
  expect deck.choose("skip") == "2"
}

test "ways out with the same words show their keys" {
  deck = Deck.showing("Keep? (y/n, Enter to skip, s to skip) ")
  labels = deck.labels().flat_map(shown => shown)
  expect labels.has("Enter) skip") and labels.has("s) skip")
}

test "a way out that only turns a report's page doesn't begin that haul" {
  var deck = Deck.showing("")
  deck.land_tusk("Haul 2 started\n")
  deck.presses_for("Haul 40 started\n1. Cod 3.4\n2. Ling 5.0\nMore (Enter to go on): ", "go on", "")
  deck.ask("Haul 40 ended\n")
  expect deck.haul() == 2
}

const weight_or_cancel = "Weight (0.5-99.9, 0 to cancel): "

test "at a range, a way out is offered beside the numbers" {
  var deck = Deck.showing(each("", "Haul 1 started\n"))
  expect deck.presses_for(weight_or_cancel, "cancel", "0").size <= 3
  for weight in ["0.5", "99.9"] { deck.presses_for(weight_or_cancel, weight) }
  deck.answer(weight_or_cancel, "Other…")
  expect deck.buttons() == ["Spell…", "Keys…", ""]
}

test "a range may have several ways out" {
  question = "Weight (0.5-99.9; Enter to skip) [q to end haul]: "
  var deck = Deck.showing("")
  deck.presses_for(question, "skip", "")
  deck.presses_for(question, "end haul", "q")
}

test "a way out that's mostly chosen takes one press in the next haul" {
  question = "Weight (0.5-99.9, Enter to skip): "
  var deck = Deck.showing("Haul 1 started\n")
  for _ in 0..2 { deck.presses_for(question, "4.5") }
  for _ in 0..18 { expect deck.presses_for(question, "skip", "").size == 3 }
  deck.ask("Haul 1 ended\nHaul 2 started\n")
  expect deck.presses_for(question, "skip", "").size == 1
  for weight in ["0.5", "4.5", "99.9"] { deck.presses_for(question, weight) }
}

test "a range isn't a way out, and a number gets no second button" {
  expect Deck.showing("Boxes (1 to 40): ").buttons() == ["1 to 13", "14 to 27", "28 to 40,Other…"]
  expect Deck.showing("Grade (A to F): ").buttons() == ["Spell…", "Enter"]
  var deck = Deck.showing("Boxes (0-40, 0 to cancel): ")
  expect deck.buttons() == Deck.showing("Boxes (0-40): ").buttons()
  expect deck.choose("0") == "1111"
}

test "a way out keeps its presses as its range narrows, even past its key" {
  var deck = Deck.showing("Haul 1 started\n")
  expect deck.presses_for("Boxes (0-40, 0 to cancel): ", "0") == "1111"
  expect deck.presses_for("Boxes (1-30, 0 to cancel): ", "cancel", "0") == "1111"

  presses = deck.presses_for("Hooks (1-40, 41 to cancel): ", "cancel", "41")
  expect deck.presses_for("Hooks (1-30, 31 to cancel): ", "cancel", "31") == presses
}

test "the presses for a number that has gone don't choose a new way out with its key" {
  discard = "Boxes (1-40, 0 to discard haul): "
  var deck = Deck.showing("Haul 1 started\n")
  presses = List.filled_by(41, boxes => deck.presses_for("Boxes (0-40): ", "{boxes}"))
  deck.typed = ""
  deck.ask(discard)
  deck.press(presses[0])
  expect presses[0] == "1111" and deck.typed == ""

  deck.press("444")
  deck.wait(500ms)
  for boxes in 1..=40 {
    expect deck.presses_for(discard, "{boxes}") == presses[boxes]
  }

  deck.typed = ""
  deck.answer(discard, "Other…")
  for label in ["New this haul…", "discard haul"] { deck.choose(label) }
  expect deck.typed == "0\r"
}

test "the presses for a number that has gone choose a way out that was named with its key at first" {
  var deck = Deck.showing("Haul 1 started\n")
  for range in ["0-40", "1-40"] { deck.enter_boxes("{range}, 0 to cancel", "1111") }
  expect deck.typed == "0\r0\r"
}

test "a way out that's first named in mid-haul moves nothing, even in an older file" {
  var deck = Deck.showing("Haul 1 started\n")
  deck.enter_boxes("1-40", "1331")
  if each(true, false) {
    saved = `{"tracker":{"current":{"number":1}},"ranges":[{"topic":"boxes","range":{"low":1,"high":40}}]}`
    deck.open_file(saved)
  }

  deck.enter_boxes("1-40, u to undo", "1331")
  deck.enter_boxes("1-40, u to undo", "")
  for label in ["Other…", "New this haul…", "undo"] { deck.choose(label) }
  expect deck.typed == "12\r12\ru\r"
}

test "at an open question, a way out is offered beside the other answers" {
  question = each("Bait (x to go back): ", "Bait (x to go back) ", "Bait (x to go back):\n> ")
  var deck = Deck.showing(question)
  expect deck.buttons() == ["go back", "Spell…", "Enter"]
  expect deck.choose("go back") == "1" and deck.typed == "x\r"
}

test "Enter gets no second button" {
  expect Deck.showing("Bait (Enter to skip): ").buttons() == ["Spell…", "Enter"]
  expect Deck.showing("Press Enter (Enter to go on, q to quit) ").buttons()
    == ["Enter", "quit", "Other…"]
}

test "an open question keeps its presses as a way out comes and goes" {
  var deck = Deck.showing("Haul 1 started\nBait: ")
  deck.restart()
  deck.ask("Bait (x to go back): ")
  expect deck.buttons() == ["Spell…", "Enter", "go back"]
  deck.choose("Enter")
  deck.ask("Haul 1 ended\nHaul 2 started\nBait (x to go back): ")
  deck.ask("Bait: ")
  expect deck.buttons() == ["", "Spell…", "Enter"]
}

test "a way out keeps its presses when it's reworded" {
  form = each("Weight (0.5-99.9, #): ", "Bait (#): ")
  var deck = Deck.showing("Haul 1 started\n")
  presses = deck.presses_for(form.replace("#", "0 to cancel"), "cancel", "0")
  expect deck.presses_for(form.replace("#", "0 to give up"), "give up", "0") == presses
  both = form.replace("#", "g to give up, 0 to cancel")
  expect deck.presses_for(both, "cancel", "0") == presses
}

test "ways out beside a > belong to the question above it" {
  var deck = Deck.showing("Haul 1 started\n")
  weight = "Weight (0.5-99.9):\n(0 to cancel) > "
  for number in ["0.5", "99.9"] { deck.presses_for(weight, number) }
  deck.presses_for(weight, "cancel", "0")
  deck.ask("Keep? (y/n)\n[q to quit] > ")
  expect deck.buttons() == ["n", "quit", "y,Other…"]
}

// Where a log may put a question, which is the #, and its ways out, which are the @.
table Placing | form: Str {
  before      | "#\n@ > "
  after       | "#\n> @ "
  with_colon  | "#\n@: "
  spaced      | "#\n\n@ > "
  own_line    | "#\n@\n> "
}

table Query  | menu: Str                       | question: Str {
  pin        | ""                              | "PIN:"
  listed_pin | "1. Anna\n2. Jon\n"             | "Password?"
  weight     | ""                              | "Weight (0.5-99.9):"
  keep       | ""                              | "Keep? (y/n)"
  grade      | "a) Best  b) Fair\n"            | "Grade:"
  species    | "1) Ling  2) Cod  3) Halibut\n" | "Species (1-3):"
  code       | ""                              | "Species code:"
  pause      | ""                              | "Press Enter:"
}

test "a question is offered, kept secret and learned alike, whichever line has its ways out" (
  placing: Placing,
  askings: List<(Query, Leaving, Bool)>,
) {
  var plain = Deck.showing("Haul 1 started\n", by_species()), moved = copy plain
  for (query, leaving, is_printed) in askings.first_items(4) {
    menu = if is_printed { query.menu } else { "" }
    plain.ask("{menu}{query.question}{leaving.text}\n> ")
    moved.ask(menu + placing.form.replace("#", query.question).replace("@", leaving.text.trim()))
    expect moved.buttons() == plain.buttons()

    plain.begin_spelling("4711")
    moved.begin_spelling("4711")
    expect moved.status().contains("4711") == (query is not :pin | :listed_pin)

    plain.choose("Done")
    moved.choose("Done")
    expect moved.session.memory == plain.session.memory
  }
}
