// Which species is remembered, and the paths that it gets of its own.
import json
import ../contexts { Vocabulary }
import ../helpers { by_species }
import ./deck {
  Catch, Deck, clear, ling_first, species_or_finish, what_weight, which_fish, which_grade,
}

test "the species is an option's name, or any other answer's text" {
  (question, label, name) = each(
    (which_fish, "Halibut", "Halibut"),
    ("a) HALIBUT (5)  b) Cod: 10\nSpecies:\n> ", "HALIBUT (5)", "HALIBUT"),
    ("1) Cod  gutted\n2) Cod  whole\nSpecies: ", "Cod whole", "Cod"),
    ("1) Cod\n2) Cod\nSpecies: ", "2) Cod", "Cod"),
    ("Species code (1-20): ", "12", "12"),
  )
  var deck = Deck.showing("Haul 1 started\n", by_species())
  deck.answer(question, label)
  expect deck.species() == name
  deck.ask(question)
  deck.spell("Hal(2)")
  expect deck.species() == "Hal(2)"
}

test "the species is named as the log last showed it" {
  var deck = Deck.showing("Haul 1 started\n", by_species())
  deck.answer(which_fish, "Halibut")
  deck.ask("1) HALIBUT: 1  2) COD: 0\nSpecies: ")
  expect deck.species() == "HALIBUT"
}

type NonAnswer = enter_alone | key | hidden_line | pin

test "there's no species after Enter alone, a key or a secret" {
  var deck = Deck.showing("Haul 1 started\n", by_species())
  deck.answer(which_fish, "Halibut")
  given = each(NonAnswer.all)
  deck.ask(if given is :pin { "Species PIN: " } else { "Species code: " })
  if given is :hidden_line { deck.mode = :hidden_lines }
  match given {
    :enter_alone => deck.choose("Enter")
    :key => {
      deck.answer(which_fish, "Other…")
      for label in ["Keys…", "tab"] { deck.choose(label) }
    }
    :hidden_line | :pin => deck.spell("QZX")
  }

  expect deck.species() is none
  expect not json.encode(deck.session.memory).upper_ascii().contains("QZX")
}

test "after a way out at a leading question, there's no species" {
  var deck = Deck.showing("Haul 1 started\n", by_species())
  for (label, weight) in [("Halibut", "30.0"), ("finish", "1.0")] {
    for _ in 0..5 {
      deck.answer(species_or_finish, label)
      deck.answer(what_weight, weight)
    }
  }

  deck.answer("Haul 1 ended\nHaul 2 started\n" + species_or_finish, "Halibut")
  deck.ask(what_weight)
  expect deck.status() == "Haul 2 | Halibut | Weight (0.5-99.9):"
  deck.answer(species_or_finish, "finish")
  deck.ask(what_weight)
  expect deck.status() == "Haul 2 | Weight (0.5-99.9):"
}

test "a way out's key leaves no species, however it's entered" {
  (question, label) = each(
    ("1) Cod  2) Ling  0) Done\nNext species (0 to finish): ", "Done"),
    ("1) Cod  2) Ling\nSpecies? (0 to finish)\n> ", "finish"),
    ("Species code (0-20, 0 to finish): ", "0"),
  )
  var deck = Deck.showing("Haul 1 started\n", by_species())
  deck.answer(which_fish, "Halibut")
  deck.ask(question)
  if each(true, false) { deck.choose(label) } else { deck.spell("0") }
  expect deck.typed == "2\r0\r" and deck.species() is none
}

test "a species is chosen above a > with a way out beside it" {
  var deck = Deck.showing("Haul 1 started\n", by_species())
  for _ in 0..5 { _ = deck.land(:halibut) }
  deck.ask("Haul 1 ended\nHaul 2 started\n")
  _ = deck.land(:halibut)
  deck.answer(ling_first + "Species:\n(0 to finish) > ", "Cod")
  deck.ask(what_weight)
  expect deck.status() == "Haul 2 | Weight (0.5-99.9):"
}

test "a choice that's undone or discarded leaves the species alone" {
  var deck = Deck.showing("Haul 1 started\n", by_species())
  deck.answer(which_fish, "Halibut")
  deck.ask(which_fish)
  deck.press(each("3", "34"))
  deck.ask("Keep? (y/n) ")
  deck.wait(1s)
  deck.choose("y")
  expect deck.species() == "Halibut"
}

test "the species lasts through restarts and reports, until a haul begins or ends" {
  (before, lines, lasts) = each(
    ("Haul 2 started\n", "", true),
    ("Haul 2 started\n", "Haul 2 started\n", true),
    ("Haul 2 started\n", "Haul 1 ended\n", true),
    ("Haul 2 started\n", "Haul 1 started\nHaul 1 ended\n", true),
    ("Haul 2 started\n", "Haul 40 started\nHaul 40 ended\n", true),
    ("Haul started\n", "Haul started\nHaul ended\n", true),
    ("", "Haul 1 started\nHaul 1 ended\n", true),
    ("", "Haul 1 started\n", false),
    ("Haul 2 started\n", "Haul 2 ended\n", false),
    ("Haul 2 started\n", "Haul 3 started\n", false),
    ("Haul 2 started\n", "Haul 3 started\nHaul 2 ended\n", false),
    ("Haul started\n", "Haul ended\nHaul started\n", false),
  )
  var deck = Deck.showing(before, by_species())
  deck.answer(which_fish, "Halibut")
  if each(true, false) { deck.restart(by_species()) }
  deck.ask(lines)
  expect (deck.species() == "Halibut") == lasts
  if each(true, false) { deck.restart(by_species()) }
  deck.answer("Keep? (y/n) ", "y")
  expect (deck.species() == "Halibut") == lasts
}

test "an answer in a run without the settings may be the next species, so the last is forgotten" {
  var deck = Deck.showing("Haul 1 started\n", by_species())
  deck.answer(which_fish, "Halibut")
  deck.restart()
  deck.answer(which_fish, "Cod")
  deck.restart(by_species())
  expect deck.species() is none
}

test "each species has its own grade and weight, under its name" {
  var deck = Deck.in_second_haul()
  expect deck.land(:cod) == ("1", "2") and deck.land(:halibut) == ("1", "2")
  deck.ask(what_weight)
  expect deck.status() == "Haul 2 | Halibut | Weight (0.5-99.9):"
  expect deck.presses_for(which_grade, "B") == "22"
  expect deck.presses_for(what_weight, "0.5") == "1111111"
}

test "a question that doesn't follow is offered as it is without the settings" {
  var deck = Deck.in_second_haul(), plain = Deck.in_second_haul(Vocabulary {})
  for caught in Catch.all {
    _ = deck.land(caught)
    for question in [which_fish, "Keep? (y/n) "] {
      deck.ask(question)
      plain.ask(question)
      expect deck.buttons() == plain.buttons() and deck.status() == plain.status()
    }
  }
}

test "a species has the paths for all fish until a haul ends with five answers for it" {
  var deck = Deck.in_second_haul()
  for _ in 0..3 {
    expect deck.land(:ling) == ("31", "22")
    deck.ask(what_weight)
    expect deck.status() == "Haul 2 | Weight (0.5-99.9):"
  }

  deck.ask("Haul 2 ended\nHaul 3 started\n")
  expect deck.land(:ling) == ("1", "2")
  deck.ask(what_weight)
  expect deck.status() == "Haul 3 | Ling | Weight (0.5-99.9):"
}

test "a species keeps its own presses as its menus and ranges change" {
  var deck = Deck.in_second_haul()
  menu = "1) HALIBUT (5)  2) Ling (4)  3) Cod (10)\nSpecies: "
  deck.answer(menu, "HALIBUT (5)")
  expect deck.presses_for(which_grade, "F") == "1"
  expect deck.presses_for(what_weight, "30.0") == "2"
  expect deck.presses_for("Too heavy for this box\nWeight (0.5-32.0): ", "30.0") == "2"
  deck.answer(menu, "HALIBUT (5)")
  deck.ask("Grade (A/B/C/D/E): ")
  expect deck.status() == "Haul 2 | HALIBUT | Grade (A/B/C/D/E):"
  expect deck.buttons()[0] == "" and deck.choose("A") == "21"
  deck.answer(menu, "Cod (10)")
  expect deck.presses_for(which_grade, "B") == "1"
}

test "five hundred cod push out no halibut" {
  var deck = Deck.in_second_haul()
  for _ in 0..500 {
    deck.print("{clear}\u{1b}[3J")  // A short scrollback is quicker to read.
    _ = deck.land(:cod)
  }

  deck.ask("Haul 2 ended\nHaul 3 started\n")
  expect deck.land(:halibut) == ("1", "2")
  expect deck.session.memory.habits("grade\tcod").size == 500
}

test "menus that share a bare > are counted apart for a species" {
  var deck = Deck.showing("Haul 1 started\n", by_species())
  (grade, weight) = ("1) Best  2) Fair\nGrade:\n> ", "1) Heavy  2) Light\nWeight:\n> ")
  deck.answer(which_fish, "Ling")
  for _ in 0..5 { deck.answer(grade, "Fair") }
  deck.answer("Haul 1 ended\nHaul 2 started\n" + which_fish, "Ling")
  deck.ask(grade)
  expect deck.status() == "Haul 2 | Ling | >"
  deck.ask(weight)
  expect deck.status() == "Haul 2 | >"
}

test "a question above a bare > is shown and learned by its words only if it has no menu" {
  (fish, weight) = (ling_first + "Species:\n> ", "Weight (0.5-99.9):\n> ")
  var deck = Deck.showing("Haul 1 started\n", by_species())
  for _ in 0..5 {
    deck.answer(fish, "Ling")
    deck.answer(weight, "9.0")
  }

  deck.ask("Haul 1 ended\nHaul 2 started\n" + fish)
  expect deck.status() == "Haul 2 | >" and deck.choose("Ling") == "2"
  deck.ask(weight)
  expect deck.status() == "Haul 2 | Ling | Weight (0.5-99.9): >" and deck.choose("9.0") == "2"
  expect deck.session.memory.learned.keys() == ["", "weight", "weight\tling"]
  expect deck.session.memory.had_menus == ["species"]
}

test "a run without the settings has the paths for all fish, and keeps each species' own" {
  var deck = Deck.in_second_haul()
  deck.restart()
  expect deck.land(:halibut) == ("2", "31")
  deck.ask("Haul 2 ended\nHaul 3 started\n")
  deck.restart(by_species())
  expect deck.land(:halibut) == ("1", "2")
}

test "spelled species are learned apart at an open question, whatever their case" {
  var deck = Deck.showing("Haul 1 started\n", by_species())
  for (code, weight, count) in [("HAL", "30", 3), ("hal", "30", 2), ("COD", "4", 5)] {
    for _ in 0..count {
      deck.ask("Species code: ")
      deck.spell(code)
      deck.ask("Weight for this species: ")
      deck.spell(weight)
    }
  }

  deck.ask("Haul 1 ended\nHaul 2 started\n")
  for (code, buttons) in [
    ("HAL", "0 to 29|30|31 to 300,Other…"),
    ("COD", "0 to 3|4|5 to 40,Other…"),
  ] {
    deck.answer("Species code: ", code)
    deck.ask("Weight for this species: ")
    expect deck.buttons().join("|") == buttons
    expect deck.status() == "Haul 2 | {code} | Weight for this species:"
  }

  deck.answer("Species code: ", "Enter")
  deck.ask("Weight for this species: ")
  expect deck.status() == "Haul 2 | Weight for this species:"
}
