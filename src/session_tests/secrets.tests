// A PIN or a password is neither shown nor kept.
import json
import ../sessions { InputMode }
import ./deck { Deck, what_weight, which_fish }

test "a password isn't learned" {
  var deck = Deck.showing("Haul 1 started\nPIN (0-1): ")
  deck.mode = :hidden_lines
  deck.press("1")
  deck.print("\nHaul 1 ended\n")
  expect deck.typed == "0\r" and deck.session.memory.learned.is_empty()
}

test "a PIN is neither shown nor kept, though its question is read as a range" {
  var deck = Deck.reading_keys("Haul 1 started\nPIN (4-6 digits): ")
  deck.begin_spelling("4711")
  expect deck.status() == "Haul 1 | PIN (4-6 digits): ****_"
  deck.choose("Done")
  for _ in 0..4 {
    deck.print("*")
    deck.wait(300ms)
  }

  expect deck.typed == "4711\r"
  expect not json.encode(deck.session.memory).contains("4711")
}

test "a PIN that's read key by key isn't kept or offered" {
  var deck = Deck.reading_keys("Haul 1 started\nPIN: ")
  deck.spell("4711")
  for _ in 0..4 {
    deck.print("*")
    deck.wait(300ms)
  }

  deck.print("\nHaul 1 ended\nHaul 2 started\nPIN: ")
  deck.wait(150ms)
  expect deck.typed == "4711\r"
  expect deck.buttons() == ["Spell…", "Enter"]
  expect not json.encode(deck.session.memory).contains("4711")
}

// Ways to ask for a secret, which is named by the @.
table Asking  | form: Str {
  plain       | "@: "
  sentence    | "Enter the skipper's @ "
  numbered    | "@2? "
  bracketed   | "Code (@): "
  two_lines   | "@\n> "
  unmarked    | "@ "
  half_filled | "@: **"
  with_enter  | "Type your @ and press Enter: "
  below_list  | "1. Anna\n2. Jon\n@: "
  after_list  | "1. Anna\n2. Jon\n@:\n> "
  with_range  | "@ (4-6 digits): "
  with_menu   | "@ (skipper/mate): "
}

test "whatever secret is spelled, the same is remembered" (asking: Asking, one: u16, other: u16) {
  question = asking.form.replace("@", each("PIN", "pin", "Password", "PASSCODE"))
  mode = each(InputMode.lines, InputMode.keys)
  memories = [one, other].map(secret => {
    var deck = Deck { ..Deck.showing("Haul 1 started\n" + question), mode }
    deck.wait(3s)
    deck.spell("{secret}")
    json.encode(deck.session.memory)
  })

  expect memories[0] == memories[1]
}

test "a secret that an older file holds is never offered" (asking: Asking) {
  question = asking.form.replace("@", "PIN")
  var fresh = Deck.showing(question), deck = Deck.showing("")
  saved = `{"learned": {"@": ["4711", "4711"]}}`.replace(
    "@",
    fresh.session.seen.prompt.question.habit_topic(),
  )
  deck.open_file(saved)
  deck.print(question)
  deck.wait(3s)
  fresh.wait(3s)
  expect deck.buttons() == fresh.buttons()
}

test "a PIN is still secret if its question names a way out" {
  var deck =
    Deck.showing("Haul 1 started\n" + each("PIN (0 to cancel): ", "Code (0 to reset PIN): "))
  expect deck.buttons()[1..] == ["Spell…", "Enter"]
  deck.spell("4711")
  expect not json.encode(deck.session.memory).contains("4711")
}

test "a PIN is secret above a > with a way out beside it" {
  question = "PIN:\n(0 to cancel) > "
  var deck = Deck.reading_keys("Haul 1 started\n" + question)
  for _ in 0..2 {
    deck.begin_spelling("4711")
    expect deck.status().ends_with("> ****_")
    deck.choose("Done")
    for _ in 0..4 { deck.wait(300ms) }
    deck.ask(question)
  }

  deck.ask("Haul 1 ended\nHaul 2 started\n" + question)
  expect deck.buttons() == ["cancel", "Spell…", "Enter"]
  deck.choose("cancel")
  expect deck.typed == "4711\r4711\r0"
  expect not json.encode(deck.session.memory).contains("4711")
}

test "a secret isn't kept under a species" {
  var deck = Deck.in_second_haul()
  deck.answer(which_fish, "Halibut")
  (question, mode) =
    each((what_weight, InputMode.hidden_lines), ("Weight PIN (4-6):", InputMode.lines))
  deck.mode = mode
  deck.ask(question)
  deck.begin_spelling("QZX")
  expect deck.status().ends_with(" ***_")
  deck.choose("Done")
  expect deck.typed.ends_with("QZX\r") and not json.encode(deck.session.memory).contains("QZX")
}

test "menus, ranges and other words aren't taken for secrets" {
  (question, wanted) = each(
    ("Pin bones out? (y/n) ", "y"),
    ("1) Left  2) Right\nPin: ", "Right"),
    ("Pin (1-9): ", "7"),
    ("Shipping mark: ", "4711"),
    ("Pins: ", "4711"),
  )
  var deck = Deck.showing("Haul 1 started\n" + question)
  topic = deck.session.seen.prompt.question.habit_topic()
  if wanted == "4711" { deck.spell(wanted) } else { deck.choose(wanted) }
  deck.print("\nHaul 1 ended\n")
  expect deck.session.memory.habits(topic).size == 1
}
