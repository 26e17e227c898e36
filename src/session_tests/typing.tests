// How an answer is typed to a log that sees each key, and what happens if its field has text in it.
import ./deck { Deck, Pause, clear, designs, species, typable }

test "a hotkey gets no Enter, whether the log is quick or slow" {
  var deck = Deck.reading_keys(species)
  deck.press("1")
  deck.print(each("", "c\n", "c\nSave? [Y/n] ", clear + species.replace("Fish 1", "Fish 2")))
  for _ in 0..20 { deck.wait(300ms) }
  expect deck.typed == "c"
}

test "a line editor gets each key, and then Enter" {
  var deck = Deck.reading_keys("Hooks (10-11):" + each(" ", "\n"))
  deck.press("1")
  for echo in ["1", "0"] {
    deck.print(echo)
    deck.wait(300ms)
  }

  expect deck.typed == "10\r"
}

test "typing stops if the log moves on" {
  var deck = Deck.reading_keys("Hooks (10-11): ")
  deck.press("1")
  if each(true, false) { deck.print("1\nDelete which? ") } else { deck.mode = :lines }
  for _ in 0..20 { deck.wait(300ms) }
  expect deck.typed == "1"
}

test "a log that's known to need no Enter gets none" {
  var deck = Deck { ..Deck.showing(species), mode: :hotkeys }
  deck.press("1")
  deck.print("c")
  deck.wait(300ms)
  expect deck.typed == "c"
}

test "a hotkey's Enter doesn't answer the next question on its line" {
  var deck = Deck.reading_keys("Grade (A/B/C): ")
  deck.press("1")
  deck.print("A  Discard it? [Y/n] ")
  deck.wait(300ms)
  expect deck.typed == "A"
}

// What a log may print when it gets a key, which is the #.
table Response | form: Str         | is_echo: Bool {
  itself       | "#"               | true
  star         | "*"               | true
  name         | "Cod"             | false
  working      | "#..."            | false
  saving       | "Saving"          | false
  bare_prompt  | "# > "            | false
  question     | "#  Save? [Y/n] " | false
}

test "an answer goes on for just as long as the log only echoes it" (responses: [Response; 3]) {
  var deck = Deck.reading_keys("Tag (100-101):" + each(" ", "\n")), expected = "1"
  deck.press("1")
  for at, response in responses {
    deck.print(response.form.replace("#", "100"[at..at + 1]))
    deck.wait(300ms)
    if responses[..at + 1].all(it => it.is_echo) { expected.add("00\r"[at..at + 1]) }
  }

  expect deck.typed == expected
}

const length_form = "Length in cm (10-99, Enter to repeat): "

test "a form that takes two digits and is drawn again empty gets no Enter" {
  var deck = Deck.reading_keys(clear + length_form)
  for length in ["45", "62"] {
    deck.choose(length)
    deck.print(length[..1])
    deck.wait(50ms)
    deck.print(length[1..] + clear + length_form)
    for pause in [300ms, 3s] { deck.wait(pause) }
  }

  expect deck.typed == "4562"
}

test "a form that's drawn again with all that has been typed gets its Enter" {
  form = "{clear}Length in cm (10-99): "
  var deck = Deck.reading_keys(form)
  deck.choose("45")
  for _ in 0..2 {
    deck.print(form + deck.typed)
    deck.wait(300ms)
  }

  expect deck.typed == "45\r"
}

// How a form empties its field, if it has this many characters in it.
type Erasing = clears | rewrites_line | backspaces

fn Erasing.output(self, screen: Str, count: Int) -> Text {
  match self {
    :clears => clear + screen
    :rewrites_line => "\r\u{1b}[K{screen.cut_last('\n').1 else screen}"
    :backspaces => "\u{8} \u{8}".repeat(count)
  }
}

type Room = Int where 2 <= it <= 5

// A log that reads key by key. It takes its answer once it has `room` digits, or gets Enter. If it
// `redraws`, it empties its field for each key, and then takes that long to fill it in again.
data Field { room: Room, erasing: Erasing, is_masked: Bool, is_below: Bool, redraws: Pause? }

test "a form gets an answer's keys until it has taken the answer, and none after that" (
  field: Field,
  answers: List<u16>,
) {
  screen = "Tag (10-9999):{if field.is_below { "\n" } else { " " }}"
  var deck = Deck.reading_keys(clear + screen)
  for number in answers.first_items(3) {
    answer = "{number % 9990 + 10}"
    deck.typed = ""
    deck.choose(answer)
    var read = 0
    for _ in 0..400 {
      if read < deck.typed.size {
        read += 1
        shown = if field.is_masked { "*".repeat(read) } else { deck.typed[..read] }
        if deck.typed.ends_with("\r") or read == field.room {
          deck.print(field.erasing.output(screen, read - 1))
        } else if field.redraws is some(pause) {
          deck.print(field.erasing.output(screen, read - 1))
          deck.wait([0ms, 10ms, 80ms][Int(pause)])
          deck.print(shown)
        } else {
          deck.print(shown[read - 1..])
        }
      }

      deck.wait(10ms)
    }

    expect deck.typed == if answer.size < field.room { "{answer}\r" } else { answer[..field.room] }
  }
}

test "the rest of an answer isn't typed for the next fish" {
  var deck = Deck.reading_keys("Fish 12: Cod\nHooks (10-11): ")
  deck.press("1")
  deck.print("{clear}Fish 13: Cod\nHooks (10-11): ")
  for _ in 0..20 { deck.wait(300ms) }
  expect deck.typed == "1"
}

test "an answer that has begun to echo isn't finished for the next fish" {
  var deck = Deck.reading_keys("Fish 12: Cod\nHooks (10-11): ")
  deck.press("1")
  deck.print("1\u{1b}7\u{1b}[HFish 13\u{1b}8")
  for _ in 0..20 { deck.wait(300ms) }
  expect deck.typed == "1"
}

test "an answer is typed for as long as its fish is on the screen, whatever else changes" {
  screen = designs[each(0..designs.size)].replace("$", "Tag (100-101):" + each(" $", "\n$"))
  (later, is_same_fish) =
    each(("Fish 13", false), ("", false), ("Fish 12 04:16", true), ("Fish 12", true))
  changes_at = each(1..=3)
  var deck = Deck.reading_keys(screen.replace("@", "Fish 12 04:15").replace("$", ""))
  deck.press("1")
  for count in 1..=3 {
    fish = if count < changes_at { "Fish 12 04:15" } else { later }
    hint = "\u{1b}7\u{1b}[12;1H{"more ".repeat(3 - count)}\u{1b}8"
    deck.print(clear + screen.replace("@", fish).replace("$", deck.typed) + hint)
    deck.wait(300ms)
  }

  expect deck.typed == if is_same_fish { "100\r" } else { "100"[..changes_at] }
}

test "an answer isn't joined to what's left of one that an alarm cut short" {
  var deck = Deck.reading_keys("Hooks (10-11): ")
  deck.press("1")
  deck.print("1\nNo GPS fix\nHooks (10-11): 1")
  deck.wait(3s)
  deck.press("1")
  expect deck.typed == "1"
}

test "a question's answers are offered just when nothing stands in its field" {
  (question, answer) = each(
    ("Hooks (10-11): ", "11"),
    ("Weight (0.5-0.6)? ", "0.5"),
    ("Hold (-2..-1)\n> ", "-2"),
    ("Save? [y/N] ", "y"),
    ("State (gutted/whole): ", "whole"),
    ("1) Cod  12) Ling\nSpecies: ", "12"),
  )
  size = each(0..=answer.size)
  var deck = Deck.reading_keys(question + answer[..size])
  deck.wait(3s)
  expect typable(deck.choice()).size == if size == 0 { 2 } else { 0 }
}

test "a question's last word isn't taken for an answer" {
  question = each(
    "Enter boxes 1-2",
    "Boxes (1-2) for haul 2",
    "Weight (1-2): kg",
    "Boxes (1-2): 2\n",
    "Boxes (1-2)... ",
    "Boxes (1-2) - ",
    "Boxes (1-2) at 04:15 ",
  )
  expect Deck.showing(question).buttons() == ["1", "2", "Other…"]
  expect Deck.showing("Enter the time as hh:mm ").buttons() == ["Spell…", "Enter"]
}

test "an open question isn't offered with text in its field either" {
  expect Deck.showing(each("Tag: A7", "Enter tag: A7")).session.seen.prompt.kind is :unclear
}

test "a way out isn't offered where its key would join what's in the field" {
  var deck =
    Deck.showing(each("Weight (1-99, q to quit): ", "Bait (q to quit): ") + each("q", "12"))
  deck.wait(3s)
  expect deck.buttons() == ["Other…"]
}
