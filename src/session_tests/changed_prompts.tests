// Which changes on the screen discard a half-made choice, and which leave it alone.
import ../choices { Button }
import ../contexts { Vocabulary }
import ../helpers
import ./deck { Deck, Pause, clear, designs, species }

test "a changed prompt discards a half-made choice, and the presses that were to finish it" {
  var deck = Deck.showing(species)
  deck.press("3")
  deck.print(
    each(
      "\nDelete the haul? (y/n) ",
      "\nSpecies: ",
      clear + species.replace("t) Tusk", "u) Tusk"),
      clear + species.replace("Fish 1", "Fish 2"),
    )
  )
  deck.wait(900ms)
  deck.press("2")
  deck.wait(500ms)
  expect deck.typed == ""
  expect deck.session.phase is :choosing(choice) and not choice.is_half_made()
}

test "a discarded choice is announced for a whole second, however often the prompt changes" {
  var deck = Deck.showing("Fish 12\nWeight (1-99): ")
  deck.press("1")
  for fish in 13..=15 {
    deck.print("{clear}Fish {fish}\nWeight (1-99): ")
    deck.wait(300ms)
    expect deck.session.phase is :discarded(_)
  }

  deck.wait(100ms)
  expect deck.session.phase is :choosing(_)
}

test "a clock or a redraw leaves a choice alone" {
  var deck = Deck.showing(species)
  deck.press("3")
  deck.print(each("\u{1b}7\u{1b}[1;30H04:15:09\u{1b}8", clear + species))
  deck.press("2")
  expect deck.typed == "t\r"
}

test "a resize leaves a choice alone, even if its fish scrolls out of view" {
  var deck = Deck.showing("Fish 12: Cod\n\n\n\nWeight (1-99): ")
  deck.press("1")
  deck.session.resize(50, each(2, 20), deck.now)
  deck.press("111")
  expect deck.typed == "1\r"
}

test "a further column discards a half-made choice only if it changes what a button means" {
  var deck = Deck.showing("1) Cod  gutted\n2) Cod  whole\n3) Ling  62.1N 7.4W  04:15\nProduct: ")
  deck.press("3")
  is_swap = each(true, false)
  deck.print(
    if is_swap {
      "{clear}1) Cod  whole\n2) Cod  gutted\n3) Ling  62.1N 7.4W  04:15\nProduct: "
    } else {
      "{clear}1) Cod  gutted\n2) Cod  whole\n3) Ling  62.2N 7.5W  04:16\nProduct: "
    }
  )
  deck.press("1")
  expect deck.typed == if is_swap { "" } else { "3\r" }
}

test "a weight that's begun for one fish isn't typed for the next" {
  var deck = Deck.showing("{clear}Fish 12: Cod\nWeight (1-99): ")
  deck.press("1")
  deck.print("{clear}Fish 13: Halibut\nWeight (1-99): ")
  expect deck.session.phase is :discarded(_)
  deck.press("111")
  deck.wait(1s)
  expect deck.typed == "" and deck.buttons() == ["1 to 33", "34 to 66", "67 to 99,Other…"]
}

// Begins a choice, has the log change a line in place, and returns whether the choice is still
// open.
fn outlives(screen: Str, before: Str, after: Str, vocabulary: Vocabulary = Vocabulary {}) -> Bool {
  var deck = Deck.showing(clear + screen.replace("@", before), vocabulary)
  deck.press(if screen.contains("Remark") { "1" } else { "3" })
  expect deck.session.phase is :choosing(begun) and begun.is_half_made()
  deck.print(clear + screen.replace("@", after))
  deck.session.phase is :choosing(_)
}

test "a weight that's begun for one hook isn't typed for the next" {
  expect not outlives("@\nLength 71 cm\nWeight (1-99): ", "Hook 112: Cod", "Hook 113: Cod")
}

// Each kind of prompt. Only the last has lines of its own above its question.
const questions: List<Text> = [
  "Weight (1-99): ",
  "Weight (1-99)\n> ",
  "Grade (A/B/C/D): ",
  "Remark: ",
  "1) A  2) B  3) C  4) D\nGrade: ",
  "Grades\n1) A  2) B  3) C  4) D\nGrade: ",
]

test "another fish discards a choice at any prompt, wherever it's named" {
  screen = designs[each(0..designs.size)].replace("$", questions[each(0..questions.size)])
  expect not outlives(screen, "Fish 12: Cod", each("Fish 13: Cod", "Fish 12: Ling", ""))
}

test "a hook just above a question counts" {
  expect not outlives(
    "@\n" + questions[each(0..questions.size - 1)],
    "Hook 112: Cod",
    "Hook 113: Cod",
  )
}

test "a line that only looks like an option counts too" {
  expect not outlives("@\n" + each("Weight (1-99): ", "Grade (A/B/C/D): "), "12: Cod", "12: Ling")
}

test "another hook, fish or species discards a choice, one line up or three" {
  (before, after) = each(
    ("Hook 112: Cod", "Hook 113: Cod"),
    ("Fish 12: Cod", "Fish 13: Cod"),
    ("Species: Cod", "Species: Ling"),
  )
  expect not outlives("@\n{each("", "Length 71 cm\nGutted\n")}Weight (1-99): ", before, after)
}

// A line with a number, which is the %.
table Numbered | form: Str           | is_subject: Bool {
  fish         | "Fish %: Cod"       | true
  hook         | "HOOK %: Cod"       | true
  box          | "Box: % m"          | true
  sign         | "Cod #%"            | true
  scale        | "Scale: 3.% kg"     | false
  sea          | "Sea -% C"          | false
  depth        | "Depth: %"          | false
  hooks        | "Hooks %"           | false
  icebox       | "Icebox %"          | false
  tub          | "Tub %"             | false
  beside_fish  | "Fish 7: Cod, % cm" | false
}

test "a number discards a choice just if it follows a subject word, wherever it stands" (
  line: Numbered,
  number: u8,
) {
  screen = designs[each(0..designs.size)].replace("$", questions[each(0..questions.size)])
  (before, after) =
    (line.form.replace("%", "{number}"), line.form.replace("%", "{Int(number) + 1}"))
  expect outlives(screen, before, after) == not line.is_subject
}

// Where a log may put a question, which is the @.
const question_places: List<Text> = [
  "@ ",
  "@\n> ",
  "1) A  2) B  3) C  4) D\n@ ",
  "1) A  2) B  3) C  4) D\n@\n> ",
]

test "any number in the question itself counts, though not one in a reading above a bare >" {
  screen = question_places[each(0..question_places.size)]
  expect not outlives(screen, "Grade for lot 12 (1-4)?", "Grade for lot 13 (1-4)?")
  expect outlives("1) A  2) B  3) C  4) D\n@\n> ", "Scale (3.4 kg)", "Scale (3.5 kg)")
}

test "another fish discards a choice at a question that's asked again, or below another" {
  var deck = Deck.showing(each("Weight (1-99): ", "Fish 13: Cod\nLength (1-99): "))
  deck.press("1111")
  is_repeat = deck.session.seen.line.row == 0
  deck.print(if is_repeat { "1\nFish 13: Cod\nWeight (1-99): " } else { "1\nWeight (1-99): " })
  deck.wait(150ms)
  deck.press("1")
  deck.print("\u{1b}7\u{1b}[{if is_repeat { 2 } else { 1 }};6H14\u{1b}8")
  expect deck.session.phase is :discarded(_)
}

type Happening = presses(Button) | pauses(Pause) | next_fish | ticks

test "an answer is typed only by presses that were all made for the fish on the screen" (
  happenings: List<Happening>,
) {
  var deck = Deck.showing("04:00\nFish 1\nHooks (1-8): "), fish = 1, minute = 10
  var made = List<Button>()
  for happening in happenings.first_items(30) {
    match happening {
      :presses(button) => {
        deck.press("{Int(button) + 1}")
        made.push(button)
      }
      :pauses(pause) => deck.wait([100ms, 600ms, 3s][Int(pause)])
      :next_fish => {
        fish += 1
        made.clear()
      }
      :ticks => minute += 1
    }

    // Every answer takes at least two presses.
    if deck.typed != "" {
      expect made.count(button => button is not :back) >= 2
      deck.typed = ""
      made.clear()
    }

    deck.print("{clear}04:{minute}\nFish {fish}\nHooks (1-8): ")
  }
}

test "a clock or a gauge doesn't keep a question from being answered" {
  screen = designs[each(0..designs.size)].replace("$", questions[each(0..questions.size)])
  expect outlives(screen, "04:15:09 62.1N 312 m /", "04:15:10 62.2N 309 m -")
  expect outlives("@\nFish 12\n" + questions[each(0..questions.size)], "Hooks 1204", "Hooks 1205")
}

test "a gauge just above a menu leaves a choice alone" {
  expect outlives(species.replace("Fish 1", "@"), "Depth 312 m", "Depth 309 m")
}

test "a live reading doesn't block an answer" {
  reading = each("Scale: 3.# kg", "Sea 4.# C", "Depth: 31#", "Hooks 120#")
  menu = List.filled_by(15, at => "{at + 1}) Kind {at + 30}{if at % 3 == 2 { "\n" } else { "  " }}")
  (prompt, key) = each(("Weight (1-99): ", "42"), (menu.join("") + "Species: ", "13"))
  var deck = Deck.showing(reading.replace("#", "0") + "\n" + prompt)
  for tick in 1..=6 {
    if helpers.button_for(deck.labels(), if key == "42" { key } else { "Kind 42" })
        is some(button) {
      deck.press("{Int(button) + 1}")
    }

    if deck.typed != "" { break }
    deck.print("\u{1b}7\u{1b}[H{reading.replace("#", "{tick}")}\u{1b}8")
    deck.wait(600ms)
  }

  expect deck.typed == "{key}\r"
}

fn ignoring(words: Str) -> Vocabulary { Vocabulary { ignored: helpers.words(words) } }

test "an ignored word hides the rest of its line and no more, wherever it stands" {
  screen = designs[each(0..designs.size)].replace("$", questions[each(0..questions.size)])
  wind = ignoring("wind")
  expect not outlives(screen, "Fish 12 Wind NNE", "Fish 12 Wind NE")
  expect outlives(screen, "Fish 12 Wind NNE", "Fish 12 Wind NE", wind)
  expect outlives("Deck\n" + screen, "Wind NNE", "", wind)
  expect not outlives(screen, "Fish 12 Wind NNE", "Fish 13 Wind NNE", wind)
  expect not outlives(screen, "Wind NNE\nFish 12", "Wind NNE\nFish 13", wind)
}

test "an ignored word hides no change in a question or an option" {
  (screen, wind) = (question_places[each(0..question_places.size)], ignoring("wind"))
  expect not outlives(screen, "Wind force (1-4):", "Wind speed (1-4):", wind)
  expect not outlives("1) A  2) B  3) C  4) @\nWhy: ", "Wind rose", "Wind fell", wind)
}

test "an ignored word hides no haul, nor a fish's number on its line" {
  vocabulary = ignoring(each("haul", "started,ended"))
  var deck = Deck.showing("Haul 1 started\n", vocabulary)
  deck.land_tusk("")
  expect deck.haul() == 1
  deck.ask("Haul 1 ended\n")
  expect deck.session.memory.habits("species").size == 1
  expect not outlives("Haul 1 started | @\nWeight (1-99): ", "Fish 12", "Fish 13", vocabulary)
}

test "an ignored word doesn't cut an answer short" {
  form = each("Fish 12  Wind @", "Wind @ #3", "@ Wind #3") + "\nHooks (10-11): "
  var deck = Deck { ..Deck.showing(form.replace("@", "NNE"), ignoring("wind")), mode: :keys }
  deck.press("1")
  for _ in 0..2 {
    deck.print(clear + form.replace("@", "NE") + deck.typed)
    deck.wait(300ms)
  }

  expect deck.typed == "10\r"
}
