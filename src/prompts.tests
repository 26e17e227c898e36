import ./helpers { prompt_of }

fn from_screen(screen: Str) -> Prompt {
  lines = screen.lines().map(line => copy line)
  prompt_of(lines[..lines.size - 1], lines[lines.size - 1])
}

fn kind_of(screen: Str) -> Text {
  match from_screen(screen).kind {
    :menu(options) => options.map(option => option.label).join(",")
    :number(range) => "{range.text_at(0)} to {range.text_at(range.count() - 1)}"
    :pause => "pause"
    :open => "open"
    :unclear => "unclear"
  }
}

test "menus" {
  expect kind_of("Species\n1) Cod\n2) Ling\n\n>") == "Cod,Ling"
  expect kind_of("1) Cod\n2) Ling\nSpecies (1-2):") == "Cod,Ling"
  expect kind_of("Round:\n1) Cod\n\nFlat:\n-----\n2) Halibut\nChoice:") == "Cod,Halibut"
  expect kind_of("a) Cod\nb) Ling\nChoice (a/b/q):") == "Cod,Ling,q"
  expect kind_of("Grade for cod (2-4 kg) [A/B]:") == "A,B"
}

test "a menu needs no question" {
  expect kind_of(each("1) Cod\n2) Ling", "1) Cod  2) Ling")) == "Cod,Ling"
  expect kind_of("2. Weight (1-60):") == "1 to 60"
  expect kind_of("(K)eep or (r)elease?") == "Keep,release"
}

test "a numbered report isn't a menu" {
  report = "1. Cod 3.4\n2. Cod 5.0\n3. Ling 9.1\n"
  expect kind_of(report + "Menu\n1) Add\n2) End\n>") == "Add,End"
  expect kind_of(report + "Save? (y/n)") == "y,n"
  expect kind_of(report + "Boxes (1-60):") == "1 to 60"
}

test "ranges" {
  expect kind_of("Weight (0.5-60 kg) [3.4]:") == "0.5 to 60.0"
  expect kind_of("Weight (0.5–60kg, b=back):") == "0.5 to 60.0"
  expect kind_of("Enter boxes 1-5") == "1 to 5"
  expect kind_of("Hold [-30..-2]:") == "-30 to -2"
  expect kind_of("Boxes, between 1 and 5?") == "1 to 5"
  expect kind_of("How many hooks (0 - 99)?\n>") == "0 to 99"
  expect kind_of("Date [01-08-2027]:") == "open"
}

test "other lines" {
  expect kind_of("Press Enter to continue...") == "pause"
  expect kind_of("Tag:") == "open"
  expect kind_of(each("Saving...", "Sending records 1-40")) == "unclear"
}

expect from_screen("Fish #12 weight [3.4]:").question.habit_topic() == "fish weight"

expect from_screen("Species:").question.habit_topic()
  == from_screen("Species [Cod]:").question.habit_topic()

expect from_screen("Grade, fish 7  04:15:09\n1) A\n>").heading == "grade fish 7"

test "any text can be read" (above: List<Text>, question: Text) {
  _ = prompt_of(above, question).question.habit_topic()
}

test "a range is told from a menu" {
  expect kind_of("1. Cod 3.4\n2. Ling 5.0\nBoxes, between 1 and 60?") == "1 to 60"
  expect kind_of("Size (1=small 1-2 kg, 2=large 3-7 kg):") == "small 1-2 kg,large 3-7 kg"
  expect kind_of("Weight (1-99)\n\n>") == "1 to 99"
  expect kind_of("a) Prime\nb) Bruised\nGrade for cod 2-4 kg:") == "Prime,Bruised"
  expect kind_of("Weight (0 - 99 kg, b=back):") == "0 to 99"
  expect from_screen("No such fish\n\n>").question.caption() == ">"
}

test "each way to write a range is read in each setting" {
  range = each("1-3", "1..3", "1 to 3", "1–3", "between 1 and 3")
  question = each("Boxes (#):", "Boxes [#]?", "Enter boxes #", "Boxes, #:").replace("#", range)
  expect kind_of(each("", "Logged\n", "1. Cod 3.4\n2. Ling 5.0\n") + question) == "1 to 3"
  expect kind_of(question + each("\n>", "\n\n>", "\n-----\n>")) == "1 to 3"
  expect kind_of("1) Cod  2) Ling  3) Tusk\n{question}") == "Cod,Ling,Tusk"
  expect kind_of("Size (s=small, l=large {range} kg):") == "small,large {range} kg"
}

fn role_of(screen: Str) -> Role {
  var above = screen.lines().map(line => copy line)
  question = above.pop() else panic("the screen is blank")
  prompt_of(above, question).with_role(helpers.by_species()).role
}

test "a question with a word to learn follows, even if it has a word to learn by" {
  expect role_of(
    each(
      "Grade (A/B/C):",
      "Fish 12 WEIGHT(kg)now?",
      "2) Weight:",
      "Weight for this species:",
      "Weight (1-99)\n>",
      "1) Small  2) Large\nGrade?\n>",
    )
  ) is :follows
}

test "any other question with a word to learn by leads" {
  expect role_of(
    each(
      "Species code:",
      "Species (by weight):",
      "Grades\n1) Cod  2) Ling\nSPECIES:",
      "1) Cod  2) Ling\nSpecies:\n>",
    )
  ) is :leads
}

test "words in brackets, a heading, an option or the context give a question no role" {
  expect role_of(
    each(
      "Keep? (y/n)",
      "Upgrade weights of subspecies:",
      "Sort by (species/weight):",
      "Box [last: Cod (B), weight 4.5]:",
      "Species\n1) Cod  2) Ling\nChoice:",
      "Weight:\n1) 5  2) 10\n>",
      "1) Species  2) Weight\n>",
      "Species: Cod\nLength (1-99):",
    )
  ) is :neither
}

expect prompt_of([], "Species:").with_role(Vocabulary {}).role is :unknown

test "the rest of a question is read as if it stood alone" {
  above = each("", "1. Cod 3.4\n2. Ling 5.0\n")
  question = each(
    "Keep? (y/n#)",
    "Keep (yes/no#)?",
    "Grade (A, B, C#):",
    "Weight (0.5-99.9#):",
    "Size (1=small, 2=large#):",
    "Boxes 1-5@:",
    "(K)eep or (r)elease?@",
    "Bait@:",
    "Press Enter@",
  )
  alone = kind_of(above + question.replace("#", "").replace("@", ""))
  named = kind_of(above + question.replace("#", ", q to quit").replace("@", " [q to quit]"))
  expect named.trim_suffix(",quit") == alone
}

test "a way out's bracket ends a question, as any does" {
  expect kind_of("Bait (x to go back)") == "open"
  expect kind_of("Boxes 1-5 (0 to cancel)") == "1 to 5"
  expect kind_of("Sending (q to quit)...") == "unclear"
}

expect not prompt_of([], "Weight (1-99, -1 to cancel) -").is_filled_in()
