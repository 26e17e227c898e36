fn listed(question: Str) -> Text {
  named_in(question).map(way_out => "{way_out.key}={way_out.label}").join("|")
}

test "a way out is a key, the word to, and words" {
  (text, wanted) = each(
    ("0 to cancel", "0=cancel"),
    ("999 TO Cancel", "999=Cancel"),
    ("-1 to cancel", "-1=cancel"),
    ("Q to return to menu", "Q=return to menu"),
    ("þ to hætta", "þ=hætta"),
    ("Enter to skip", "=skip"),
    ("ENTER To go", "=go"),
  )
  (form, rest) = each(
    ("Bait (#):", "Bait:"),
    ("Bait? [ # ]", "Bait?"),
    ("Keep? (y/n, #)", "Keep? (y/n)"),
    ("Keep? (#;y/n)", "Keep? (y/n)"),
    ("Grade (A, B, #, C):", "Grade (A, B, C):"),
    ("Weight (1-9 [kg]; #) [4]:", "Weight (1-9 [kg]) [4]:"),
    ("Weight (1-9 [#]):", "Weight (1-9):"),
  )
  expect listed(form.replace("#", text)) == wanted
  expect without(form.replace("#", text)) == rest
}

test "other wordings are left as they are" {
  question = each(
    "Boxes (1 to 40):",
    "Boxes (1 to 40 boxes):",
    "Grade (A to F):",
    "Weight (0.5 to cancel):",
    "Weight (Esc to cancel):",
    "Weight (* to cancel):",
    "Weight (- to cancel):",
    "Weight (0 to re-enter):",
    "Weight (0 to):",
    "Weight (0 for none):",
    "Weight (press Enter to skip):",
    "Weight (1-9 or 0 to cancel):",
    "Keep? (y/n/q to quit)",
    "Weight (kg), 0 to cancel, please:",
  )
  expect named_in(question) == [] and without(question) == question
}

test "a question may name several, but a key counts once" {
  question = "Weight (0.5-99.9; Enter to skip, x to go back) [q to end haul, x to undo]:"
  expect listed(question) == "=skip|x=go back|q=end haul"
  expect without(question) == "Weight (0.5-99.9):"
}

table Piece | text: Str {
  opens     | "("
  closes    | "]"
  comma     | ","
  space     | " "
  word      | "þ"
  way_out   | "q to quit"
}

test "any brackets can be read, and only a way out changes the question" (pieces: List<Piece>) {
  question = pieces.map(piece => copy piece.text).join("")
  expect (without(question) == question) == named_in(question).is_empty()
}
