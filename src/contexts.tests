import ./helpers

const plain: Vocabulary = Vocabulary {}

fn telling(line: Str, vocabulary: Vocabulary = plain) -> Text {
  vocabulary.words_in(line).join(" ")
}

expect telling("Hook 112: Þorskur, 71.5 cm") == "hook 112 þorskur cm"
expect telling("04:15:09 | 62°06.1'N 7.4W | 312 m | 4.2kn | 87% [###  ]") == "'n w m kn"
expect telling("Fish 12 S") == "fish 12 s"
expect telling("Hooks 1204  Hdg 270") == "hooks hdg"
expect telling("Fish:12 (#40, tag no. 7)") == "fish 12 40 tag no 7"
expect telling("Last fish 04:15") == "last fish"

expect plain.serials_in("Haul 3 started | Fish 12") == ["12"]
expect plain.serials_in("Haul 3 started") == []

test "any text can be read" (line: Text) { _ = telling(line) }

test "more subject words match whole, whatever their case" {
  vocabulary = Vocabulary { subjects: helpers.words("TUB,lína") }
  expect telling("Tub 3 Tubs 4 Stub 5 LÍNA 6 Fish 7", vocabulary) == "tub 3 tubs stub lína 6 fish 7"
}

test "each entry of a list is one word of letters" {
  expect Words.parse(each("", "tub,", "wind,,gps", "12", "tub3", "wind, gps", "sea temp", "#"))
    is none
}

test "nothing counts from an ignored word on, which matches whole and whatever its case" {
  vocabulary = Vocabulary { ignored: helpers.words("wind,GPS,box") }
  expect telling(
    "Fish 12: Cod  {each("WIND", "Wind:", "gps#2", "'Wind'", "Wind°", "Box 3")} NNE tag 7",
    vocabulary,
  ) == "fish 12 cod"
  expect telling("Windlass upwind tag 7", vocabulary) == "windlass upwind tag 7"
}
