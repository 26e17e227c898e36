test "a total is no part of a name" {
  label = each(
    "Cod: 3",
    "Cod - 12.5 kg",
    "Cod [total 3]",
    "Cod (total:3)",
    "Cod (x3)",
    "Cod ...... 3",
    "Cod … 3",
    "Cod ····· 3",
    "Cod: 3 (12 kg)",
    "Cod:",
  )
  expect name_of(label) == "cod"
}

test "other numbers are part of it" {
  label = each(
    "cod 2-4 kg",
    "cod 3",
    "cod (2 - 4 kg)",
    "cod: 2 to 4 kg",
    "cod (7+ kg)",
    "cod (< 2 kg)",
    "hold (a1)",
    "06:30",
    "2..4",
    "no. 3",
    "grade a-",
    "10",
  )
  expect name_of(label) == label
  expect name_of(label + each(": 3", " (3)", " - 3 kg", "....3")) == label
}

expect name_of("Cod (3) size 2") == "cod size 2"
expect name_of("Size 1:1,204") == "size 1"

test "further columns lose their total too" {
  columns: List<Text> = each(
    ["Gutted"],
    ["gutted", "3"],
    ["gutted: 3"],
    ["gutted ...", "3 kg"],
    ["(3)", "gutted"],
    ["3", "gutted"],
  )
  expect detail_of(columns) == "gutted"
}

expect detail_of(["25 kg", "3"]) == "25 kg"
expect detail_of(["2-4 kg"]) == "2-4 kg"

test "any text has a name" (label: Text) { _ = name_of(label) }
