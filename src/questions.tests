fn lead_in_of(above: [Text], place: Place) -> Text? {
  Question.read(above, ">", place).lead_in.map(it => it.text)
}

test "a line with words of its own has no lead-in" {
  expect Question.read(["Species:"], "Cod (0 to cancel) >", each(Place.all)).lead_in is none
}

test "with no menu, any words just above a bare > ask, and others have to look like a question" {
  expect lead_in_of(["No such fish"], :by_itself) == "No such fish"
  expect lead_in_of(["No such fish", ""], :by_itself) is none
  expect lead_in_of(["Weight (1-99)", ""], :by_itself) == "Weight (1-99)"
}

test "below a menu, a lead-in has to end with ? or :, apart from its ways out" {
  expect lead_in_of(["Scale (3.4 kg)"], :below_menu) is none
  expect lead_in_of(["Species?", "(0 to finish)"], :below_menu) == "Species? (0 to finish)"
}

test "above a menu, a lead-in has to look like a question" {
  expect lead_in_of(["Species", "1) Cod  2) Ling"], :above_menu) is none
  expect lead_in_of(["Which species?", "1) Cod  2) Ling"], :above_menu) == "Which species?"
}

test "a question's two topics differ only below a menu" {
  place = each(Place.all)
  question = Question.read(["Fish 12 species:"], ">", place)
  expect question.topic() == "fish species"
  expect question.habit_topic() == if place is :below_menu { "" } else { "fish species" }
}
