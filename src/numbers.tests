import ./helpers { depth_of }
import ./tree { Tree }

fn range(low: Str, high: Str) -> Range? { Range.between(try parse(low), try parse(high)) }

fn texts(low: Str, high: Str) -> Text? {
  range(low, high).map(all => List.filled_by(all.count(), at => all.text_at(at)).join(" "))
}

fn presses(all: Range, answers: [Text], wanted: Str) -> Int {
  shape = Tree { leaf_count: all.count(), bands: all.bands(answers) }
  depth_of(shape, all.position_of(wanted) else panic("it's out of range"))
}

expect texts("-0.2", "0.1") == "-0.2 -0.1 0.0 0.1"
expect texts("0.98", "1") == "0.98 0.99 1.00"
expect texts("08", "10") == "08 09 10"
expect texts("5", "5") == "5"
expect texts("5", "4") is none
expect range("0.00001", "999999999999999") is none

test "other text isn't a number" {
  expect parse(each("", "-", "1.", ".5", "--1", "1.2.3", "1e3", "+1", "1234567890123456")) is none
}

expect Range.suggested_by(["3", "4.5", "oops"]) == Range { low: 0, high: 450, places: 1 }
expect Range.suggested_by(["-2"]) == Range { low: -20, high: 10 }
expect Range.suggested_by(["3", "seal bite"]) is none
expect Range.suggested_by([]) is none

type Places = Int where 0 <= it <= 5

test "each number reads back as itself" (low: i32, size: u32, pick: u32, places: Places) {
  all = Range { low, high: Int(low) + size, places }
  position = Int(pick) % all.count()
  expect all.position_of(all.text_at(position)) == position
}

test "numbers near recent ones take fewer presses" {
  kilos = Range { low: 5, high: 600, places: 1 }
  answers: List<Text> = ["3.4", "3.6", "3.1", "3.4", "4.0", "3.4", "2.9", "999", "junk"]
  expect presses(kilos, [], "3.4") == 6
  expect presses(kilos, answers, "3.4") <= 2
  expect presses(kilos, answers, "3.3") <= 3
  expect presses(kilos, answers, "58.7") <= 8
}

test "newer answers count for more than older ones" {
  answers = List<Text>.filled(150, "200") + List<Text>.filled(150, "700")
  hooks = Range { low: 0, high: 999 }
  expect presses(hooks, answers, "700") == 1
  expect presses(hooks, answers, "200") > 2
}

test "no number costs more than 4 presses beyond an even tree's 11" (seen: List<u16>, wanted: u16) {
  answers = seen.map(number => "{number}")
  expect presses(Range { low: 0, high: 65535 }, answers, "{wanted}") <= 15
}

test "the widest range is still a short walk" {
  widest = Range { low: -999_999_999_999_999, high: 999_999_999_999_999 }
  expect presses(widest, ["7"], "7") <= 2
  expect presses(widest, ["7"], "-999999999999999") <= 36
}

test "an answer with more decimal places counts only if it's in the range's steps" {
  kilos = Range { low: 5, high: 600, places: 1 }
  expect kilos.position_of("3.40") == 29
  expect kilos.position_of("3.45") is none
}
