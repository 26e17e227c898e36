// Picks out the words around a question that may say what it's about, such as which fish. Clocks
// and gauges are left out, since no choice could be finished if each of their ticks discarded it.
import unicode
import ./menus

// `heading` is the nearest line above the question, whose numbers are taken to matter.
pub fn words_in(heading: Str, others: [Text]) -> List<Text> {
  telling_words(heading, is_heading: true)
    + others.flat_map(line => telling_words(line, is_heading: false))
}

// Whether the line has a number such as the 12 in "Fish 12".
pub fn has_serial(line: Str) -> Bool {
  telling_words(line, is_heading: false).any(word => not menus.has_letter(word))
}

// A number after one of these says which fish it is, wherever it stands.
const serial_words: List<Text> = ["fish", "no", "nr", "number", "tag", "record", "entry"]

// A number before one of these comes from the ship's instruments.
const gauge_units: List<Text> = [
  "n", "s", "e", "w", "m", "fm", "kn", "kt", "kts", "knots", "rpm", "%", "'",
]

fn telling_words(line: Str, is_heading: Bool) -> List<Text> {
  words = words_and_numbers(unicode.lower(line))
  var telling = List<Text>()
  for at, word in words {
    (before, after) = (words.get(at - 1) else "", words.get(at + 1) else "")
    is_serial = serial_words.has(before) or before.ends_with("#")
    is_gauge = gauge_units.has(after) or after.starts_with("°") or after.starts_with("'")
    is_telling_number =
      word[0].is_digit() and not has_time(word) and (is_serial or (is_heading and not is_gauge))
    if menus.has_letter(word) or is_telling_number { telling.push(word) }
  }

  telling
}

pub fn has_time(word: Str) -> Bool {
  any at in 2..word.size {
    word[at - 2].is_digit() and word[at - 1] == ':' and word[at].is_digit()
  }
}

type Class = word | number | other

fn class_of(char: Char) -> Class {
  if unicode.is_letter(char) or char is '#' | '°' | '%' | '\'' { return :word }
  if char is '0'..='9' | '.' | ',' | ':' { :number } else { :other }
}

const number_marks = ascii_set(".,:")

// Splits "62.1N, #12:" into "62.1", "N", "#" and "12".
fn words_and_numbers(line: Str) -> List<Text> {
  var words = List<Text>()
  for run in line.char_list().chunks_by(class_of) {
    var text = ""
    for char in run { text.push_char(char) }
    word = text.trim_chars(number_marks)
    if class_of(run[0]) is not :other and not word.is_empty() { words.push(word) }
  }

  words
}
