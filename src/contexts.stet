// Picks out the words around a question that may say what it's about, such as which fish. Clocks
// and gauges are left out, since no choice could be finished if each of their ticks discarded it.
import unicode
import ./menus

// A number after one of these says what a question is about. Any other is taken for a reading.
const subject_words: List<Text> = [
  "fish", "no", "nr", "number", "tag", "record", "entry", "hook", "box",
]

pub fn words_in(line: Str) -> List<Text> {
  words = words_and_numbers(unicode.lower(line))
  var telling = List<Text>()
  for at, word in words {
    before = words.get(at - 1) else ""
    is_serial = word[0].is_digit()
      and not has_time(word)
      and (subject_words.has(before) or before.ends_with("#"))
    if menus.has_letter(word) or is_serial { telling.push(word) }
  }

  telling
}

// Whether the line has a number such as the 12 in "Fish 12".
pub fn has_serial(line: Str) -> Bool { words_in(line).any(word => not menus.has_letter(word)) }

pub fn has_time(word: Str) -> Bool {
  any at in 2..word.size {
    word[at - 2].is_digit() and word[at - 1] == ':' and word[at].is_digit()
  }
}

type Class = word | number | other

fn class_of(char: Char) -> Class {
  if unicode.is_letter(char) or char is '#' | '°' | '%' | '\'' { return :word }
  if char is '0'..='9' | '.' | ',' | ':' { :number } else { :other }
}

const number_marks = ascii_set(".,:")

// Splits "62.1N, #12:" into "62.1", "N", "#" and "12".
fn words_and_numbers(line: Str) -> List<Text> {
  var words = List<Text>()
  for run in line.char_list().chunks_by(class_of) {
    var text = ""
    for char in run { text.push_char(char) }
    word = text.trim_chars(number_marks)
    if class_of(run[0]) is not :other and not word.is_empty() { words.push(word) }
  }

  words
}
