// Picks out the words around a question that may say what it's about, such as which fish. Clocks
// and gauges are left out, since no choice could be finished if each of their ticks discarded it.
import unicode
import ./menus

// A number after one of these says what a question is about. Any other is taken for a reading.
const subject_words: List<Text> = [
  "fish", "no", "nr", "number", "tag", "record", "entry", "hook", "box",
]

// Whole words, which match whatever their case.
pub type Words { folded: List<Text> = [] }

pub fn Words.new() -> Words { Words {} }

// Reads a list such as "tub,string".
pub fn Words.parse(text: Str) -> Words? {
  if not text.split(',').all(is_word) { return none }
  Words { folded: text.split(',').map(entry => unicode.fold_simple(entry)) }
}

fn is_word(text: Str) -> Bool {
  text != "" and text.chars.all(char => unicode.is_letter(char))
}

// What the owner has said about this log's words.
pub data Vocabulary { subjects: Words = Words() }

fn Vocabulary.is_subject(self, word: Str) -> Bool {
  word.ends_with("#") or subject_words.has(word) or @subjects.folded.has(word)
}

pub fn Vocabulary.words_in(self, line: Str) -> List<Text> {
  words = words_and_numbers(unicode.fold_simple(line))
  var telling = List<Text>()
  for at, word in words {
    is_serial = word[0].is_digit() and not has_time(word) and at > 0 and @is_subject(words[at - 1])
    if menus.has_letter(word) or is_serial { telling.push(word) }
  }

  telling
}

// Whether the line has a number such as the 12 in "Fish 12".
pub fn Vocabulary.has_serial(self, line: Str) -> Bool {
  @words_in(line).any(word => not menus.has_letter(word))
}

pub fn has_time(word: Str) -> Bool {
  any at in 2..word.size {
    word[at - 2].is_digit() and word[at - 1] == ':' and word[at].is_digit()
  }
}

type Class = word | number | other

fn class_of(char: Char) -> Class {
  if unicode.is_letter(char) or char is '#' | '°' | '%' | '\'' { return :word }
  if char is '0'..='9' | '.' | ',' | ':' { :number } else { :other }
}

const number_marks = ascii_set(".,:")

// Splits "62.1N, #12:" into "62.1", "N", "#" and "12".
fn words_and_numbers(line: Str) -> List<Text> {
  var words = List<Text>()
  for run in line.char_list().chunks_by(class_of) {
    var text = ""
    for char in run { text.push_char(char) }
    word = text.trim_chars(number_marks)
    if class_of(run[0]) is not :other and not word.is_empty() { words.push(word) }
  }

  words
}
