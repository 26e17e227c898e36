// Picks out the words around a question that may say what it's about, such as which fish. Clocks
// and gauges are left out, since no choice could be finished if each of their ticks discarded it.
import unicode
import ./texts { has_letter, is_word }

// A number after one of these says what a question is about. Any other is taken for a reading.
const subject_words: List<Text> = [
  "fish", "no", "nr", "number", "tag", "record", "entry", "hook", "box",
]

// Whole words, which match whatever their case.
pub type Words { folded: List<Text> = [] }

pub fn Words.new() -> Words { Words {} }

// Reads a list such as "tub,string".
pub fn Words.parse(text: Str) -> Words? {
  if not text.split(',').all(is_word) { return none }
  Words { folded: text.split(',').map(entry => unicode.fold_simple(entry)) }
}

// A word of a line may have a sign joined to it, as in "GPS#" or "'Wind'".
fn Words.has(self, word: Str) -> Bool {
  @folded.any(entry => word.replace("°", "'").trim_chars(word_marks) == entry)
}

pub fn Words.has_one_in(self, line: Str) -> Bool {
  words_and_numbers(unicode.fold_simple(line)).any(word => @has(word))
}

const word_marks = ascii_set("#%'")

// The words of the questions that are learned for each species, and of those that ask for it.
pub data Learning { following: Words, leading: Words }

// What the owner has said about this log's words.
pub data Vocabulary {
  subjects: Words = Words(),
  ignored: Words = Words(),
  learning: Learning? = none,
}

// The words and numbers that count, up to any word that's ignored.
pub fn Vocabulary.words_in(self, line: Str) -> List<Text> {
  var words = @telling_words(line)
  if words.find_where(word => @ignored.has(word)) is some(at) { words.truncate(at) }
  words
}

// Numbers such as the 12 in "Fish 12", even if they follow a word that's ignored.
pub fn Vocabulary.serials_in(self, line: Str) -> List<Text> {
  @telling_words(line).filter(is_number)
}

fn Vocabulary.telling_words(self, line: Str) -> List<Text> {
  words = words_and_numbers(unicode.fold_simple(line))
  var telling = List<Text>()
  for at, word in words {
    is_serial = is_number(word) and not has_time(word) and at > 0 and @is_subject(words[at - 1])
    if has_letter(word) or is_serial { telling.push(word) }
  }

  telling
}

fn Vocabulary.is_subject(self, word: Str) -> Bool {
  word.ends_with("#") or subject_words.has(word) or @subjects.has(word)
}

pub fn is_number(word: Str) -> Bool { word.get(0) is some('0'..='9') }

pub fn has_time(word: Str) -> Bool {
  any at in 2..word.size {
    word[at - 2].is_digit() and word[at - 1] == ':' and word[at].is_digit()
  }
}

type Class = word | number | other

fn class_of(char: Char) -> Class {
  if unicode.is_letter(char) or char is '#' | '°' | '%' | '\'' { return :word }
  if char is '0'..='9' | '.' | ',' | ':' { :number } else { :other }
}

const number_marks = ascii_set(".,:")

// Splits "62.1N, #12:" into "62.1", "N", "#" and "12".
fn words_and_numbers(line: Str) -> List<Text> {
  var words = List<Text>()
  for run in line.char_list().chunks_by(class_of) {
    var text = ""
    for char in run { text.push_char(char) }
    word = text.trim_chars(number_marks)
    if class_of(run[0]) is not :other and not word.is_empty() { words.push(word) }
  }

  words
}
