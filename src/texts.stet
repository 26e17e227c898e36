// Small tests of text, and its words. A letter is of any script, and a digit is from 0 to 9.
import unicode

pub fn has_letter(text: Str) -> Bool { text.chars.any(char => unicode.is_letter(char)) }

pub fn is_word(text: Str) -> Bool {
  text != "" and text.chars.all(char => unicode.is_letter(char))
}

// Its runs of letters, in lower case.
pub fn lower_words(text: Str) -> List<Text> {
  var letters = ""
  for char in unicode.lower(text).chars {
    letters.push_char(if unicode.is_letter(char) { char } else { ' ' })
  }

  letters.words().map(word => copy word)
}

pub fn is_digits(text: Str) -> Bool {
  not text.is_empty() and text.bytes.all(byte => byte.is_digit())
}

const digits = ascii_set("0123456789")

pub fn has_digit(text: Str) -> Bool { text.find_in(digits) is not none }
