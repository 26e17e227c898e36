// Tells a running total, as in "Cod: 12", from the name of the option that it stands beside.
import unicode
import ./brackets
import ./texts { has_digit, has_letter }

// What an option is known by, for its path and for learning.
pub fn name_of(label: Str) -> Text { unicode.lower(without_totals(label)) }

pub fn without_totals(label: Str) -> Text {
  without_last_total(brackets.without_innermost(label, is_total))
}

// The same for an option's further columns. Only the last that has a number can be a total by
// itself.
pub fn detail_of(columns: [Text]) -> Text {
  var words = columns.map(column => name_of(column))
  if columns.find_last_where(column => has_digit(column)) is some(at) and is_total(words[at]) {
    _ = words.remove(at)
  }

  words.filter(word => word != "").join(" ")
}

const number_bytes = ascii_set("0123456789.,")
const word_ends = ascii_set(" :=")
const signs = ascii_set("-+~x")

// One plain number, with or without words beside it. "2-4 kg", "7+ kg" and "< 2 kg" are sizes.
fn is_total(text: Str) -> Bool {
  if text.chars.any(char => char is '<' | '>' | '≤' | '≥') { return false }
  [word] = text.split_in(word_ends).filter(word => has_digit(word)) else return false
  number = word.trim_start_chars(signs)
  unit = number[number.skip(0, number_bytes)..]
  number[0].is_digit() and unit.chars.all(char => unicode.is_letter(char) or char is '%' | '.')
}

// What may lead from a name to its total.
const leads: List<Text> = [":", " - ", " – ", " — ", "..", ". ."]
const dots = ascii_set(". ")

// A lead is dropped even if nothing follows it, since a padded total falls in a column of its own.
fn without_last_total(label: Str) -> Text {
  padded = "{label} ".replace("…", "...").replace("··", "..").replace(".·", "..")
  lead = leads.min_by(lead => padded.cut_last_text(lead).1?.size else padded.size) else return label
  (name, some(tail)) = padded.cut_last_text(lead) else return label

  // "06:30", "Cod 2..4 kg" and "Cod (2 - 4 kg)" have no total.
  joins_digits = name.bytes.last()?.is_digit() == true and tail.get(0)?.is_digit() == true
  is_clock_or_range = joins_digits and (lead == ".." or (lead == ":" and not has_letter(name)))
  if is_clock_or_range or brackets.is_open(name) { return label }
  if tail.is_blank() or is_total(tail) { name.trim_end_chars(dots) } else { label }
}
