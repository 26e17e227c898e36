// Works out what a question accepts, from its words alone.
import ./brackets
import ./menus { Option }
import ./numbers { Range }
import ./texts { has_digit }
import ./ways_out

pub type Kind =
  | menu(List<Option>)
  | number(Range)
  | pause    // It only waits for Enter.
  | open     // It doesn't say what it accepts.
  | unclear  // It may not be a question at all.

pub fn kind_of(question: Str) -> Kind { stated_kind(question) else implied_kind(question) }

// What the question says that it accepts, in parentheses or brackets, or as its last words.
pub fn stated_kind(question: Str) -> Kind? {
  rest = ways_out.without(question)
  for aside in reverse brackets.asides(rest) {
    listed = menus.options_in_question("({aside})")
    has_sizes =
      listed.any(option => option.label != option.key and range_in(option.label) is not none)
    if not has_sizes and range_in(aside) is some(range) { return :number(range) }
    if not listed.is_empty() { break }
  }

  options = listed_in(question)
  if not options.is_empty() { return :menu(options) }

  // With more words after it, a range may be a size, as in "Grade for cod 2-4 kg:".
  :number(range) = implied_kind(rest) else return none
  last = try rest.trim_end_chars(question_ends).trim_end().bytes.last()
  if last.is_digit() { :number(range) } else { none }
}

// What its wording suggests, if it states nothing.
pub fn implied_kind(question: Str) -> Kind {
  rest = ways_out.without(question)
  lower = rest.lower_ascii()
  if ["press enter", "press return", "any key"].any(words => lower.contains(words)) {
    return :pause
  }

  is_question = (question.bytes.last() is some(last) and question_ends.has(last))
    or lower.words().first() is some("enter" | "type" | "choose" | "select")
  if not is_question { return :unclear }
  if range_in(rest) is some(range) { :number(range) } else { :open }
}

pub fn listed_in(question: Str) -> List<Option> {
  menus.options_in_question(ways_out.without(question))
}

pub const question_ends = ascii_set("?:>)]=")

const number_bytes = ascii_set("0123456789.")

// Finds a range such as "1-99", "0.5..60", "-2 to 12" or "between 1 and 5".
pub fn range_in(text: Str) -> Range? {
  var line: Text = text
  for link in ["..", "–", " - ", " to ", " and "] { line = line.replace(link, "-") }
  line.words().filter_map(word => range_of(word.trim_chars(punctuation))).last()
}

const punctuation = ascii_set("()[],;:?>=")

fn range_of(word: Str) -> Range? {
  low_end = word.skip(if word.starts_with("-") { 1 } else { 0 }, number_bytes)
  rest = try word[low_end..].strip_prefix("-")
  high_end = rest.skip(if rest.starts_with("-") { 1 } else { 0 }, number_bytes)

  // A unit may follow, but not the rest of a date.
  if has_digit(rest[high_end..]) { return none }
  Range.between(try numbers.parse(word[..low_end]), try numbers.parse(rest[..high_end]))
}
