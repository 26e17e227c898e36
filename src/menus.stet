// Finds the options in a catch log's menus and questions.
import ./brackets
import ./texts { has_letter, is_digits }

// `key` is what a keyboard user would type for the option. `columns` are the rest of its row, up to
// the next option.
pub data Option { key: Text, label: Text, columns: List<Text> = [], is_way_out: Bool = false }

// The key goes first, where it can't be cut off.
pub fn keyed(key: Str, label: Str) -> Text {
  mark = if key == "" { "Enter) " } else { "{key}) " }
  "{mark}{label.trim_prefix(mark)}"
}

const gap = "  "

// Reads a line such as "1) Cod   2) Ling". Returns nothing unless it begins with an option.
pub fn options_in_line(line: Str) -> List<Option> {
  row = cells(line)
  var options = List<Option>(), at = 0
  while row.get(at) is some(cell) {
    var option = option_in(cell, row[0])
    at += 1

    // A key by itself takes the next cell as its label. If that's an option, the key was a tally.
    if edit option is some(found) and found.label.is_empty() and row.get(at) is some(next) {
      if option_in(next, row[0]) is none
          or (is_digits(next) and not is_between_options(row, at - 1)) {
        found.label = next
        at += 1
      }
    }

    if option is some(found) and not found.label.is_empty() {
      options.push(found)
    } else if edit options.last() is some(last) {
      last.label.add(gap + cell)
    } else if option is none {
      return []
    }
  }

  options.flat_map(split_run).map(split_columns)
}

// Whether every line is a row of options, whose keys count on from each row to the next.
pub fn is_one_list(lines: [Text]) -> Bool {
  rows = lines.map(line => options_in_line(line))
  every at in 1..rows.size {
    rows[at - 1].last() is some(last)
      and rows[at].first() is some(next)
      and is_next_key(last.key, next.key)
  }
}

fn is_next_key(key: Str, next: Str) -> Bool {
  if key.size == 1 and next.size == 1 { return Int(key[0]) + 1 == next[0] }
  key.to_int()?.checked_add(1) is some(number) and next.to_int() == number
}

// Like the 12 in "7  Cod  12  8  Ling".
fn is_between_options(row: [Text], at: Size) -> Bool {
  0 < at < row.size - 2 and [row[at - 1], row[at + 2]].all(cell => has_letter(cell))
}

fn split_columns(option: Option) -> Option {
  parts = option.label.trim().split_text(gap).map(part => copy part)
  Option { key: option.key, label: parts[0], columns: parts[1..] }
}

const number_marks = ascii_set("([ ])")

// A number by itself, or in brackets, is only a key if the row's first is written that way too.
fn option_in(cell: Str, first: Str) -> Option? {
  is_tally = if cell[0] is '(' | '[' {
    cell[0] != first[0] and is_digits(cell.trim_chars(number_marks))
  } else {
    is_digits(cell) and not is_digits(first)
  }

  if is_tally { none } else { option_at_start(cell) }
}

// Columns are set apart by two spaces or a border.
fn cells(line: Str) -> List<Text> {
  var spaced: Text = line
  for border in ["|", "│", "┃", "║"] { spaced = spaced.replace(border, gap) }
  while spaced.contains("  - ") { spaced = spaced.replace("  - ", " - ") }
  var found = List<Text>()
  for cell in spaced.split_text(gap).map(cell => cell.trim()).filter(cell => not cell.is_empty()) {
    // The padding in "Cod [  7]" isn't a gap.
    closes = cell.find_in(brackets.marks) == cell.size - 1 and cell[cell.size - 1] is ')' | ']'
    if closes and edit found.last() is some(last) and brackets.is_open(last) {
      last.add(" {cell}")
    } else {
      found.push(cell)
    }
  }

  found
}

// The ways to mark a key. Some are too common in prose to be trusted with a code, as in "GPS:
// lost".
table Marker  | opening: Str | closing: Str | allows_code: Bool {
  parentheses | "("          | ")"          | true
  brackets    | "["          | "]"          | true
  parenthesis | ""           | ")"          | true
  dash        | ""           | " - "        | true
  spaced_sign | ""           | " = "        | true
  equals_sign | ""           | "="          | true
  period      | ""           | ". "         | false
  colon       | ""           | ": "         | false
}

fn option_at_start(cell: Str) -> Option? {
  if is_digits(cell) { return Option { key: cell, label: "" } }
  padded = "{cell} "
  for marker in Marker.all {
    inside = padded.strip_prefix(marker.opening) else continue
    (key, some(rest)) = inside.cut_text(marker.closing) else continue
    if not (is_short_key(key.trim()) or (marker.allows_code and is_code(key))) { continue }

    // In "[A]dd", the key is part of the label.
    is_joined = not is_digits(key) and rest.get(0) is some('a'..='z') and marker.opening != ""
    return Option {
      key: key.trim(),
      label: if is_joined { key + rest.trim() } else { rest.trim() },
    }
  }

  none
}

fn is_short_key(text: Str) -> Bool {
  is_digits(text) or (text.char_count() == 1 and (has_letter(text) or "?*+#".contains(text)))
}

// Such as a species' code, COD.
fn is_code(text: Str) -> Bool {
  2 <= text.size <= 4 and text.bytes.all(byte => byte is 'A'..='Z' | '0'..='9')
}

// Splits "1) Cod 2) Ling", where only the next number shows that another option begins.
fn split_run(first: Option) -> List<Option> {
  var options: List<Option> = [first]
  while edit options.last() is some(last) and last.key.to_int()?.checked_add(1) is some(next) {
    (label, rest) = brackets.cut_outside(last.label, " {next}) ") else break
    option = Option { key: "{next}", label: rest }
    last.label = copy label
    options.push(option)
  }

  options
}

// Reads the options that a question lists itself.
pub fn options_in_question(question: Str) -> List<Option> {
  for aside in reverse brackets.asides(question) {
    listed = listed_options(aside)
    if listed.size >= 2 { return listed }
  }

  hotkeys = question.words()
    .filter(word => word.starts_with("(") or word.starts_with("["))
    .filter_map(word => option_at_start(word.trim_chars(punctuation)))
    .filter(option => has_letter(option.label))
  if hotkeys.size >= 2 { hotkeys } else { [] }
}

const punctuation = ascii_set(",.?:>")
const separators = ascii_set("/|,")

// Reads "y/n", "A, B, C" or "1=large, 2=small".
fn listed_options(aside: Str) -> List<Option> {
  var options = List<Option>()
  for part in aside.split_in(separators) {
    word = part.trim()
    is_key =
      is_short_key(word) or is_code(word) or (not aside.has(',') and word.words().count() == 1)
    if is_key {
      options.push(Option { key: word, label: word })
    } else {
      options.push(option_at_start(word) else return [])
    }
  }

  options
}
