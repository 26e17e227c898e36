// What the log printed for one prompt, and the last list in it. Whether that list is the question's
// menu is for menu_rules.stet to say.
import ./contexts { Vocabulary }
import ./menus { Option }
import ./texts { has_letter }
import ./ways_out

// `line` is the last, and is empty if the list has no question below it. The list's rows are those
// of `above` from `top` up to `end`.
pub data Passage { above: List<Text>, line: Text, options: List<Option>, top: Size, end: Size }

// `above` is what was printed between the previous question and the last `line`.
pub fn Passage.new(take above: List<Text>, line: Str) -> Passage {
  claim (result.above == old above and result.line == line)
    or (result.above == old above + [line] and result.line == "")

  // No option in the list's rows is lost.
  claim {
    listed = rows_of(result.above)
    result.options == listed[menu_top(result.above, listed)..].flat_map(row => row)
  }

  ends_in_row = is_menu_row(line)
  if ends_in_row { above.push(line) }
  rows = rows_of(above)
  top = menu_top(above, rows)
  Passage {
    line: if ends_in_row { "" } else { line },
    options: rows[top..].flat_map(row => row),
    top,
    end: (rows.find_last_where(row => not row.is_empty()) else -1) + 1,
    above,
  }
}

// The nearest words above the list, without any clock or gauge that ticks there.
pub fn Passage.heading(self, vocabulary: Vocabulary) -> Text {
  title = @above[..@top].last_where(text => vocabulary.words_in(text).any(has_letter)) else ""
  vocabulary.words_in(title).join(" ")
}

pub fn Passage.below_list(self) -> [Text] { @above[@end..] }

// A menu may end with no question. But "2. Weight:" is a question, though it looks like an option.
fn is_menu_row(line: Str) -> Bool {
  listed = menus.options_in_line(line).size
  listed > 1 or (listed == 1 and ways_out.without(line).bytes.last() is not some('?' | ':' | '>'))
}

pub fn rows_of(lines: [Text]) -> List<List<Option>> {
  lines.map(line => menus.options_in_line(line))
}

// This many lines of prose, such as a section's title or a warning, may interrupt a menu.
const max_gap = 2

// Returns the line on which the last menu begins, given the options in each. It works upward a
// block at a time, and stops at one that repeats a key, which belongs to a report or an earlier
// menu.
fn menu_top(lines: [Text], rows: [List<Option>]) -> Size {
  require rows.size == lines.size
  claim result <= rows.size

  // It leaves out options that are within two lines of the menu only if their block repeats a key.
  claim every last in max(result - 3, 0)..result {
    if not rows[last].is_empty() and is_prose(rows, last + 1, result) {
      any clash in 0..=last {
        is_block(rows, clash, last + 1)
          and any option in rows[clash] { has_row_with(rows, result, option.key) }
      }
    }
  }

  var keys = Set<Text>(), top = lines.size, end = lines.size, gap = 0
  while end > 0 and gap <= max_gap {
    invariant 0 <= end <= top <= rows.size and gap <= top - end and is_prose(rows, end, top)
    invariant every key in keys { has_row_with(rows, top, key) }

    if rows[end - 1].is_empty() {
      if has_letter(lines[end - 1]) { gap += 1 }
      end -= 1
      continue
    }

    start = (rows[..end].find_last_where(row => row.is_empty()) else -1) + 1
    block = rows[start..end].flat_map(row => row)
    if block.any(option => keys.has(option.key)) { break }
    keys.extend(block.map(option => option.key))
    top = start
    end = start
    gap = 0
  }

  top
}

spec fn is_prose(rows: [List<Option>], start: Int, end: Int) -> Bool {
  every at, row in rows {
    if start <= at < end { row.is_empty() }
  }
}

spec fn is_block(rows: [List<Option>], start: Int, end: Int) -> Bool {
  every at, row in rows {
    if start <= at < end { not row.is_empty() }
  }
}

spec fn has_row_with(rows: [List<Option>], top: Int, key: Str) -> Bool {
  any at, row in rows {
    at >= top and any option in row { option.key == key }
  }
}
