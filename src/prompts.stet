// Works out what a catch log is asking, from the text that it has printed.
part repeats

import ./contexts { Vocabulary }
import ./kinds { Kind, digits, listed_in, question_ends, range_in, stated_kind }
import ./menus { Option }
import ./questions { Question, lower_words }
import ./ways_out

// What a question has to do with the species.
pub type Role =
  | leads    // Its answer is the species.
  | follows  // It's learned for each species.
  | neither
  | unknown  // The owner hasn't said which questions are which.

pub data Prompt {
  // The words above a menu, without any clock or gauge that ticks there.
  heading: Text = "",
  question: Question,
  kind: Kind,
  role: Role = :unknown,
}

pub fn Prompt.options(self) -> [Option] {
  if @kind is :menu(options) { options } else { [] }
}

pub fn Prompt.ways_out(self) -> List<Option> { ways_out.named_in(@question.wording()) }

pub fn Prompt.has_way_out(self, key: Str) -> Bool { has_key(@ways_out(), key) }

// `above` is what was printed between the previous question and the last `line`. `had_menus` is the
// topics of the questions that have had a menu.
pub fn parse(
  above: [Text],
  line: Str,
  vocabulary: Vocabulary = Vocabulary {},
  had_menus: [Text] = [],
) -> Prompt {
  claim result == asking(above, line, vocabulary, had_menus).with_ways_out()
    or result == asking(above + [line], "", vocabulary, had_menus).with_ways_out()

  prompt = if is_menu_row(line) {
    asking(above + [line], "", vocabulary, had_menus)
  } else {
    asking(above, line, vocabulary, had_menus)
  }

  prompt.with_ways_out()
}

// At a menu, each is one more option, unless its key is there already.
fn Prompt.with_ways_out(self) -> Prompt {
  claim result.offers_all(@options())
  claim if @kind is :menu(_) {
    every way_out in @ways_out() { has_key(result.options(), way_out.key) }
  } else {
    result == self
  }

  :menu(options) = @kind else return self
  extras = @ways_out().filter(way_out => not has_key(options, way_out.key))
  Prompt { ..self, kind: :menu(options + extras) }
}

spec fn Prompt.offers_all(self, wanted: [Option]) -> Bool {
  every option in wanted { @kind is :menu(options) and options.has(option) }
}

// A menu may end with no question. But "2. Weight:" is a question, though it looks like an option.
fn is_menu_row(line: Str) -> Bool {
  listed = menus.options_in_line(line).size
  listed > 1 or (listed == 1 and ways_out.without(line).bytes.last() is not some('?' | ':' | '>'))
}

// The prompt without its ways out, once `parse` has decided whether the last line is a question.
fn asking(above: [Text], line: Str, vocabulary: Vocabulary, had_menus: [Text]) -> Prompt {
  // No option in a menu's rows is lost, unless the question is about something else.
  claim {
    listed = rows_of(above)
    menu = listed[menu_top(above, listed)..].flat_map(row => row)
    had_menu = has_had_menu(above, line, had_menus)
    if refers_to_menu(stated_kind(line), menu, had_menu) { result.offers_all(menu) }
  }

  // Nor is one that the question lists, though a row may have its key in the other case.
  claim if result.kind is :menu(offered) and result.question.caption() == line {
    every option in listed_in(line) { has_key(offered, option.key) }
  }

  rows = rows_of(above)
  top = menu_top(above, rows)
  options = rows[top..].flat_map(row => row)
  had_menu = has_had_menu(above, line, had_menus)
  if options.is_empty() or not refers_to_menu(stated_kind(line), options, had_menu) {
    return without_menu(Question.read(above, line, :by_itself))
  }

  title = above[..top].last_where(text => vocabulary.words_in(text).any(menus.has_letter)) else ""
  below = above[(rows.find_last_where(row => not row.is_empty()) else -1) + 1..]
  Prompt {
    heading: vocabulary.words_in(title).join(" "),
    question: Question.read(below, line, :below_menu),
    kind: :menu(with_listed(options, line)),
  }
}

// What looks like a row may be the question, as in "2. Weight:" / "(1-40) >", so any line may ask.
fn has_had_menu(above: [Text], line: Str, had_menus: [Text]) -> Bool {
  asking_line = Question.read(above, line, :below_menu).lead_in?.text else line
  had_menus.has(questions.topic_of(asking_line))
}

fn rows_of(lines: [Text]) -> List<List<Option>> { lines.map(line => menus.options_in_line(line)) }

fn with_listed(options: [Option], question: Str) -> List<Option> {
  options + listed_in(question).filter(extra => not has_key(options, extra.key))
}

fn without_menu(question: Question) -> Prompt {
  Prompt { question, kind: kinds.kind_of(question.caption()) }
}

pub fn Prompt.with_role(take self, vocabulary: Vocabulary) -> Prompt {
  learning = vocabulary.learning else return self
  words = outside_brackets(@question.wording())
  @role = if learning.following.has_one_in(words) {
    :follows
  } else if learning.leading.has_one_in(words) {
    :leads
  } else {
    :neither
  }

  self
}

// Unlike a topic, whose form is saved, this allows for brackets inside brackets.
fn outside_brackets(text: Str) -> Text {
  var outside = "", depth = 0
  for char in text.chars {
    if char is '(' | '[' { depth += 1 }
    outside.push_char(if depth == 0 { char } else { ' ' })
    if char is ')' | ']' and depth > 0 { depth -= 1 }
  }

  outside
}

pub fn Prompt.names_secret(self) -> Bool {
  lower_words(@question.wording()).any(word => word is "pin" | "password" | "passcode")
}

// It goes by the question alone, since an open one is still open when it has stars in its field,
// or happens to stand below a numbered list.
pub fn Prompt.asks_for_secret(self) -> Bool {
  @kind is not :number(_)
    and @names_secret()
    and kinds.kind_of(@question.caption()) is not :menu(_) | :number(_)
}

// Whether the line is a row of this prompt's menu.
pub fn Prompt.has_row(self, line: Str) -> Bool {
  :menu(options) = @kind else return false
  first = menus.options_in_line(line).first() else return false
  options.any(option => option.key == first.key and option.label == first.label)
}

pub fn Prompt.has_option(self, key: Str) -> Bool {
  @kind is :menu(options) and has_key(options, key)
}

const signed_number_bytes = ascii_set("-0123456789.")

// Whether an answer, or the start of one, already stands after the question.
pub fn Prompt.is_filled_in(self) -> Bool {
  caption = @question.caption()
  end = caption.bytes.find_last_where(byte => question_ends.has(byte)) else return false
  field = caption[end + 1..].trim()
  if field.is_empty() or range_in(field) is not none { return false }

  if @ways_out().any(way_out => way_out.key == field) { return true }

  // A question may itself end in dots, a dash or a time.
  is_set_off = caption[end] is not ')' | ']' and caption[end + 1] == ' '
  is_time = caption.words().last() is some(word) and contexts.has_time(word)
  match @kind {
    :number(_) => field.bytes.all(byte => signed_number_bytes.has(byte))
      and (is_set_off or (field.find_in(digits) is not none and not is_time))
    :menu(options) => options.any(option => option.key.starts_with(field))
    :open => is_set_off
    :pause | :unclear => false
  }
}

fn has_key(options: [Option], key: Str) -> Bool {
  options.any(option => option.key.equals_no_case_ascii(key))
}

// This many lines of prose, such as a section's title or a warning, may interrupt a menu.
const max_gap = 2

// Returns the line on which the last menu begins, given the options in each. It works upward a
// block at a time, and stops at one that repeats a key, which belongs to a report or an earlier
// menu.
fn menu_top(lines: [Text], rows: [List<Option>]) -> Size {
  require rows.size == lines.size
  claim result <= rows.size

  // It leaves out options that are within two lines of the menu only if their block repeats a key.
  claim every last in max(result - 3, 0)..result {
    if not rows[last].is_empty() and is_prose(rows, last + 1, result) {
      any clash in 0..=last {
        is_block(rows, clash, last + 1)
          and any option in rows[clash] { has_row_with(rows, result, option.key) }
      }
    }
  }

  var keys = Set<Text>(), top = lines.size, end = lines.size, gap = 0
  while end > 0 and gap <= max_gap {
    invariant 0 <= end <= top <= rows.size and gap <= top - end and is_prose(rows, end, top)
    invariant every key in keys { has_row_with(rows, top, key) }

    if rows[end - 1].is_empty() {
      if menus.has_letter(lines[end - 1]) { gap += 1 }
      end -= 1
      continue
    }

    start = (rows[..end].find_last_where(row => row.is_empty()) else -1) + 1
    block = rows[start..end].flat_map(row => row)
    if block.any(option => keys.has(option.key)) { break }
    keys.extend(block.map(option => option.key))
    top = start
    end = start
    gap = 0
  }

  top
}

spec fn is_prose(rows: [List<Option>], start: Int, end: Int) -> Bool {
  every at, row in rows {
    if start <= at < end { row.is_empty() }
  }
}

spec fn is_block(rows: [List<Option>], start: Int, end: Int) -> Bool {
  every at, row in rows {
    if start <= at < end { not row.is_empty() }
  }
}

spec fn has_row_with(rows: [List<Option>], top: Int, key: Str) -> Bool {
  any at, row in rows {
    at >= top and any option in row { option.key == key }
  }
}

// "Species (1-12):" is about the menu above it, but "Save? (y/n)" below a numbered report isn't.
// A question that has had a menu may keep its range when options close.
fn refers_to_menu(stated: Kind?, options: [Option], had_menu: Bool = false) -> Bool {
  match stated {
    some(:number(range)) => (has_key(options, range.text_at(0))
        and has_key(options, range.text_at(range.count() - 1)))
      or (had_menu and options.any(option => range.writes(option.key)))
    some(:menu(listed)) => listed.any(option => has_key(options, option.key))
    else => true
  }
}
