// Decides which menu a question gets.
import ./contexts { Vocabulary }
import ./kinds { Kind, digits, listed_in, stated_kind }
import ./menus { Option }
import ./passages { Passage }
import ./prompts { Prompt, has_key }
import ./questions { Question, lower_words, topic_of }
import ./totals { name_of }
import ./ways_out

// Reads a prompt from what was printed for it. `had_menus` is the topics of the questions that have
// had a menu.
pub fn prompt_in(passage: Passage, vocabulary: Vocabulary, had_menus: [Text]) -> Prompt {
  // No option in a list's rows is lost, unless the question is about something else.
  claim if is_about_list(passage, had_menus) { result.offers_all(passage.options) }

  // Nor is one that the question lists, though a row may have its key in the other case.
  claim if result.kind is :menu(offered) and result.question.caption() == passage.line {
    every option in listed_in(passage.line) { has_key(offered, option.key) }
  }

  // Nor is a way out.
  claim if result.kind is :menu(offered) {
    every way_out in result.ways_out() { has_key(offered, way_out.key) }
  }

  prompt = if not passage.options.is_empty() and is_about_list(passage, had_menus) {
    question = Question.read(passage.below_list(), passage.line, :below_menu)
    Prompt.with_menu(passage.heading(vocabulary), question, passage.options)
  } else {
    Prompt.without_menu(Question.read(passage.above, passage.line, :by_itself))
  }

  prompt.with_ways_out()
}

// A question that has had a menu may keep its range when options close, so the list needn't fit it.
fn is_about_list(passage: Passage, had_menus: [Text]) -> Bool {
  stated = stated_kind(passage.line)
  if fits(stated, passage.options) { return true }
  some(:number(range)) = stated else return false

  // What looks like a row may be the question, as in "2. Weight:" / "(1-40) >", so any line may
  // ask.
  lead_in = Question.read(passage.above, passage.line, :below_menu).lead_in
  had_menus.has(topic_of(lead_in?.text else passage.line))
    and passage.options.any(option => range.writes(option.key))
}

// "Species (1-12):" fits a list from 1 to 12, but "Save? (y/n)" doesn't fit a numbered report. A
// question that states neither a range nor choices fits any list.
fn fits(stated: Kind?, options: [Option]) -> Bool {
  match stated {
    some(:number(range)) =>
      has_key(options, range.text_at(0)) and has_key(options, range.text_at(range.count() - 1))
    some(:menu(listed)) => listed.any(option => has_key(options, option.key))
    else => true
  }
}

// Whether its list is only its menu because the question has had one.
pub fn falls_short_of_range(prompt: Prompt) -> Bool {
  not fits(stated_kind(prompt.question.caption()), prompt.options())
}

// Whether the question's range or choices show that it's about its menu, which may otherwise be a
// report.
pub fn points_to_menu(prompt: Prompt) -> Bool {
  // `is_about_list` has already judged all but a lead-in below the menu.
  stated = stated_kind(prompt.question.wording())
  stated is not none and (not prompt.question.is_below_menu() or fits(stated, prompt.options()))
}

// Whether each row only tells of one of the earlier menu's options, as "1. Cod 4.5 kg" does.
pub fn is_report_on(prompt: Prompt, earlier: Prompt) -> Bool {
  names = printed_names(earlier)
  prompt.printed_options().all(row => {
    told = name_of(row.label)
    not names.has(told)
      and told.find_in(digits) is not none
      and names.any(name => told.contains(name))
  })
}

pub fn share_an_option(one: Prompt, other: Prompt) -> Bool {
  names = printed_names(other)
  one.printed_options().any(option => names.has(name_of(option.label)))
}

fn printed_names(prompt: Prompt) -> Set<Text> {
  Set.of(prompt.printed_options().map(option => name_of(option.label)))
}

// Whether the lines have all of the menu's rows.
pub fn is_printed_in(prompt: Prompt, lines: [Text]) -> Bool {
  shown = passages.rows_of(lines).flat_map(row => row)
  prompt.printed_options().all(option => shown.has(option))
}

// The prompt as it would be read if the earlier one's menu had been printed again.
pub fn with_menu_of(prompt: Prompt, earlier: Prompt) -> Prompt {
  question = prompt.question.as_repeat_of(earlier.question)
  Prompt.with_menu(earlier.heading, question, earlier.printed_options()).with_ways_out()
}

// Whether `later` differs from `earlier`, which had these options, only in its default, its ways
// out or numbers other than its range.
pub fn is_asked_again(earlier: Str, later: Str, options: [Option]) -> Bool {
  if later == earlier { return true }

  first = Prompt.without_menu(Question { line: earlier })
  second = Prompt.without_menu(Question { line: later })
  topic_of(earlier) == topic_of(later)
    and accepts_same(first.kind, second.kind)
    and first.is_filled_in() == second.is_filled_in()
    and remarks_in(earlier, options) == remarks_in(later, options)
}

// A capital may mark the default, as in "[y/N]".
fn accepts_same(earlier: Kind, later: Kind) -> Bool {
  match (earlier, later) {
    (:menu(before), :menu(after)) =>
      before.size == after.size and after.all(option => has_key(before, option.key))
    (:unclear, :open) => true
    else => earlier == later
  }
}

// The words in parentheses that may make it another question, as in "Grade (wet fish):".
fn remarks_in(question: Str, options: [Option]) -> List<Text> {
  rest = ways_out.without(question)
  menus.asides(rest)
    .filter(aside => not rest.contains("[{aside}]"))
    .flat_map(aside => aside.split(',').map(part => copy part))
    .filter(part => part.find_in(digits) is none and not is_default(part, options))
    .flat_map(part => lower_words(part))
}

fn is_default(remark: Str, options: [Option]) -> Bool {
  words = lower_words(remark)
  words.any(word => word is "default" or word is "enter") or options.any(option => {
    name = lower_words(name_of(option.label))
    not name.is_empty() and name.all(word => words.has(word))
  })
}
