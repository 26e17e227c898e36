// Tells when a question is being asked again, so that it can keep a menu that was printed once.
part of prompts

import ./totals { name_of }

// The options in the menu's rows, which the question doesn't name itself.
fn Prompt.printed_options(self) -> List<Option> {
  listed = listed_in(@question.caption())
  @options().filter(option => is_printed(option, listed))
}

pub fn Prompt.has_printed_menu(self) -> Bool {
  listed = listed_in(@question.caption())
  @options().any(option => is_printed(option, listed))
}

fn is_printed(option: Option, listed: [Option]) -> Bool {
  not option.is_way_out and not listed.has(option)
}

// Whether the question's range or choices show that it's about its menu, which may otherwise be a
// report.
pub fn Prompt.points_to_menu(self) -> Bool {
  // `parse` has already judged a question that isn't above a bare ">".
  stated = stated_kind(@question.wording())
  stated is not none and (not @question.is_below_menu() or refers_to_menu(stated, @options()))
}

pub fn Prompt.falls_short_of_range(self) -> Bool {
  not refers_to_menu(stated_kind(@question.caption()), @options())
}

// Whether each row only tells of one of the earlier menu's options, as "1. Cod 4.5 kg" does.
pub fn Prompt.is_report_on(self, earlier: Prompt) -> Bool {
  names = Set.of(earlier.printed_options().map(option => name_of(option.label)))
  @printed_options().all(row => {
    told = name_of(row.label)
    not names.has(told)
      and told.find_in(digits) is not none
      and names.any(name => told.contains(name))
  })
}

// Whether `later` differs from `earlier`, which had this menu, only in its default, its ways out or
// numbers other than its range.
pub fn Prompt.is_asked_again(self, earlier: Str, later: Str) -> Bool {
  if later == earlier { return true }

  (first, second) =
    (without_menu(Question { line: earlier }), without_menu(Question { line: later }))
  first.question.topic() == second.question.topic()
    and accepts_same(first.kind, second.kind)
    and first.is_filled_in() == second.is_filled_in()
    and @remarks_in(earlier) == @remarks_in(later)
}

// A capital may mark the default, as in "[y/N]".
fn accepts_same(earlier: Kind, later: Kind) -> Bool {
  match (earlier, later) {
    (:menu(before), :menu(after)) =>
      before.size == after.size and after.all(option => has_key(before, option.key))
    (:unclear, :open) => true
    else => earlier == later
  }
}

// The words in parentheses that may make it another question, as in "Grade (wet fish):".
fn Prompt.remarks_in(self, question: Str) -> List<Text> {
  rest = ways_out.without(question)
  menus.asides(rest)
    .filter(aside => not rest.contains("[{aside}]"))
    .flat_map(aside => aside.split(',').map(part => copy part))
    .filter(part => part.find_in(digits) is none and not @is_default(part))
    .flat_map(part => lower_words(part))
}

fn Prompt.is_default(self, remark: Str) -> Bool {
  words = lower_words(remark)
  words.any(word => word is "default" or word is "enter") or @options().any(option => {
    name = lower_words(name_of(option.label))
    not name.is_empty() and name.all(word => words.has(word))
  })
}

pub fn Prompt.shares_option_with(self, other: Prompt) -> Bool {
  names = Set.of(other.printed_options().map(option => name_of(option.label)))
  @printed_options().any(option => names.has(name_of(option.label)))
}

// Whether the lines have all of the menu's rows.
pub fn Prompt.is_printed_in(self, lines: [Text]) -> Bool {
  shown = rows_of(lines).flat_map(row => row)
  @printed_options().all(option => shown.has(option))
}

// This prompt, as it would be read if the earlier one's menu had been printed again.
pub fn Prompt.with_menu_of(self, earlier: Prompt) -> Prompt {
  question = @question.as_repeat_of(earlier.question)
  options = with_listed(earlier.printed_options(), question.caption())
  Prompt { heading: earlier.heading, question, kind: :menu(options), role: @role }.with_ways_out()
}
