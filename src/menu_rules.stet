// Decides which menu a question gets. The first of these rules that applies wins.
// 1. The list that's printed above it, if the question fits that list.
// 2. That list too, if the question has had a menu and its range has one of the list's keys. But if
//    the list only reports on the options of a menu that's kept for it, it gets that menu.
// 3. A menu that's kept from when it was asked before.
// `prompt_in` judges the printed list, and then `KeptMenus.complete` may put in a kept menu.
import ./brackets
import ./contexts { Vocabulary }
import ./kinds { Kind, listed_in, stated_kind }
import ./menus { Option }
import ./passages { Passage }
import ./prompts { Prompt, has_key }
import ./questions { Question, topic_of }
import ./screens { Line, Screen }
import ./sightings { Sighting, context_rows }
import ./texts { has_digit, has_letter, lower_words }
import ./totals { name_of }
import ./ways_out

// Reads a prompt from what was printed for it. `had_menus` is the topics of the questions that have
// had a menu.
pub fn prompt_in(passage: Passage, vocabulary: Vocabulary, had_menus: [Text]) -> Prompt {
  // No option in a list's rows is lost, unless the question is about something else.
  claim if is_about_list(passage, had_menus) { result.offers_all(passage.options) }

  // Nor is one that the question lists, though a row may have its key in the other case.
  claim if result.kind is :menu(offered) and result.question.caption() == passage.line {
    every option in listed_in(passage.line) { has_key(offered, option.key) }
  }

  // Nor is a way out.
  claim if result.kind is :menu(offered) {
    every way_out in result.ways_out() { has_key(offered, way_out.key) }
  }

  prompt = if not passage.options.is_empty() and is_about_list(passage, had_menus) {
    question = Question.read(passage.below_list(), passage.line, :below_menu)
    Prompt.with_menu(passage.heading(vocabulary), question, passage.options)
  } else {
    Prompt.without_menu(Question.read(passage.above, passage.line, :by_itself))
  }

  prompt.with_ways_out()
}

// A question that has had a menu may keep its range when options close, so the list needn't fit it.
fn is_about_list(passage: Passage, had_menus: [Text]) -> Bool {
  stated = stated_kind(passage.line)
  if fits(stated, passage.options) { return true }
  some(:number(range)) = stated else return false

  // What looks like a row may be the question, as in "2. Weight:" / "(1-40) >", so any line may
  // ask.
  lead_in = Question.read(passage.above, passage.line, :below_menu).lead_in
  had_menus.has(topic_of(lead_in?.text else passage.line))
    and passage.options.any(option => range.writes(option.key))
}

// "Species (1-12):" fits a list from 1 to 12, but "Save? (y/n)" doesn't fit a numbered report. A
// question that states neither a range nor choices fits any list.
fn fits(stated: Kind?, options: [Option]) -> Bool {
  match stated {
    some(:number(range)) =>
      has_key(options, range.text_at(0)) and has_key(options, range.text_at(range.count() - 1))
    some(:menu(listed)) => listed.any(option => has_key(options, option.key))
    else => true
  }
}

// More menus than a log asks about for one fish.
const menus_kept = 16

// The latest menus, oldest first. After a mistake, or for the next fish, a log may ask a question
// again without repeating its menu.
pub type KeptMenus { listings: List<Listing> = [] }

// A menu, and how its question is worded without it. `lines` are the last two that asked it, since
// the latest may be the very one that needs the menu.
data Listing { prompt: Prompt, wording: Text, lines: List<Line> = [] }

pub fn KeptMenus.new() -> KeptMenus { KeptMenus {} }

// Gives a prompt the menu that's kept for it, unless its own list wins. It stands at `line`, and
// `previous` is the question above it.
pub fn KeptMenus.complete(
  self,
  take prompt: Prompt,
  previous: read Sighting?,
  screen: Screen,
  line: Line,
) -> Prompt {
  caption = prompt.question.caption()
  has_list = prompt.has_printed_menu()
  if has_list and fits(stated_kind(caption), prompt.options()) { return prompt }

  earlier = @menu_for(caption, previous, screen, line) else return prompt
  if has_list and not is_report_on(prompt, earlier) { return prompt }

  question = prompt.question.as_repeat_of(earlier.question)
  Prompt.with_menu(earlier.heading, question, earlier.printed_options()).with_ways_out()
}

// A menu that was asked for in the very same words goes first, and otherwise the latest.
fn KeptMenus.menu_for(
  self,
  wording: Str,
  previous: read Sighting?,
  screen: Screen,
  line: Line,
) -> Prompt? {
  same = @listings.last_where(it => it.wording == wording and it.still_shows(screen, line))
  if same is some(listing) { return listing.prompt }

  if previous is some(last) and last.prompt.has_printed_menu() {
    asked = last.prompt.question
    if [asked.caption(), asked.wording()].any(
      it => is_asked_again(it, wording, last.prompt.options())
    ) {
      return last.prompt
    }
  }

  if topic_of(wording) == "" { return none }
  (try @listings.last_where(it => it.is_for(wording) and it.still_shows(screen, line))).prompt
}

fn Listing.is_for(self, wording: Str) -> Bool {
  is_asked_again(@wording, wording, @prompt.options())
}

// A long menu may have scrolled away, and a log may erase a question but leave its menu.
fn Listing.still_shows(self, screen: Screen, line: Line) -> Bool {
  if @lines.any(earlier => earlier.row < line.row and screen.is_standing(earlier)) { return true }

  in_view = passages.rows_of(screen.lines(screen.top_row(), line.row)).flat_map(row => row)
  @prompt.printed_options().all(option => in_view.has(option))
}

// Keeps the menu of a prompt that has been offered or chosen from, whose rows begin at `top`.
pub fn KeptMenus.note(edit self, seen: Sighting, screen: Screen, top: Int, is_chosen_from: Bool) {
  if not seen.prompt.has_printed_menu() { return }

  // A bare ">" doesn't say which question it is.
  above = screen.lines(max(top, seen.line.row - context_rows), seen.line.row)
  wording = seen.prompt.question.wording_without_menu(above)
  if not has_letter(wording) { return }

  var listing = Listing { prompt: seen.prompt, wording }, replaced = List<Line>()
  for at in reverse 0..@listings.size {
    if listing.replaces(@listings[at]) { replaced = @listings.remove(at).lines + replaced }
  }

  // Unless it's sure to be a menu, and not a report, it only takes the place of an earlier one.
  if replaced.is_empty() and not is_chosen_from and not points_to_menu(seen.prompt) { return }
  listing.lines = replaced.filter(line => line.row < seen.line.row).last_items(1) + [seen.line]
  if @listings.size == menus_kept { _ = @listings.remove(0) }
  @listings.push(listing)
}

// Questions that differ a little may still have menus of their own, as "Hold 1:" and "Hold 2:" do.
fn Listing.replaces(self, earlier: Listing) -> Bool {
  @wording == earlier.wording
    or (earlier.is_for(@wording) and share_an_option(earlier.prompt, @prompt))
}

pub fn KeptMenus.move_down(edit self, rows: Int) {
  for edit listing in @listings {
    for edit line in listing.lines { line.row += rows }
  }
}

// Whether the question's range or choices show that it's about its menu, which may otherwise be a
// report.
fn points_to_menu(prompt: Prompt) -> Bool {
  // `is_about_list` has already judged all but a lead-in below the menu.
  stated = stated_kind(prompt.question.wording())
  stated is not none and (not prompt.question.is_below_menu() or fits(stated, prompt.options()))
}

// Whether each row only tells of one of the earlier menu's options, as "1. Cod 4.5 kg" does.
fn is_report_on(prompt: Prompt, earlier: Prompt) -> Bool {
  names = printed_names(earlier)
  prompt.printed_options().all(row => {
    told = name_of(row.label)
    not names.has(told) and has_digit(told) and names.any(name => told.contains(name))
  })
}

fn share_an_option(one: Prompt, other: Prompt) -> Bool {
  names = printed_names(other)
  one.printed_options().any(option => names.has(name_of(option.label)))
}

fn printed_names(prompt: Prompt) -> Set<Text> {
  Set.of(prompt.printed_options().map(option => name_of(option.label)))
}

// Whether `later` differs from `earlier`, which had these options, only in its default, its ways
// out or numbers other than its range.
fn is_asked_again(earlier: Str, later: Str, options: [Option]) -> Bool {
  if later == earlier { return true }

  first = Prompt.without_menu(Question { line: earlier })
  second = Prompt.without_menu(Question { line: later })
  topic_of(earlier) == topic_of(later)
    and accepts_same(first.kind, second.kind)
    and first.is_filled_in() == second.is_filled_in()
    and remarks_in(earlier, options) == remarks_in(later, options)
}

// A capital may mark the default, as in "[y/N]".
fn accepts_same(earlier: Kind, later: Kind) -> Bool {
  match (earlier, later) {
    (:menu(before), :menu(after)) =>
      before.size == after.size and after.all(option => has_key(before, option.key))
    (:unclear, :open) => true
    else => earlier == later
  }
}

// The words in parentheses that may make it another question, as in "Grade (wet fish):".
fn remarks_in(question: Str, options: [Option]) -> List<Text> {
  rest = ways_out.without(question)
  brackets.asides(rest)
    .filter(aside => not rest.contains("[{aside}]"))
    .flat_map(aside => aside.split(',').map(part => copy part))
    .filter(part => not has_digit(part) and not is_default(part, options))
    .flat_map(part => lower_words(part))
}

fn is_default(remark: Str, options: [Option]) -> Bool {
  words = lower_words(remark)
  words.any(word => word is "default" or word is "enter") or options.any(option => {
    name = lower_words(name_of(option.label))
    not name.is_empty() and name.all(word => words.has(word))
  })
}
