// Remembers what the log has asked, so as to tell which of the screen's rows belong to the prompt
// that's there now.
import ./contexts { Vocabulary }
import ./menu_rules { KeptMenus }
import ./menus
import ./passages { Passage }
import ./prompts { Prompt }
import ./questions { Question }
import ./screens { Line, Printed, Reflow, Screen }
import ./sightings { Sighting }

pub type Dialogue {
  vocabulary: Vocabulary,

  // The latest two questions. What's above an earlier question isn't part of the current one.
  asked: List<Sighting> = [],
  is_answered: Bool = false,

  // The top row at the last answer, or when the screen was last cleared.
  oldest_menu_row: Int = 0,
  kept_menus: KeptMenus = KeptMenus(),
}

pub fn Dialogue.new(take vocabulary: Vocabulary) -> Dialogue { Dialogue { vocabulary } }

// What the screen asks now. `had_menus` is the topics of the questions that have had a menu.
pub fn Dialogue.sighting(self, screen: Screen, had_menus: [Text]) -> Sighting {
  (line, blank_row) = screen.last_line()
  subject = sightings.subject_around(screen, @vocabulary, blank_row else line.row)
  if @is_echo(line, blank_row) {
    echo = Prompt { question: Question { line: line.text }, kind: :unclear }.with_role(@vocabulary)
    return Sighting { prompt: echo, line, blank_row, subject }
  }

  previous = @previous(screen, line)
  passage = Passage(screen.lines(@top_after(screen, previous), line.row), line.text)
  printed = menu_rules.prompt_in(passage, @vocabulary, had_menus)
  var prompt = @kept_menus.complete(printed, previous, screen, line).with_role(@vocabulary)

  // Another answer would be joined to one that's there.
  if blank_row is none and prompt.is_filled_in() { prompt.kind = :unclear }
  context = sightings.context_of(screen, @vocabulary, prompt, line)
  Sighting { prompt, line, blank_row, context, subject }
}

// Whether the line is the question that was just answered, with that answer's echo after it.
fn Dialogue.is_echo(self, line: Line, blank_row: Int?) -> Bool {
  last = @asked.last() else return false
  if not @is_answered or not line.continues(last.line) { return false }

  // An echo can't be on a menu's last row if the cursor was below it, but a total can.
  is_menu_row = last.prompt.question.is_missing() and blank_row is not none
  (line != last.line and not is_menu_row) or blank_row != last.blank_row
}

pub fn Dialogue.note_asked(edit self, screen: Screen, sighting: Sighting) {
  if sighting.prompt.kind is :unclear { return }
  above = @finished().filter(earlier => earlier.line.row < sighting.line.row)
  @asked = above.last_items(1) + [sighting]
  @is_answered = false
  top = @top_after(screen, @previous(screen, sighting.line))
  @kept_menus.note(sighting, screen, top, is_chosen_from: false)
}

// `text` is the line that was typed, if any.
pub fn Dialogue.note_answered(edit self, screen: Screen, text: Str?) {
  if @asked.last() is some(last) and text is some(key) and last.prompt.has_option(key) {
    top = @top_after(screen, @previous(screen, last.line))
    @kept_menus.note(last, screen, top, is_chosen_from: true)
  }

  @is_answered = true
  @oldest_menu_row = screen.top_row()
}

pub fn Dialogue.note_printed(edit self, printed: Printed) {
  if printed.cleared_row is some(row) { @oldest_menu_row = row }
}

pub fn Dialogue.note_resized(edit self, reflow: Reflow) {
  @oldest_menu_row -= reflow.uncovered
  for edit earlier in @asked { earlier.move_down(reflow.shift) }
  @kept_menus.move_down(reflow.shift)
}

// An unanswered menu with no question may only be the part that has been printed so far.
fn Dialogue.finished(self) -> [Sighting] {
  is_unfinished =
    not @is_answered and @asked.last() is some(last) and last.prompt.question.is_missing()
  if is_unfinished { @asked[..@asked.size - 1] } else { @asked[..] }
}

// The latest question that still stands above the line.
fn Dialogue.previous(self, screen: Screen, line: Line) -> read Sighting? {
  @finished().last_where(earlier => stands_above(screen, earlier, line))
}

fn stands_above(screen: Screen, earlier: Sighting, line: Line) -> Bool {
  if earlier.line.row >= line.row or not screen.is_standing(earlier.line) { return false }

  // A menu with no question may only have gained rows.
  not earlier.prompt.question.is_missing()
    or not menus.is_one_list(screen.lines(earlier.line.row, line.row) + [line.text])
}

// Where what was printed since the previous question begins.
fn Dialogue.top_after(self, screen: Screen, previous: read Sighting?) -> Int {
  screen.row_below((previous else return @oldest_menu_row).line)
}
