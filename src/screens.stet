// The catch log's screen, as a keyboard user would see it. Prompts are read from here and not from
// the raw output, which may be colored, wrapped, erased or drawn in any order.
import extra/tui { Dimension }
import ./contexts { Vocabulary }
import ./hauls { Marker, Phrases }
import ./menu_rules { is_asked_again }
import ./passages { Passage }
import ./prompts { Prompt }
import ./questions { Question }
import ./sightings { Sighting, context_of, context_rows, subject_around }
import ./menus

// A menu may be taller than the screen. This holds the FAO's whole list of species, one to a row.
const scrollback_rows = 20_000

// More menus than a log asks about for one fish.
const menus_kept = 16

// The usual ways to clear the screen.
const clearings: List<Text> = ["\u{1b}[2J", "\u{1b}[H\u{1b}[J"]

// A line as it was printed, and the first of the rows that it wraps onto.
pub data Line { text: Text, row: Int }

// Whether this is the same line, perhaps with an answer typed after it.
pub fn Line.continues(self, earlier: Line) -> Bool {
  @row == earlier.row and @text.starts_with(earlier.text)
}

// A menu, and how its question reads by itself. `lines` are the last two that asked it, since the
// latest may be the very one that needs the menu.
data Listing { prompt: Prompt, question: Text, lines: List<Line> = [] }

// Questions that differ a little may still have menus of their own, as "Hold 1:" and "Hold 2:" do.
fn Listing.replaces(self, earlier: Listing) -> Bool {
  @question == earlier.question
    or (is_asked_again(earlier.question, @question, earlier.prompt.options())
      and menu_rules.share_an_option(earlier.prompt, @prompt))
}

pub type Screen {
  terminal: tui.HeadlessTerminal,
  phrases: Phrases,
  vocabulary: Vocabulary,
  visible_markers: List<Marker> = [],

  // The latest two questions. What's above an earlier question isn't part of the current one.
  asked: List<Sighting> = [],
  is_answered: Bool = false,

  // The top row at the last answer, or when the screen was last cleared.
  oldest_menu_row: Int = 0,

  // The latest menus, which a log may print only once.
  listings: List<Listing> = [],
}

pub fn Screen.new(
  columns: Dimension,
  rows: Dimension,
  take phrases: Phrases,
  take vocabulary: Vocabulary = Vocabulary {},
) -> Screen {
  var terminal = tui.HeadlessTerminal.new(columns, rows, tui.PauseOptions {})
  terminal.pane = tui.Pane.new(columns, rows, scrollback_rows)
  Screen { terminal, phrases, vocabulary }
}

pub fn Screen.frame(self) -> tui.Frame { @terminal.pane.frame(0) }

pub fn Screen.encode(self, keys: [tui.Key]) -> List<u8> {
  keys.flat_map(key => @terminal.pane.encode_event(:key(key, :plain), 0, 0))
}

// `replies` answer the log's queries about its terminal.
pub data Printed { replies: Text, markers: List<Marker> }

pub fn Screen.print(edit self, bytes: [u8], now: MonotonicTime) -> Printed {
  var replies = "", rest = bytes
  if clearings.filter_map(code => bytes.find_last_bytes(code)).max() is some(at) {
    replies = @terminal.push(bytes[..at], now)
    @oldest_menu_row = @terminal.pane.lines_scrolled
    rest = bytes[at..]
  }

  replies.add(@terminal.push(rest, now))
  var markers = @terminal.take_lines().lines().filter_map(line => @phrases.marker_in(line))

  // A full-screen log prints no lines, so its markers count when they come into view.
  before = replace(edit @visible_markers, @markers_in_view())
  if markers.is_empty() {
    markers = @visible_markers.filter(marker => not before.has(marker))
  }

  Printed { replies, markers }
}

pub fn Screen.is_haul_line(self, text: Str) -> Bool { @phrases.marker_in(text) is not none }

fn Screen.markers_in_view(self) -> List<Marker> {
  frame = @frame()
  var markers = List<Marker>()
  for row, line in frame.text().lines() {
    is_unfinished = frame.cursor is some((_, cursor_row)) and cursor_row == row
    if not is_unfinished and @phrases.marker_in(line) is some(marker) { markers.push(marker) }
  }

  markers
}

pub fn Screen.resize(edit self, columns: Dimension, rows: Dimension) {
  (before, old_top) = (@cursor().row, @terminal.pane.lines_scrolled)
  @terminal.pane.resize(columns, rows)
  @oldest_menu_row -= max(old_top - @terminal.pane.lines_scrolled, 0)
  @visible_markers = @markers_in_view()

  // Lines that wrap differently now have moved all that's below them.
  shift = @cursor().row - before
  for edit earlier in @asked { earlier.move_down(shift) }
  for edit listing in @listings {
    for edit line in listing.lines { line.row += shift }
  }
}

pub fn Screen.note_asked(edit self, sighting: Sighting) {
  if sighting.prompt.kind is :unclear { return }
  above = @finished().filter(earlier => earlier.line.row < sighting.line.row)
  @asked = above.last_items(1) + [sighting]
  @is_answered = false
  @keep_menu(sighting, is_sure: menu_rules.points_to_menu(sighting.prompt))
}

// `text` is the line that was typed, if any.
pub fn Screen.note_answered(edit self, text: Str? = none) {
  if @asked.last() is some(last) and text is some(key) and last.prompt.has_option(key) {
    @keep_menu(last, is_sure: true)
  }

  @is_answered = true
  @oldest_menu_row = @terminal.pane.lines_scrolled
}

// Unless it's sure to be a menu, and not a report, it only takes the place of an earlier one.
fn Screen.keep_menu(edit self, seen: Sighting, is_sure: Bool) {
  if not seen.prompt.has_printed_menu() { return }

  // A bare ">" doesn't say which question it is.
  top = max(@top_for(seen.line), seen.line.row - context_rows)
  question = seen.prompt.question.wording_without_menu(@lines(top, seen.line.row))
  if not menus.has_letter(question) { return }

  var listing = Listing { prompt: seen.prompt, question }, replaced = List<Line>()
  for at in reverse 0..@listings.size {
    if listing.replaces(@listings[at]) { replaced = @listings.remove(at).lines + replaced }
  }

  if not is_sure and replaced.is_empty() { return }
  listing.lines = replaced.filter(line => line.row < seen.line.row).last_items(1) + [seen.line]
  if @listings.size == menus_kept { _ = @listings.remove(0) }
  @listings.push(listing)
}

// `had_menus` is the topics of the questions that have had a menu.
pub fn Screen.sighting(self, had_menus: [Text]) -> Sighting {
  cursor = @cursor()
  line = @question_line(cursor)
  is_below = @text_before(cursor).is_blank() and not @wraps(cursor.row - 1)
  blank_row: Int? = if is_below { cursor.row } else { none }
  subject = subject_around(self, @vocabulary, blank_row else line.row)
  if @is_answered and @asked.last() is some(last) and line.continues(last.line) {
    // An echo can't be on a menu's last row if the cursor was below it, but a total can.
    is_menu_row = last.prompt.question.is_missing() and is_below
    is_echo = (line != last.line and not is_menu_row) or blank_row != last.blank_row
    echo = Prompt { question: Question { line: line.text }, kind: :unclear }.with_role(@vocabulary)
    if is_echo { return Sighting { prompt: echo, line, blank_row, subject } }
  }

  // Another answer would be joined to one that's there.
  var prompt = @prompt_at(line, had_menus).with_role(@vocabulary)
  if not is_below and prompt.is_filled_in() { prompt.kind = :unclear }
  Sighting {
    prompt,
    line,
    blank_row,
    context: context_of(self, @vocabulary, prompt, line),
    subject,
  }
}

pub fn Screen.bottom_row(self) -> Int { @terminal.pane.lines_scrolled + @terminal.pane.rows }

// An unanswered menu with no question may only be the part that has been printed so far.
fn Screen.finished(self) -> [Sighting] {
  is_unfinished =
    not @is_answered and @asked.last() is some(last) and last.prompt.question.is_missing()
  if is_unfinished { @asked[..@asked.size - 1] } else { @asked[..] }
}

fn Screen.previous(self, line: Line) -> read Sighting? {
  @finished().last_where(earlier => @stands_above(earlier, line))
}

// Where what was printed between the previous question and this one begins.
fn Screen.top_for(self, line: Line) -> Int {
  @row_below((@previous(line) else return @oldest_menu_row).line)
}

fn Screen.prompt_at(self, line: Line, had_menus: [Text]) -> Prompt {
  passage = Passage(@lines(@top_for(line), line.row), line.text)
  prompt = menu_rules.prompt_in(passage, @vocabulary, had_menus)
  has_rows = prompt.has_printed_menu()
  if has_rows and not menu_rules.falls_short_of_range(prompt) { return prompt }

  // After a mistake, or for the next fish, a log may ask again without repeating its menu.
  earlier = @menu_for(prompt.question.caption(), line) else return prompt
  if has_rows and not menu_rules.is_report_on(prompt, earlier) { return prompt }
  menu_rules.with_menu_of(prompt, earlier)
}

// A menu that was asked for in the very same words goes first, and otherwise the latest.
fn Screen.menu_for(self, question: Str, line: Line) -> Prompt? {
  same = @listings.last_where(it => it.question == question and @still_shows(it, line))
  if same is some(listing) { return listing.prompt }

  if @previous(line) is some(previous) and previous.prompt.has_printed_menu() {
    earlier = previous.prompt
    if [earlier.question.caption(), earlier.question.wording()].any(
      it => is_asked_again(it, question, earlier.options())
    ) {
      return previous.prompt
    }
  }

  if questions.topic_of(question) == "" { return none }
  (try @listings.last_where(it => {
    is_asked_again(it.question, question, it.prompt.options()) and @still_shows(it, line)
  })).prompt
}

// A long menu may have scrolled away, and a log may erase a question but leave its menu.
fn Screen.still_shows(self, listing: Listing, line: Line) -> Bool {
  listing.lines.any(earlier => earlier.row < line.row and @is_standing(earlier))
    or menu_rules.is_printed_in(listing.prompt, @lines(@terminal.pane.lines_scrolled, line.row))
}

fn Screen.stands_above(self, earlier: Sighting, line: Line) -> Bool {
  if earlier.line.row >= line.row or not @is_standing(earlier.line) { return false }

  // A menu with no question may only have gained rows.
  not earlier.prompt.question.is_missing()
    or not menus.is_one_list(@lines(earlier.line.row, line.row) + [line.text])
}

fn Screen.is_standing(self, line: Line) -> Bool {
  @lines(line.row, @row_below(line)).first() is some(text) and text.starts_with(line.text)
}

fn Screen.row_below(self, line: Line) -> Int {
  var row = line.row + 1
  while @wraps(row - 1) { row += 1 }
  row
}

data Cursor { column: Int, row: Int }

// A hidden cursor is taken to be after everything on the screen.
fn Screen.cursor(self) -> Cursor {
  pane = @terminal.pane
  (column, row) = @frame().cursor else (pane.columns, pane.rows - 1)
  Cursor { column, row: pane.lines_scrolled + row }
}

// The text before the cursor, or if there's none, the nearest line above it.
fn Screen.question_line(self, cursor: Cursor) -> Line {
  var row = cursor.row, pieces: List<Text> = [@text_before(cursor)]
  while @wraps(row - 1) or (pieces[pieces.size - 1].is_blank() and row > @oldest_row()) {
    row -= 1
    pieces.push(@row_text(row))
  }

  Line { text: pieces.reversed().join("").trim(), row }
}

fn Screen.text_before(self, cursor: Cursor) -> Text {
  var text = ""
  is_at_edge = cursor.column >= @terminal.pane.columns - 1
  for char in @row_text(cursor.row).chars {
    if not is_at_edge and tui.display_width("{text}{char}") > cursor.column { break }
    text.push_char(char)
  }

  text
}

pub fn Screen.lines(self, start: Int, end: Int) -> List<Text> {
  var text = ""
  for row in max(start, @oldest_row())..end { text.add(@row_text(row)) }
  text.lines().map(line => copy line.trim())
}

fn Screen.oldest_row(self) -> Int {
  @terminal.pane.lines_scrolled - @terminal.pane.scrollback_size()
}

fn Screen.wraps(self, row: Int) -> Bool {
  row >= 0 and @row_text(row).bytes.last() is some(last) and last != '\n'
}

// A box's lines are read as spaces.
fn Screen.row_text(self, row: Size) -> Text {
  var text = ""
  for run in @terminal.pane.row(row) {
    for char in run.text.chars {
      text.push_char(if char is '─'..='╿' { ' ' } else { char })
    }
  }

  text
}
