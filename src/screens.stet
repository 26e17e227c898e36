// The catch log's screen, as a keyboard user would see it. Prompts are read from here and not from
// the raw output, which may be colored, wrapped, erased or drawn in any order.
import extra/tui { Dimension }
import ./hauls { Marker, Phrases }

// A menu may be taller than the screen. This holds the FAO's whole list of species, one to a row.
const scrollback_rows = 20_000

// The usual ways to clear the screen.
const clearings: List<Text> = ["\u{1b}[2J", "\u{1b}[H\u{1b}[J"]

// A line as it was printed, and the first of the rows that it wraps onto.
pub data Line { text: Text, row: Int }

// Whether this is the same line, perhaps with an answer typed after it.
pub fn Line.continues(self, earlier: Line) -> Bool {
  @row == earlier.row and @text.starts_with(earlier.text)
}

// Its rows are counted from the first that the log printed.
pub type Screen {
  terminal: tui.HeadlessTerminal,
  phrases: Phrases,
  visible_markers: List<Marker> = [],
}

pub fn Screen.new(columns: Dimension, rows: Dimension, take phrases: Phrases) -> Screen {
  var terminal = tui.HeadlessTerminal.new(columns, rows, tui.PauseOptions {})
  terminal.pane = tui.Pane.new(columns, rows, scrollback_rows)
  Screen { terminal, phrases }
}

pub fn Screen.frame(self) -> tui.Frame { @terminal.pane.frame(0) }

pub fn Screen.encode(self, keys: [tui.Key]) -> List<u8> {
  keys.flat_map(key => @terminal.pane.encode_event(:key(key, :plain), 0, 0))
}

// `replies` answer the log's queries about its terminal. If the log cleared the screen,
// `cleared_row` was at the top when it last did.
pub data Printed { replies: Text, markers: List<Marker>, cleared_row: Int? }

pub fn Screen.print(edit self, bytes: [u8], now: MonotonicTime) -> Printed {
  var replies = "", rest = bytes, cleared_row: Int? = none
  if clearings.filter_map(code => bytes.find_last_bytes(code)).max() is some(at) {
    replies = @terminal.push(bytes[..at], now)
    cleared_row = @top_row()
    rest = bytes[at..]
  }

  replies.add(@terminal.push(rest, now))
  var markers = @terminal.take_lines().lines().filter_map(line => @phrases.marker_in(line))

  // A full-screen log prints no lines, so its markers count when they come into view.
  before = replace(edit @visible_markers, @markers_in_view())
  if markers.is_empty() {
    markers = @visible_markers.filter(marker => not before.has(marker))
  }

  Printed { replies, markers, cleared_row }
}

pub fn Screen.is_haul_line(self, text: Str) -> Bool { @phrases.marker_in(text) is not none }

fn Screen.markers_in_view(self) -> List<Marker> {
  frame = @frame()
  var markers = List<Marker>()
  for row, line in frame.text().lines() {
    is_unfinished = frame.cursor is some((_, cursor_row)) and cursor_row == row
    if not is_unfinished and @phrases.marker_in(line) is some(marker) { markers.push(marker) }
  }

  markers
}

// Lines that wrap differently after a resize move all that's below them down by `shift` rows. A
// taller screen also has `uncovered` rows back in view at its top.
pub data Reflow { shift: Int, uncovered: Int }

pub fn Screen.resize(edit self, columns: Dimension, rows: Dimension) -> Reflow {
  (cursor_row, top) = (@cursor().row, @top_row())
  @terminal.pane.resize(columns, rows)
  @visible_markers = @markers_in_view()
  Reflow { shift: @cursor().row - cursor_row, uncovered: max(top - @top_row(), 0) }
}

pub fn Screen.top_row(self) -> Int { @terminal.pane.lines_scrolled }

pub fn Screen.bottom_row(self) -> Int { @top_row() + @terminal.pane.rows }

// Whether the line is still where it was, and hasn't been erased.
pub fn Screen.is_standing(self, line: Line) -> Bool {
  @lines(line.row, @row_below(line)).first() is some(text) and text.starts_with(line.text)
}

pub fn Screen.row_below(self, line: Line) -> Int {
  var row = line.row + 1
  while @wraps(row - 1) { row += 1 }
  row
}

data Cursor { column: Int, row: Int }

// A hidden cursor is taken to be after everything on the screen.
fn Screen.cursor(self) -> Cursor {
  pane = @terminal.pane
  (column, row) = @frame().cursor else (pane.columns, pane.rows - 1)
  Cursor { column, row: pane.lines_scrolled + row }
}

// The text before the cursor. If there's none, it's the nearest line above, and the cursor's blank
// row comes with it.
pub fn Screen.last_line(self) -> (Line, Int?) {
  cursor = @cursor()
  var row = cursor.row, pieces: List<Text> = [@text_before(cursor)]
  is_below = pieces[0].is_blank() and not @wraps(row - 1)
  while @wraps(row - 1) or (pieces[pieces.size - 1].is_blank() and row > @oldest_row()) {
    row -= 1
    pieces.push(@row_text(row))
  }

  (Line { text: pieces.reversed().join("").trim(), row }, if is_below { cursor.row } else { none })
}

fn Screen.text_before(self, cursor: Cursor) -> Text {
  var text = ""
  is_at_edge = cursor.column >= @terminal.pane.columns - 1
  for char in @row_text(cursor.row).chars {
    if not is_at_edge and tui.display_width("{text}{char}") > cursor.column { break }
    text.push_char(char)
  }

  text
}

pub fn Screen.lines(self, start: Int, end: Int) -> List<Text> {
  var text = ""
  for row in max(start, @oldest_row())..end { text.add(@row_text(row)) }
  text.lines().map(line => copy line.trim())
}

fn Screen.oldest_row(self) -> Int { @top_row() - @terminal.pane.scrollback_size() }

fn Screen.wraps(self, row: Int) -> Bool {
  row >= 0 and @row_text(row).bytes.last() is some(last) and last != '\n'
}

// A box's lines are read as spaces.
fn Screen.row_text(self, row: Size) -> Text {
  var text = ""
  for run in @terminal.pane.row(row) {
    for char in run.text.chars {
      text.push_char(if char is '─'..='╿' { ' ' } else { char })
    }
  }

  text
}
