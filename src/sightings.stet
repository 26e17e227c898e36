// A prompt as it stands on the screen, with the words around it that say what it's about.
import ./contexts { Vocabulary }
import ./menus { Option }
import ./prompts { Prompt }
import ./questions { Question }
import ./screens { Line, Screen }
import ./texts { has_letter }

// How far above a question its context goes. It's not the screen's height, which a resize changes.
pub const context_rows = 100

// A prompt and where it stands, so that the same question asked again lower down is a new one.
// `blank_row` is the cursor's, if it stands
// below the line and not at its end. `context` is the words around it, so that the same question
// about another fish is a new one too.
pub data Sighting {
  prompt: Prompt,
  line: Line,
  blank_row: Int?,
  context: List<Text> = [],

  // The words of the lines that number a fish. Typing may change other lines, such as hints.
  subject: List<Text>,
}

pub fn Sighting.without_columns(self) -> Sighting {
  claim result.line == @line and result.blank_row == @blank_row and result.context == @context
  claim result.prompt.heading == @prompt.heading and result.prompt.question == @prompt.question
  claim match @prompt.kind {
    :menu(options) => result.prompt.kind is :menu(kept)
      and kept.size == options.size
      and every at, option in options {
        kept[at].key == option.key and kept[at].label == option.label
      }
    else => result == self
  }

  :menu(options) = @prompt.kind else return self
  bare = options.map(option => Option { ..option, columns: [] })
  Sighting { ..self, prompt: Prompt { ..@prompt, kind: :menu(bare) } }
}

pub fn Sighting.move_down(edit self, rows: Int) {
  @line.row += rows
  @blank_row = @blank_row.map(row => row + rows)
}

// `row` is where the answer's own line begins, which is left out.
pub fn subject_around(screen: Screen, vocabulary: Vocabulary, row: Int) -> List<Text> {
  lines = screen.lines(row - context_rows, row) + screen.lines(row, screen.bottom_row())[1..]
  numbered =
    lines.filter(text => vocabulary.serials_in(text) != [] and menus.options_in_line(text) == [])
  numbered.flat_map(text => {
    words = words_in(screen, vocabulary, text)
    if words.any(contexts.is_number) { words } else { [] }
  })
}

// A menu's rows have their own rules for what counts as a change.
pub fn context_of(
  screen: Screen,
  vocabulary: Vocabulary,
  prompt: Prompt,
  line: Line,
) -> List<Text> {
  above = screen.lines(line.row - context_rows, line.row)
  around =
    (above + screen.lines(line.row, screen.bottom_row())).filter(text => not prompt.has_row(text))
  words = around.flat_map(text => words_in(screen, vocabulary, text))

  // Any change counts in a line that could be the question of a bare ">".
  nearest = above.last_where(text => has_letter(text)) else ""
  could_ask = Question.read([nearest], prompt.question.caption(), :below_menu).lead_in is not none
  if could_ask and not prompt.has_row(nearest) { words + [nearest] } else { words }
}

// A haul's line counts only if it numbers a fish too, and no ignored word hides that number.
fn words_in(screen: Screen, vocabulary: Vocabulary, text: Str) -> List<Text> {
  if not screen.is_haul_line(text) { return vocabulary.words_in(text) }
  serials = vocabulary.serials_in(text)
  if serials.is_empty() { [] } else { vocabulary.words_in(text) + serials }
}
