// Draws the catch log's own screen, with a panel below it that says what each button does.
import extra/tui { Frame, Style }
import ./choices { Choice }
import ./menus
import ./sessions { InputMode, Session }

const back_columns = 10
const colors: List<tui.Color> = [:green, :yellow, :cyan]
const bold: Style = Style { bold: true }

// How many of the terminal's rows the catch log gets.
pub fn log_rows(rows: tui.Dimension) -> tui.Dimension { rows - rows * 3 / 8 }

pub fn draw(session: Session, mode: InputMode, size: (Int, Int)) -> Frame {
  var frame = Frame.new(size)
  top = log_rows(size.1)
  frame.put_frame(0, 0, session.screen.frame())
  frame.put(0, top, status(session, mode).pad_end(frame.columns), Style { reverse: true })

  :choosing(choice) = session.phase else return frame
  columns = max(frame.columns - back_columns, 0) / 3
  rows = frame.rows - top - 1
  if columns < 4 or rows < 2 { return frame }

  labels = choice.labels()
  keyed = keyed_labels(choice, labels.flat_map(shown => shown), columns - 2)
  for at, color in colors {
    lines = fit(copy (labels.get(at) else []), columns - 2, rows - 1, keyed)
    frame.put_frame(at * columns, top + 1, button("{at + 1}", color, lines, columns - 1, rows))
  }

  back: List<Text> = if choice.is_half_made() { ["Back"] } else { [] }
  frame.put_frame(3 * columns, top + 1, button("4", :red, back, back_columns, rows))
  frame
}

// Puts a warning at the end of the status line.
pub fn warn(edit frame: Frame, warning: Str) {
  style = Style { color: :red, reverse: true }
  frame.put(frame.columns - warning.size - 2, log_rows(frame.rows), " {warning} ", style)
}

fn status(session: Session, mode: InputMode) -> Text {
  haul = match session.memory.tracker.haul() {
    some(current) => if current.number is some(number) { "Haul {number}" } else { "Hauling" }
    none => "Between hauls"
  }

  doing: Text = match session.phase {
    :waiting(_) | :typing(_) => "Waiting for the log…"
    :discarded(_) => "THE PROMPT CHANGED. Your choice was not sent."
    :choosing(choice) => "{question(session)} {spelled(choice, session.is_secret(mode))}"
  }

  " {haul} | {doing}"
}

fn question(session: Session) -> Text {
  prompt = session.seen.prompt
  caption = prompt.question.caption()
  species = session.memory.species_for(prompt) else return caption
  "{species.name} | {caption}"
}

fn spelled(choice: Choice, is_secret: Bool) -> Text {
  if choice.here.page is not :spelling { return "" }
  text = choice.here.spelled
  if is_secret { "{"*".repeat(text.char_count())}_" } else { "{text}_" }
}

fn button(name: Str, color: tui.Color, lines: [Text], columns: Size, rows: Size) -> Frame {
  var frame = Frame.new((columns, rows))
  style = if lines.is_empty() { Style { dim: true } } else { Style { color, reverse: true } }
  frame.put(0, 0, " [{name}]".pad_end(columns), style)
  for at, row in lines { frame.put(1, at + 1, row, bold) }
  frame
}

// Labels that would look alike if they were cut short, each with its key put in front.
fn keyed_labels(choice: Choice, labels: [Text], columns: Size) -> Map<Text, Text> {
  var keyed = Map<Text, Text>()
  alike =
    labels.group_by(label => tui.truncate(label, columns)).values().filter(group => group.size > 1)
  if alike.is_empty() { return keyed }

  keys = choice.keys()
  for label in alike.flat_map(group => group) {
    if keys.get(label) is some(key) and key != label { keyed[label] = menus.keyed(key, label) }
  }

  keyed
}

// Gives each label a row if there's room, and otherwise packs them. A list that's still too long
// shows its two ends, which is enough to steer by since rare options are in alphabetical order.
fn fit(labels: [Text], columns: Size, rows: Size, keyed: Map<Text, Text> = Map()) -> List<Text> {
  if labels.size <= rows {
    roomy = labels.flat_map(label => wrapped(label, columns))
    if roomy.size <= rows { return roomy }
  }

  cramped = labels.map(label => copy (keyed.get(label) else label))
  if cramped.size <= rows { return cramped.map(label => tui.truncate(label, columns)) }

  var packed = List<Text>()
  for label in cramped {
    gap = if label.char_count() == 1 { " " } else { ", " }
    if edit packed.last() is some(row) and tui.display_width(row + gap + label) <= columns {
      row.add(gap + label)
    } else {
      packed.push(tui.truncate(label, columns))
    }

    if packed.size > rows {
      return packed[..rows - 1] + ["… {cramped[cramped.size - 1]}"]
    }
  }

  packed
}

fn wrapped(label: Str, columns: Size) -> List<Text> {
  tui.wrap([tui.Run { text: label }], columns).map(row => row.map(run => run.text).join(""))
}
