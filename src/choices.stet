// A choice in the making: where the crew's presses have led so far, and the way back.
part proofs/presses

import ./layouts { Layout }
import ./sheets { Answer, Page }
import ./tree { Span }

pub type Button = first | second | third | back

pub data Position { page: Page, span: Span, spelled: Text = "" }

pub type Choice {
  pub readonly layout: Layout,
  pub readonly here: Position,
  pub readonly trail: List<Position> = [],
}

pub fn Choice.new(take layout: Layout) -> Choice {
  here = start_of(layout, :top)
  Choice { layout, here }
}

fn start_of(layout: Layout, page: Page) -> Position {
  Position { page, span: layout.sheet(page).tree.root() }
}

pub fn Choice.is_half_made(self) -> Bool { not @trail.is_empty() }

// What lies behind each of the choosing buttons. There may be fewer than three.
pub fn Choice.labels(self) -> List<List<Text>> {
  sheet = @layout.sheet(@here.page)
  sheet.tree.split(@here.span).map(part => sheet.labels(part))
}

// What each label on this page types, if it types a line.
pub fn Choice.keys(self) -> Map<Text, Text> {
  var keys = Map<Text, Text>()
  for leaf in @layout.sheet(@here.page).leaves {
    if leaf.action is :send(:line(key, _)) { keys[leaf.label] = key }
  }

  keys
}

// Whether pressing the button would do nothing.
pub fn Choice.is_blank(self, button: Button) -> Bool {
  if button is :back { @trail.is_empty() } else { @step(Int(button)) is :blank }
}

// Whether pressing the button would finish the answer.
pub fn Choice.is_final(self, button: Button) -> Bool {
  button is not :back and @step(Int(button)) is :finished(_)
}

// Follows a path on through a blank button, as if its answer were still on offer. `stray` is where
// it had got to before this press. Returns none once the path has ended.
pub fn Choice.stray_after(self, stray: Span?, button: Button) -> Span? {
  if button is :back { return none }
  if stray is none and not (@here.page is :top and @is_blank(button)) { return none }
  span = try @layout.top.tree.split(stray else @here.span).get(Int(button))
  if span.size() > 1 { span } else { none }
}

// Returns the answer if this press finishes it.
pub fn Choice.press(edit self, button: Button) -> Answer? {
  claim if button is :back { result is none }

  if button is :back {
    if @trail.pop() is some(previous) { @here = previous }
    return none
  }

  match @step(Int(button)) {
    :finished(answer) => return answer
    :moved(next) => @trail.push(replace(edit @here, next))
    :blank => {}
  }

  none
}

type Step = finished(Answer) | moved(Position) | blank

fn Choice.step(self, part: Size) -> Step {
  sheet = @layout.sheet(@here.page)
  span = sheet.tree.split(@here.span).get(part) else return :blank
  if sheet.labels(span).is_empty() { return :blank }
  if span.size() > 1 { return :moved(Position { ..@here, span }) }

  match sheet.action(span.start) {
    :send(answer) => :finished(answer)
    :send_spelling => :finished(:line(@here.spelled, @here.spelled))
    :spell(char) =>
      :moved(Position { ..@here, span: sheet.tree.root(), spelled: "{@here.spelled}{char}" })
    :open(page) => :moved(start_of(@layout, page))
    :vacant => :blank
  }
}
