// A question's words: which of the log's lines ask it, and the topics that it's learned under.
import ./brackets
import ./kinds { implied_kind }
import ./menus
import ./texts { has_letter, lower_words }
import ./ways_out

// `line` is the log's last line, or is empty if that's a row of a menu. If it's a bare ">", a line
// further up may do the asking, and is its `lead_in`.
pub data Question { lead_in: LeadIn? = none, line: Text }

pub data LeadIn { text: Text, place: Place }

// Where a lead-in stands.
pub type Place =
  | by_itself   // No menu is printed with it.
  | below_menu  // It's between a menu and the ">".
  | above_menu  // The menu is between it and the ">".

// This is the only place that decides which line asks. The lead-in is looked for in `above`.
pub fn Question.read(above: [Text], line: Str, place: Place) -> Question {
  claim result.line == line
  claim if place is :below_menu { result.caption() == line }

  if line == "" or not is_bare(line) { return Question { line } }

  text = if place is :above_menu {
    last_wording(above.filter(it => menus.options_in_line(it).is_empty()))
  } else {
    last_wording(above)
  }

  // Any words will do just above the ">". Others could be a title, a reading or a complaint.
  asks = match place {
    :by_itself => has_letter(above.last() else "") or implied_kind(text) is not :unclear
    :below_menu => ways_out.without(text).bytes.last() is some('?' | ':')
    :above_menu => implied_kind(text) is not :unclear
  }

  if asks { Question { lead_in: LeadIn { text, place }, line } } else { Question { line } }
}

// Whether the line has no words of its own, as ">" and "(0 to cancel) >" haven't.
fn is_bare(line: Str) -> Bool { not has_letter(ways_out.without(line)) }

// The last line that has words, with any ways out that stand by themselves below it.
fn last_wording(lines: [Text]) -> Text {
  at = lines.find_last_where(line => not is_bare(line)) else 0
  lines[at..].filter(line => has_letter(line)).join(" ")
}

// A menu may end with no question.
pub fn Question.is_missing(self) -> Bool { @line == "" }

pub fn Question.is_below_menu(self) -> Bool { @lead_in?.place is some(:below_menu) }

// All of its words. They name its ways out, and say whether it leads, follows or asks for a secret.
pub fn Question.wording(self) -> Text {
  if @lead_in is some(lead_in) { "{lead_in.text} {@line}" } else { @line }
}

// What the status line shows, and what's read for a range, choices or a filled field. A lead-in
// below a menu is left out, since the menu says what's accepted there.
pub fn Question.caption(self) -> Text {
  if @is_below_menu() { @line } else { @wording() }
}

// What its words are known by. A species' own answers are kept under this, and so is whether the
// question has had a menu.
pub fn Question.topic(self) -> Text { topic_of(@wording()) }

// What the answers for all fish are kept under. It's the same as `topic` except below a menu, so
// the menus that end in a bare ">" share the topic "", and are told apart by their options. Saved
// files have that form, so using `topic` here would move the crew's buttons.
pub fn Question.habit_topic(self) -> Text { topic_of(@caption()) }

// Leaves out the parts that vary, so that "Fish 12 weight [3.4]:" and "Fish 13 weight [5.0]:" are
// learned together.
pub fn topic_of(words: Str) -> Text {
  claim not result.has('\t')

  lower_words(brackets.without_asides(words)).join(" ")
}

// How a menu's question would be worded if it were asked again without the menu. `above` is what
// was printed since the previous question.
pub fn Question.wording_without_menu(self, above: [Text]) -> Text {
  if @is_below_menu() {
    @wording()
  } else {
    Question.read(above, @caption(), :above_menu).wording()
  }
}

// How it would have been read if the menu that `earlier` had were printed again, so that it has the
// same topics.
pub fn Question.as_repeat_of(self, earlier: Question) -> Question {
  if not is_bare(earlier.caption()) or not is_bare(@line) { return self }

  some(LeadIn { text: earlier_text, place: :below_menu }) = earlier.lead_in
    else return Question { line: @line }
  text = if @lead_in is some(own) and own.place is :by_itself { own.text } else { earlier_text }
  Question { lead_in: LeadIn { text, place: :below_menu }, line: @line }
}
