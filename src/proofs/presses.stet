// Rules about several presses in a row, which a claim on one can't state. Nothing here is ever run.
part of choices

import ../memory { Memory, keeps_paths }
import ../numbers { Units }
import ../prompts { Prompt }
import ../tree

pub fn back_undoes_any_press(before: Choice, button: Button) -> Bool {
  require button is not :back
  claim result

  var choice = copy before
  _ = choice.press(button)
  if choice.here == before.here and choice.trail == before.trail { return true }

  _ = choice.press(:back)
  choice.here == before.here and choice.trail == before.trail
}

// One of the three choosing buttons.
type Part = Int where 0 <= it < 3

// The answer that the last of these presses finishes. A blank button ends them, since a Session
// drops the rest.
fn answer_to(layout: Layout, presses: [Part]) -> Answer? {
  claim every leaf in 0..layout.top.tree.leaf_count {
    if presses == layout.top.tree.route_to(leaf) {
      if layout.top.is_vacant(leaf) {
        result is none
      } else if layout.top.action(leaf) is :send(answer) {
        result == answer
      }
    }
  }

  var choice = Choice(layout)
  for at, part in presses {
    invariant identical(choice.layout, layout)
    invariant every leaf in 0..layout.top.tree.leaf_count {
      if presses == layout.top.tree.route_to(leaf)
          and (layout.top.is_vacant(leaf) or layout.top.action(leaf) is :send(_)) {
        choice.here.page is :top
          and choice.here.span.has(leaf)
          and presses[at..] == tree.route(layout.top.tree, choice.here.span, leaf)
      }
    }

    if choice.is_blank(Button.all[part]) { return none }
    if choice.press(Button.all[part]) is some(answer) {
      return if at == presses.size - 1 { answer } else { none }
    }
  }

  none
}

fn types(answer: Answer?, wanted: Str) -> Bool { answer is some(:line(text, _)) and text == wanted }

fn leaf_of(layout: Layout, units: Units) -> Int { units - (layout.top.numbers?.all.low else 0) }

// Whatever has been learned or pinned, each number of a range has presses that type it.
pub fn every_number_can_be_entered(
  prompt: Prompt,
  edit known: Memory,
  units: Units,
  presses: [Part],
) -> ProofOnly<Bool> {
  claim result

  :number(range) = prompt.kind else return proof_only(true)
  if not range.has(units) { return proof_only(true) }

  layout = Layout(prompt, edit known)
  leaf = leaf_of(layout, units)
  _ = layout.top.action(leaf)  // A proof knows only of calls that have returned.
  is_typed = types(answer_to(layout, presses), range.text_at(units - range.low))
  proof_only(if presses == layout.top.tree.route_to(leaf) { is_typed })
}

// Later in the haul, those presses type the same number in a narrower range, or nothing if it has
// gone. The exception is a range that an earlier one holds, without holding the wider one too.
pub fn narrowing_moves_no_number(
  first: Prompt,
  edit known: Memory,
  second: Prompt,
  later: Memory,
  units: Units,
  presses: [Part],
) -> ProofOnly<Bool> {
  claim result

  (:number(wide), :number(narrow)) = (first.kind, second.kind) else return proof_only(true)
  topic = first.topic()
  is_covered = second.topic() == topic
    and wide.holds(narrow)
    and wide.has(units)
    and known.tracker.haul() is not none
    and later.tracker.haul() is not none
    and known.ranges.all(pin => pin.holds(topic, wide) or not pin.holds(topic, narrow))
  if not is_covered { return proof_only(true) }

  before = Layout(first, edit known)
  var latest = copy later
  after = Layout(second, edit latest)
  leaf = leaf_of(before, units)
  _ = after.top.action(leaf)
  answer = answer_to(after, presses)
  is_right = if narrow.has(units) {
    types(answer, narrow.text_at(units - narrow.low))
  } else {
    answer is none
  }

  proof_only(
    if keeps_paths(known, later) and presses == before.top.tree.route_to(leaf) { is_right }
  )
}
