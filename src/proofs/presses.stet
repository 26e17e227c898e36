// Rules about several presses in a row, which a claim on one can't state. Nothing here is ever run.
part of choices

import ../arrangements { Arrangement }
import ../identities { Identity, is_recognized }
import ../labels { identities_of }
import ../memory { Memory, keeps_paths }
import ../menus { Option }
import ../numbers { Units }
import ../prompts { Prompt }
import ../sheets { growing_tree }
import ../tree

pub fn back_undoes_any_press(before: Choice, button: Button) -> Bool {
  require button is not :back
  claim result

  var choice = copy before
  _ = choice.press(button)
  if choice.here == before.here and choice.trail == before.trail { return true }

  _ = choice.press(:back)
  choice.here == before.here and choice.trail == before.trail
}

// One of the three choosing buttons.
type Part = Int where 0 <= it < 3

// Whether the presses go by "Other…", which is `leaf`, to the option that's `late`th to have
// joined.
spec fn leads_to_late(layout: Layout, presses: [Int], leaf: Int, late: Int) -> Bool {
  layout.opens_other(leaf)
    and presses == layout.top.tree.route_to(leaf) + [2] + growing_tree.route_to(late)
}

spec fn is_on_the_way(layout: Layout, here: Position, rest: [Int], leaf: Int, late: Int) -> Bool {
  match here.page {
    :top => here.span.has(leaf)
      and rest == tree.route(layout.top.tree, here.span, leaf) + [2] + growing_tree.route_to(late)
    :other =>
      here.span.start == 0 and here.span.end == 3 and rest == [2] + growing_tree.route_to(late)
    :late => here.span.has(late) and rest == tree.route(growing_tree, here.span, late)
    :spelling | :keys => false
  }
}

// The answer that the last of these presses finishes. A blank button ends them, since a Session
// drops the rest.
fn answer_to(layout: Layout, presses: [Part]) -> Answer? {
  claim every leaf in 0..layout.top.tree.leaf_count {
    if presses == layout.top.tree.route_to(leaf) {
      if layout.top.is_vacant(leaf) {
        result is none
      } else if layout.top.action(leaf) is :send(answer) {
        result == answer
      }
    }
  }

  claim every leaf in 0..layout.top.tree.leaf_count {
    every late, joined in layout.late {
      if leads_to_late(layout, presses, leaf, late) and joined.action is :send(answer) {
        result == answer
      }
    }
  }

  var choice = Choice(layout)
  for at, part in presses {
    invariant identical(choice.layout, layout)
    invariant every leaf in 0..layout.top.tree.leaf_count {
      if presses == layout.top.tree.route_to(leaf)
          and (layout.top.is_vacant(leaf) or layout.top.action(leaf) is :send(_)) {
        choice.here.page is :top
          and choice.here.span.has(leaf)
          and presses[at..] == tree.route(layout.top.tree, choice.here.span, leaf)
      }
    }

    invariant every leaf in 0..layout.top.tree.leaf_count {
      every late, joined in layout.late {
        if leads_to_late(layout, presses, leaf, late) and joined.action is :send(_) {
          is_on_the_way(layout, choice.here, presses[at..], leaf, late)
        }
      }
    }

    if choice.is_blank(Button.all[part]) { return none }
    if choice.press(Button.all[part]) is some(answer) {
      return if at == presses.size - 1 { answer } else { none }
    }
  }

  none
}

fn types(answer: Answer?, wanted: Str) -> Bool { answer is some(:line(text, _)) and text == wanted }

fn leaf_of(layout: Layout, units: Units) -> Int { units - (layout.top.numbers?.all.low else 0) }

// Whatever has been learned or shown, each number of a range has presses that type it.
pub fn every_number_can_be_entered(
  prompt: Prompt,
  edit known: Memory,
  units: Units,
  presses: [Part],
) -> ProofOnly<Bool> {
  claim result

  :number(range) = prompt.kind else return proof_only(true)
  if not range.has(units) { return proof_only(true) }

  layout = Layout(prompt, edit known)
  leaf = leaf_of(layout, units)
  _ = layout.top.action(leaf)  // A proof knows only of calls that have returned.
  is_typed = types(answer_to(layout, presses), range.text_at(units - range.low))
  proof_only(if presses == layout.top.tree.route_to(leaf) { is_typed })
}

// Later in the haul, those presses type the same number in a narrower range, or nothing if it has
// gone. They may only type a way out's key if the wider range named one with that key when it was
// first asked. This leaves out a range that an earlier one holds, without holding the wider one
// too.
pub fn narrowing_moves_no_number(
  first: Prompt,
  edit known: Memory,
  second: Prompt,
  later: Memory,
  units: Units,
  presses: [Part],
) -> ProofOnly<Bool> {
  claim result

  (:number(wide), :number(narrow)) = (first.kind, second.kind) else return proof_only(true)
  topic = known.topic_for(first)
  is_covered = later.topic_for(second) == topic
    and wide.holds(narrow)
    and wide.has(units)
    and known.tracker.haul() is not none
    and later.tracker.haul() is not none
    and known.ranges.all(it => it.holds(topic, wide) or not it.holds(topic, narrow))
  if not is_covered { return proof_only(true) }

  // The keys of the ways out that the wider range named when it was first asked in the haul.
  named_now = first.ways_out().map(way_out => way_out.key)
  named_first =
    copy (known.ranges.first_where(it => it.holds(topic, wide))?.exits.first else named_now)
  before = Layout(first, edit known)
  at = known.ranges.find_where(it => it.holds(topic, wide)) else return proof_only(false)
  prove every key in known.ranges[at].exits.first { named_first.has(key) }
  prove every placed in known.ranges[..at] { not placed.holds(topic, narrow) }

  // Both ranges have those places, and so their tree and first ways out.
  var latest = copy later
  after = Layout(second, edit latest)
  spec is_later = keeps_paths(known, later)
  prove if is_later { keeps_paths(known, latest) } by {
    memory.paths_stay_kept(known, later, latest)
  }

  prove if is_later {
    latest.ranges.find_where(it => it.holds(topic, narrow)) == at
  }

  prove if is_later {
    after.top.numbers is some(numbers)
      and every way_out in numbers.stand_ins { named_first.has(way_out.key) }
  }

  leaf = leaf_of(before, units)
  _ = after.top.action(leaf)
  answer = answer_to(after, presses)
  prove if is_later {
    identical(after.top.tree, before.top.tree) and after.top.numbers?.all == before.top.numbers?.all
  }

  // Only a stand-in can take the leaf of a number that has gone.
  spec is_pressed = is_later and presses == before.top.tree.route_to(leaf)
  prove if is_pressed and not narrow.has(units) and answer is not none {
    after.top.numbers is some(numbers) and any way_out in numbers.stand_ins {
      numbers.all.position_of(way_out.key) == leaf
        and answer is some(:line(key, _))
        and key == way_out.key
    }
  }

  is_right = if narrow.has(units) {
    types(answer, narrow.text_at(units - narrow.low))
  } else {
    answer is none or second.ways_out().any(way_out => {
      wide.position_of(way_out.key) == units - wide.low and types(answer, way_out.key)
    })
  }

  prove if is_pressed and narrow.has(units) { is_right }
  prove if is_pressed and not narrow.has(units) { is_right }
  is_named_first = answer is some(:line(key, _)) and named_first.has(key)
  proof_only(
    if keeps_paths(known, later) and presses == before.top.tree.route_to(leaf) {
      is_right and (narrow.has(units) or answer is none or is_named_first)
    }
  )
}

// Whatever has been learned or shown, each option of a menu has presses that type its key.
pub fn every_option_can_be_entered(
  prompt: Prompt,
  edit known: Memory,
  option: Option,
  presses: [Part],
) -> ProofOnly<Bool> {
  claim result

  :menu(options) = prompt.kind else return proof_only(true)
  if not options.has(option) { return proof_only(true) }

  topic = known.topic_for(prompt)
  number = known.menu_number(topic, identities_of(options))
  layout = Layout(prompt, edit known)
  menu = known.menus.get(number) else return proof_only(false)
  place = menu.holders.find(Identity(option)) else return proof_only(false)
  arrangement = Arrangement(menu.first, known.habits(topic))
  is_typed = types(answer_to(layout, presses), option.key)
  prove layout.types_at(arrangement, place, option.key)
  proof_only(if presses == arrangement.presses_for(place) { is_typed })
}

// A place has the same presses later in the haul, and they type the key of whichever option is
// recognized as its holder. `keeps_paths` says that the holder is still the same option.
pub fn an_option_keeps_its_presses(
  known: Memory,
  number: Size,
  place: Size,
  prompt: Prompt,
  later: Memory,
  option: Option,
  presses: [Part],
) -> ProofOnly<Bool> {
  claim result

  :menu(options) = prompt.kind else return proof_only(true)
  menu = known.menus.get(number) else return proof_only(true)
  is_covered = options.has(option)
    and later.menu_number(later.topic_for(prompt), identities_of(options)) == number
    and menu.has_holders()
    and place < menu.holders.size
  if not is_covered { return proof_only(true) }

  arrangement = Arrangement(menu.first, known.habits(menu.topic))
  (identity, offered) = (Identity(option), identities_of(options))
  var latest = copy later
  layout = Layout(prompt, edit latest)
  is_typed = types(answer_to(layout, presses), option.key)
  proof_only(
    if keeps_paths(known, later) and presses == arrangement.presses_for(place) {
      holders = later.menus[number].holders
      if is_recognized(holders[place], holders, identity, offered) { is_typed }
    }
  )
}
