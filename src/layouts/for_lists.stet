// Lays out an open question or "Press Enter", whose answers are a short list unless they're
// numbers.
part of layouts

// Each leaf that types a line is Enter, a word that's typed as it's shown, or a way out that shows
// the words that the question has for its key.
spec fn Layout.types_what_it_shows(self, named: [Option]) -> Bool {
  every leaf in @top.leaves + @late {
    if leaf.action is :send(:line(key, _)) {
      leaf == enter or leaf.label == key or is_label_for(leaf.label, key, named)
    }
  }
}

// Offers numbers if that's what the crew enters here, and otherwise any answer that they've
// repeated. A way out's key counts as neither.
fn open_layout(exits: Exits, named: Map<Identity, Option>, habits: [Text]) -> Layout {
  proved require every holder, way_out in named { holder.key == way_out.key }
  proved require exits.has_all(named.keys())
  claim every leaf in result.top.leaves + result.late {
    if leaf.action is :send(:line(key, _)) {
      leaf == enter or leaf.label == key or shows_one_of(leaf, named)
    }
  }

  entered: List<Text> = habits.map(habit => if exits.first.has(habit) { "" } else { habit })
  if Range.suggested_by(entered) is some(range) {
    return range_layout(Numbers { all: range, offered: range }, exits, named, habits)
  }

  repeated = Set.of(entered).keys().filter(text => text != "" and tally(habits, text) > 1).sorted()
  words = repeated.map(text => Leaf { label: text, action: :send(:line(text, text)) })
  list_layout(words, [spell, enter], exits, named, habits)
}

// Ranks the ways out between `before` and `after`, which between them offer Enter.
fn list_layout(
  before: [Leaf],
  after: [Leaf],
  exits: Exits,
  named: Map<Identity, Option>,
  habits: [Text],
) -> Layout {
  claim every leaf in result.top.leaves + result.late {
    leaf.action is :vacant or before.has(leaf) or after.has(leaf) or shows_one_of(leaf, named)
  }

  held = placements.held(exits, named, is_enter).map(way_out => {
    Option { key, label, .. } = way_out else return none
    is_alike = (before + after).any(leaf => leaf.label == label)
    Option { key, label: if is_alike { menus.keyed(key, label) } else { label } }
  })

  prove every way_out in held { way_out is none or shows_one_of(leaf_for(way_out), named) }

  // A way out stands in for its key if that has been learned as a word.
  places = placements.places_on_top(exits.first, is_enter)
  Placement { on_top, stand_ins, late } =
    Placement(held, places, it => before.any(word => word.action == leaf_for(it).action))
  words = before.map(word => {
    stand_in = stand_ins.first_where(it => leaf_for(it).action == word.action)
    if stand_in is some(it) { leaf_for(it) } else { copy word }
  })

  prove every leaf in words { before.has(leaf) or shows_one_of(leaf, named) }
  prove every leaf in on_top { leaf.action is :vacant or shows_one_of(leaf, named) }
  prove every leaf in late { leaf.action is :vacant or shows_one_of(leaf, named) }

  answers =
    before.map(habit_of) + places.map(place => some(exits.first[place])) + after.map(habit_of)
  unlisted = habits.count(habit => not answers.has(habit))
  top = Sheet.ranked(
    words + on_top + after,
    answers.map(answer => answer.map(it => tally(habits, it)) else unlisted),
  )
  match top.on_spare_button(late) {
    some(wider) => Layout { top: wider, habits }
    none => Layout { top, late, habits }
  }
}

fn is_enter(key: Str) -> Bool { key == "" }

spec fn shows_one_of(leaf: Leaf, named: Map<Identity, Option>) -> Bool {
  any _, way_out in named {
    leaf.action is :send(:line(key, _))
      and key == way_out.key
      and leaf.label.contains(way_out.label)
  }
}

fn habit_of(leaf: Leaf) -> Text? {
  if leaf.action is :send(:line(_, habit)) { habit } else { none }
}
