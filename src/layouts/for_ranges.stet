// Lays out a range, on the tree of the first one in the haul that held it.
part of layouts

// It offers just this range, and during a haul its tree is that of the first range that held it.
spec fn Layout.has_range_tree(self, offered: Range, topic: Str, known: Memory) -> Bool {
  @top.numbers is some(numbers)
    and numbers.offered == offered
    and @top.tree.leaf_count > numbers.all.count()
    and if known.tracker.haul() is not none {
      known.ranges.first_where(it => it.holds(topic, offered)) is some(placed)
        and numbers.all == placed.range
        and (every way_out in numbers.stand_ins { placed.exits.first.has(way_out.key) })
        and identical(
          @top.tree,
          numbers_tree(placed.range, placed.exits.first, known.habits(topic)),
        )
    }
}

// A range's places begin only with ways out that its question named when it was first asked.
spec fn keeps_first_ways_out(
  offered: Range,
  named: [Option],
  topic: Str,
  before: Memory,
  after: Memory,
) -> Bool {
  if after.tracker.haul() is not none {
    after.ranges.first_where(it => it.holds(topic, offered)) is some(placed)
      and match before.ranges.first_where(it => it.holds(topic, offered)) {
        some(earlier) => placed.exits.first == earlier.exits.first
        none => every key in placed.exits.first {
          any way_out in named { way_out.key == key }
        }
      }
  }
}

// Each way out is one of the numbers, or has a leaf that types its key.
spec fn Layout.offers_ways_out(self, offered: Range, named: [Option]) -> Bool {
  every way_out in named { offered.writes(way_out.key) or @has_way_out(way_out.key) }
}

// Whatever is offered beside the numbers shows the words that the question has for its key.
spec fn Layout.labels_ways_out(self, named: [Option]) -> Bool {
  (every leaf in @top.leaves + @late {
    if leaf.action is :send(answer) {
      answer is :line(key, _) and is_label_for(leaf.label, key, named)
    }
  })
    and @top.numbers is some(numbers)
    and every shown in numbers.stand_ins { is_label_for(shown.label, shown.key, named) }
}

// `named` is the ways out that the question names now.
fn range_layout(
  numbers: Numbers,
  exits: Exits,
  named: Map<Identity, Option>,
  habits: [Text],
) -> Layout {
  proved require every holder, way_out in named { holder.key == way_out.key }
  proved require exits.has_all(named.keys())
  claim identical(result.top.tree, numbers_tree(numbers.all, exits.first, habits))
  claim result.top.tree.leaf_count > numbers.all.count()
  claim result.top.numbers is some(shown)
    and shown.all == numbers.all
    and shown.offered == numbers.offered
    and every way_out in shown.stand_ins {
      is_named(way_out, named) and exits.first.has(way_out.key)
    }

  claim every leaf in result.top.leaves + result.late {
    if leaf.action is :send(_) {
      any _, way_out in named { types(leaf, way_out) }
    }
  }

  claim every _, way_out in named {
    numbers.offered.writes(way_out.key) or result.has_way_out(way_out.key)
  }

  Numbers { all, offered, .. } = numbers

  // Only if the range began with a way out's key did that number's presses already choose one.
  Placement { on_top, stand_ins, late } = Placement(
    unoffered(exits, named, offered),
    places_after_numbers(all, exits.first, habits),
    it => exits.first.has(it.key) and all.writes(it.key) and offered.position_of(it.key) is none,
  )

  top = Sheet {
    tree: numbers_tree(all, exits.first, habits),
    numbers: Numbers { all, offered, stand_ins },
    leaves: [other] + on_top,
  }

  Layout { top, late, habits }
}

// The way out in each place, unless it's one of the numbers.
fn unoffered(exits: Exits, named: Map<Identity, Option>, offered: Range) -> List<Option?> {
  proved require every holder, way_out in named { holder.key == way_out.key }
  proved require exits.has_all(named.keys())
  claim result.size == exits.holders.size
  claim every held in result {
    if held is some(way_out) { is_named(way_out, named) }
  }

  claim every _, way_out in named {
    offered.writes(way_out.key) or any held in result { held is some(it) and it.key == way_out.key }
  }

  placements.held(exits, named, key => offered.writes(key))
}

// The ways out that have leaves after the numbers, commonest last.
fn places_after_numbers(all: Range, first: [Text], habits: [Text]) -> List<Size> {
  claim every place in result { place < first.size }

  placements
    .places_on_top(first, key => all.writes(key))
    .sorted_by(place => tally(habits, first[place]))
}

// It's told only the keys that the question began with, so no later way out can move a number.
pub fn numbers_tree(all: Range, first: [Text], habits: [Text]) -> Tree {
  claim result.leaf_count > all.count()

  sheets.range_tree(
    all,
    places_after_numbers(all, first, habits).map(place => first[place]),
    habits,
  )
}

spec fn is_named(way_out: Option, named: Map<Identity, Option>) -> Bool {
  any _, shown in named { shown == way_out }
}

spec fn Layout.has_way_out(self, key: Str) -> Bool {
  (any leaf in @top.leaves + @late { leaf.action is :send(:line(text, _)) and text == key })
    or (@top.numbers is some(numbers) and any shown in numbers.stand_ins { shown.key == key })
}
