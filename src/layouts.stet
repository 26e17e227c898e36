// Lays out the pages for a prompt, by what the crew has entered there in earlier hauls.
import ./arrangements { Arrangement }
import ./identities { Census, Identity }
import ./keyboards
import ./labels { by_identity, identities_of, is_label_for }
import ./memory { Memory }
import ./menus { Option }
import ./numbers { Range }
import ./placements { Placement, leaf_for }
import ./prompts { Prompt }
import ./sheets { Leaf, Numbers, Page, Sheet, enter, other, spell, tally }
import ./tree { Tree }
import ./ways_out { Exits }

pub type Layout { pub readonly top: Sheet, pub readonly late: List<Leaf> = [], habits: List<Text> }

pub fn Layout.new(prompt: Prompt, edit known: Memory) -> Layout {
  claim memory.keeps_paths(old known, known)

  // Each option of a menu has a leaf that shows its label and types its key.
  claim if prompt.kind is :menu(options) {
    every option in options {
      any leaf in result.top.leaves + result.late {
        leaf.action is :send(:line(text, _))
          and text == option.key
          and is_label_for(leaf.label, option.key, options)
      }
    }
  }

  // And it has a place in the menu's pin, whose presses type that key.
  claim if prompt.kind is :menu(options) {
    offered = identities_of(options)
    number = (old known).pin_number((old known).topic_for(prompt), offered)
    (every option in options { offered.has(Identity(option)) })
      and memory.has_pinned(old known, known, number, offered)
      and known.pins.get(number) is some(pin)
      and pin.topic == (old known).topic_for(prompt)
      and result.types_keys(Arrangement(pin.first, known.habits(pin.topic)), pin.holders, offered)
  }

  // A range's tree is that of its pin.
  claim if prompt.kind is :number(offered) {
    topic = (old known).topic_for(prompt)
    result.top.numbers is some(numbers)
      and numbers.offered == offered
      and result.top.tree.leaf_count > numbers.all.count()
      and if known.tracker.haul() is not none {
        known.ranges.first_where(it => it.holds(topic, offered)) is some(pin)
          and numbers.all == pin.range
          and (every way_out in numbers.stand_ins { pin.exits.first.has(way_out.key) })
          and identical(
            result.top.tree,
            numbers_tree(pin.range, pin.exits.first, known.habits(topic)),
          )
      }
  }

  // A pin begins only with ways out that its question named when it was first asked.
  claim if prompt.kind is :number(offered) and known.tracker.haul() is not none {
    topic = (old known).topic_for(prompt)
    known.ranges.first_where(it => it.holds(topic, offered)) is some(pin)
      and match (old known).ranges.first_where(it => it.holds(topic, offered)) {
        some(earlier) => pin.exits.first == earlier.exits.first
        none => every key in pin.exits.first {
          any way_out in prompt.ways_out() { way_out.key == key }
        }
      }
  }

  // At a range, each way out is one of the numbers, or has a leaf that types its key.
  claim if prompt.kind is :number(range) {
    every way_out in prompt.ways_out() {
      range.writes(way_out.key) or result.has_way_out(way_out.key)
    }
  }

  // And whatever is offered beside the numbers shows the words that the question has for its key.
  claim if prompt.kind is :number(_) {
    (every leaf in result.top.leaves + result.late {
      if leaf.action is :send(answer) {
        answer is :line(key, _) and is_label_for(leaf.label, key, prompt.ways_out())
      }
    })
      and result.top.numbers is some(numbers)
      and every shown in numbers.stand_ins {
        is_label_for(shown.label, shown.key, prompt.ways_out())
      }
  }

  // The same at other questions, which also offer Enter and words that are typed as they're shown.
  claim if prompt.kind is :open | :pause {
    every leaf in result.top.leaves + result.late {
      if leaf.action is :send(:line(key, _)) {
        leaf == enter or leaf.label == key or is_label_for(leaf.label, key, prompt.ways_out())
      }
    }
  }

  topic = known.topic_for(prompt)

  // An older file may hold a secret.
  habits = if prompt.asks_for_secret() { List<Text>() } else { known.habits(topic) }
  named = by_identity(prompt.ways_out())
  match prompt.kind {
    :menu(options) => menu_layout(by_identity(options), topic, edit known)
    :number(offered) => {
      pin = known.pin_range(topic, offered, named.keys())
      range_layout(Numbers { all: pin.range, offered }, pin.exits, named, habits)
    }
    :pause => list_layout([enter], [other], known.pin_exits(topic, named.keys()), named, habits)

    // A menu with the same words may have left habits that hold more than a name.
    :open => {
      names = habits.map(habit => copy identities.name_in(habit))
      Layout { ..open_layout(known.pin_exits(topic, named.keys()), named, names), habits }
    }

    // The log may only be busy, so one impatient press mustn't type anything.
    :unclear => Layout { top: evenly([other]), habits }
  }
}

spec fn Layout.has_way_out(self, key: Str) -> Bool {
  (any leaf in @top.leaves + @late { leaf.action is :send(:line(text, _)) and text == key })
    or (@top.numbers is some(numbers) and any shown in numbers.stand_ins { shown.key == key })
}

pub spec fn Layout.opens_other(self, leaf: Int) -> Bool {
  @top.numbers is none and @top.leaves.get(leaf) is some(opener) and opener.action is :open(:other)
}

// Whether the presses that `arrangement` has for `place` lead to a leaf that types `key`.
pub spec fn Layout.types_at(self, arrangement: Arrangement, place: Int, key: Str) -> Bool {
  (on_top, late) = (arrangement.leaf_for(place), place - (arrangement.order.size - 1))
  leaf = if late < 0 { @top.leaves.get(on_top) } else { @late.get(late) }
  identical(@top.tree, arrangement.tree)
    and @top.numbers is none
    and (late < 0 or @opens_other(on_top))
    and leaf?.action is some(:send(:line(text, _)))
    and text == key
}

// The same for each of `holders` that's on offer.
pub spec fn Layout.types_keys(
  self,
  arrangement: Arrangement,
  holders: [Identity],
  offered: [Identity],
) -> Bool {
  every place, holder in holders {
    if offered.has(holder) { @types_at(arrangement, place, holder.key) }
  }
}

pub fn Layout.sheet(self, page: Page) -> Sheet {
  match page {
    :top => @top
    :other => {
      late = Leaf { label: "New this haul…", action: :open(:late) }
      keys = Leaf { label: "Keys…", action: :open(:keys) }
      evenly([
        spell,
        keys,
        if @late.all(leaf => leaf.action is :vacant) { sheets.vacancy } else { late },
      ])
    }
    :spelling => keyboards.spelling_sheet(@habits)
    :keys => keyboards.key_sheet()
    :late => Sheet { tree: sheets.growing_tree, leaves: @late }
  }
}

// Gives each leaf a button of its own.
fn evenly(leaves: [Leaf]) -> Sheet {
  require 1 <= leaves.size <= 3

  Sheet { tree: Tree { leaf_count: leaves.size, bands: [] }, leaves }
}

spec fn types(leaf: Leaf, option: Option) -> Bool {
  leaf.label == option.label and leaf.action is :send(:line(text, _)) and text == option.key
}

fn menu_layout(offered: Map<Identity, Option>, topic: Str, edit known: Memory) -> Layout {
  proved require every holder, option in offered { holder.key == option.key }

  // However rare an option is, a leaf shows its label and types its key.
  claim every _, option in offered {
    (result.top.leaves + result.late).any(leaf => types(leaf, option))
  }

  // And that leaf is where the arrangement of the menu's pin has the option's place.
  claim memory.has_pinned(
    old known,
    known,
    (old known).pin_number(topic, offered.keys()),
    offered.keys(),
  )
  claim known.pins.get((old known).pin_number(topic, offered.keys())) is some(pinned)
    and pinned.topic == topic
    and result.types_keys(
      Arrangement(pinned.first, known.habits(topic)),
      pinned.holders,
      offered.keys(),
    )

  pin = known.pin(topic, offered.keys())
  census = Census(pin.holders)
  leaves = pin.holders.map(holder => option_leaf(offered, holder, census))
  prove every holder, option in offered {
    leaves.has(option_leaf(offered, holder, census))
      and types(option_leaf(offered, holder, census), option)
  }

  placed_layout(leaves, pin.first, known.habits(topic))
}

// `places` names the first of the leaves. The rest joined later.
fn placed_layout(leaves: [Leaf], places: [Text], habits: [Text]) -> Layout {
  require places.size <= leaves.size
  claim every leaf in leaves { (result.top.leaves + result.late).has(leaf) }
  claim every place, leaf in leaves {
    if leaf.action is :send(:line(key, _)) {
      result.types_at(Arrangement(places, habits), place, key)
    }
  }

  Arrangement { tree: shape, order } = Arrangement(places, habits)
  top = order.map(place => if place < places.size { leaves[place] } else { other })
  Layout { top: Sheet { tree: shape, leaves: top }, late: leaves[places.size..], habits }
}

fn option_leaf(offered: Map<Identity, Option>, holder: Identity, census: Census) -> Leaf {
  option = offered.get(holder) else return sheets.vacancy
  Leaf { label: option.label, action: :send(:line(option.key, census.habit(holder))) }
}

// `named` is the ways out that the question names now.
fn range_layout(
  numbers: Numbers,
  exits: Exits,
  named: Map<Identity, Option>,
  habits: [Text],
) -> Layout {
  proved require every holder, way_out in named { holder.key == way_out.key }
  proved require exits.has_all(named.keys())
  claim identical(result.top.tree, numbers_tree(numbers.all, exits.first, habits))
  claim result.top.tree.leaf_count > numbers.all.count()
  claim result.top.numbers is some(shown)
    and shown.all == numbers.all
    and shown.offered == numbers.offered
    and every way_out in shown.stand_ins {
      is_named(way_out, named) and exits.first.has(way_out.key)
    }

  claim every leaf in result.top.leaves + result.late {
    if leaf.action is :send(_) {
      any _, way_out in named { types(leaf, way_out) }
    }
  }

  claim every _, way_out in named {
    numbers.offered.writes(way_out.key) or result.has_way_out(way_out.key)
  }

  Numbers { all, offered, .. } = numbers

  // Only if the range began with a way out's key did that number's presses already choose one.
  Placement { on_top, stand_ins, late } = Placement(
    unoffered(exits, named, offered),
    places_after_numbers(all, exits.first, habits),
    it => exits.first.has(it.key) and all.writes(it.key) and offered.position_of(it.key) is none,
  )

  top = Sheet {
    tree: numbers_tree(all, exits.first, habits),
    numbers: Numbers { all, offered, stand_ins },
    leaves: [other] + on_top,
  }

  Layout { top, late, habits }
}

// The way out in each place, unless it's one of the numbers.
fn unoffered(exits: Exits, named: Map<Identity, Option>, offered: Range) -> List<Option?> {
  proved require every holder, way_out in named { holder.key == way_out.key }
  proved require exits.has_all(named.keys())
  claim result.size == exits.holders.size
  claim every held in result {
    if held is some(way_out) { is_named(way_out, named) }
  }

  claim every _, way_out in named {
    offered.writes(way_out.key) or any held in result { held is some(it) and it.key == way_out.key }
  }

  placements.held(exits, named, key => offered.writes(key))
}

// The ways out that have leaves after the numbers, commonest last.
fn places_after_numbers(all: Range, first: [Text], habits: [Text]) -> List<Size> {
  claim every place in result { place < first.size }

  placements
    .places_on_top(first, key => all.writes(key))
    .sorted_by(place => tally(habits, first[place]))
}

// It's told only the keys that the question began with, so no later way out can move a number.
pub fn numbers_tree(all: Range, first: [Text], habits: [Text]) -> Tree {
  claim result.leaf_count > all.count()

  sheets.range_tree(
    all,
    places_after_numbers(all, first, habits).map(place => first[place]),
    habits,
  )
}

spec fn is_named(way_out: Option, named: Map<Identity, Option>) -> Bool {
  any _, shown in named { shown == way_out }
}

// Offers numbers if that's what the crew enters here, and otherwise any answer that they've
// repeated. A way out's key counts as neither.
fn open_layout(exits: Exits, named: Map<Identity, Option>, habits: [Text]) -> Layout {
  proved require every holder, way_out in named { holder.key == way_out.key }
  proved require exits.has_all(named.keys())
  claim every leaf in result.top.leaves + result.late {
    if leaf.action is :send(:line(key, _)) {
      leaf == enter or leaf.label == key or shows_one_of(leaf, named)
    }
  }

  entered: List<Text> = habits.map(habit => if exits.first.has(habit) { "" } else { habit })
  if Range.suggested_by(entered) is some(range) {
    return range_layout(Numbers { all: range, offered: range }, exits, named, habits)
  }

  repeated = Set.of(entered).keys().filter(text => text != "" and tally(habits, text) > 1).sorted()
  words = repeated.map(text => Leaf { label: text, action: :send(:line(text, text)) })
  list_layout(words, [spell, enter], exits, named, habits)
}

// Ranks the ways out between `before` and `after`, which between them offer Enter.
fn list_layout(
  before: [Leaf],
  after: [Leaf],
  exits: Exits,
  named: Map<Identity, Option>,
  habits: [Text],
) -> Layout {
  claim every leaf in result.top.leaves + result.late {
    leaf.action is :vacant or before.has(leaf) or after.has(leaf) or shows_one_of(leaf, named)
  }

  held = placements.held(exits, named, is_enter).map(way_out => {
    Option { key, label, .. } = way_out else return none
    is_alike = (before + after).any(leaf => leaf.label == label)
    Option { key, label: if is_alike { menus.keyed(key, label) } else { label } }
  })

  prove every way_out in held { way_out is none or shows_one_of(leaf_for(way_out), named) }

  // A way out stands in for its key if that has been learned as a word.
  places = placements.places_on_top(exits.first, is_enter)
  Placement { on_top, stand_ins, late } =
    Placement(held, places, it => before.any(word => word.action == leaf_for(it).action))
  words = before.map(word => {
    stand_in = stand_ins.first_where(it => leaf_for(it).action == word.action)
    if stand_in is some(it) { leaf_for(it) } else { copy word }
  })

  prove every leaf in words { before.has(leaf) or shows_one_of(leaf, named) }
  prove every leaf in on_top { leaf.action is :vacant or shows_one_of(leaf, named) }
  prove every leaf in late { leaf.action is :vacant or shows_one_of(leaf, named) }

  answers =
    before.map(habit_of) + places.map(place => some(exits.first[place])) + after.map(habit_of)
  unlisted = habits.count(habit => not answers.has(habit))
  top = Sheet.ranked(
    words + on_top + after,
    answers.map(answer => answer.map(it => tally(habits, it)) else unlisted),
  )
  match top.on_spare_button(late) {
    some(wider) => Layout { top: wider, habits }
    none => Layout { top, late, habits }
  }
}

fn is_enter(key: Str) -> Bool { key == "" }

spec fn shows_one_of(leaf: Leaf, named: Map<Identity, Option>) -> Bool {
  any _, way_out in named {
    leaf.action is :send(:line(key, _))
      and key == way_out.key
      and leaf.label.contains(way_out.label)
  }
}

fn habit_of(leaf: Leaf) -> Text? {
  if leaf.action is :send(:line(_, habit)) { habit } else { none }
}
