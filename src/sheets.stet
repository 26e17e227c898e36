// A sheet is one tree together with what its leaves do.
import extra/tui
import ./menus { Option }
import ./numbers { Range }
import ./ranking
import ./tree { Band, Span, Tree }

// What to type, and for a line, what to learn from it.
pub type Answer = line(text: Text, habit: Text?) | key(tui.Key)

// Every prompt starts at `top`. The other pages reach what that doesn't list.
pub type Page = top | other | spelling | keys | late

pub type Action =
  | send(Answer)
  | open(Page)
  | spell(Char)
  | send_spelling
  | vacant  // It holds the place of an option or a number that isn't on offer.

pub data Leaf { label: Text, action: Action }

pub const other: Leaf = Leaf { label: "Other…", action: :open(:other) }
pub const spell: Leaf = Leaf { label: "Spell…", action: :open(:spelling) }
pub const enter: Leaf = Leaf { label: "Enter", action: :send(:line("", "")) }
pub const vacancy: Leaf = Leaf { label: "", action: :vacant }

// Each number in `all` has a leaf, which is vacant unless it's in `offered` too, or is the key of
// one of `stand_ins`. Those are ways out whose keys were named while they were still numbers, and
// keep those presses.
pub data Numbers { all: Range, offered: Range, stand_ins: List<Option> = [] }
  where all.holds(offered)

fn Numbers.stand_in(self, leaf: Int) -> Option? {
  @stand_ins.first_where(way_out => @all.position_of(way_out.key) == leaf)
}

// The leaves of the numbers that are on offer.
fn Numbers.span(self) -> Span {
  Span { start: @offered.low - @all.low, end: @offered.high - @all.low + 1 }
}

fn Numbers.text_at(self, leaf: Size) -> Text { @offered.text_at(leaf - @span().start) }

// The tree's leaves are the numbers, then `leaves`, and then any vacancies.
pub data Sheet { tree: Tree, numbers: Numbers? = none, leaves: List<Leaf> }

pub fn Sheet.ranked(leaves: [Leaf], tallies: [Size]) -> Sheet {
  require leaves.size == tallies.size, leaves.size > 0
  claim result.numbers is none and result.tree.leaf_count == result.leaves.size
  claim every leaf in leaves { result.leaves.has(leaf) }
  claim every leaf in result.leaves { leaves.has(leaf) }

  ranked = ranking.rank(leaves, tallies)
  Sheet { tree: Tree { leaf_count: leaves.size, bands: ranked.bands }, leaves: ranked.items }
}

// A ranked sheet with an even number of leaves has a button to spare. This puts `more` behind it.
// They weigh nothing and a vacancy follows them, so no leaf moves however many are added.
pub fn Sheet.on_spare_button(self, more: [Leaf]) -> Sheet? {
  if more.all(leaf => leaf.action is :vacant) or @leaves.size % 2 == 1 { return none }
  leaves = @leaves + more
  Sheet { tree: Tree { leaf_count: leaves.size + 1, bands: @tree.bands }, leaves }
}

pub fn tally(habits: [Text], answer: Str) -> Size { habits.count(habit => habit == answer) }

// What a way out weighs, as a share of all the numbers. The least puts it within three presses. The
// most leaves the usual number a button of its own.
const least_share = 0.0625
const most_share = 0.2

// Its leaves are the numbers, "Other…", and then a way out for each of `keys`, commonest last.
pub fn range_tree(all: Range, keys: [Text], habits: [Text]) -> Tree {
  claim result.leaf_count == all.count() + 1 + keys.size

  var shape = Tree {
    leaf_count: all.count() + 1 + keys.size,
    bands: all.bands(habits.filter(habit => not keys.has(habit))),
  }

  numbers = shape.weight(0, all.count())
  for at, key in keys {
    leaf = all.count() + 1 + at
    share = F64(tally(habits, key)) / F64(max(habits.size, 1))

    // A last leaf that weighs as much as the rest always has a button of its own.
    weight = if at == keys.size - 1 and is_usual(habits, key) {
      shape.weight(0, leaf)
    } else {
      numbers * share.clamp(least_share, most_share)
    }

    shape.bands.push(Band { span: Span { start: leaf, end: leaf + 1 }, weight })
  }

  shape
}

// Whether it's the commonest answer, and would get its share of the three buttons' use.
fn is_usual(habits: [Text], answer: Str) -> Bool {
  count = tally(habits, answer)
  count > 0 and count * 3 >= habits.size and habits.all(habit => tally(habits, habit) <= count)
}

// Gives more places than any list could fill.
const growing_levels = 31

// For a list that grows. The tree is the same however long the list is, so no leaf ever moves.
pub const growing_tree: Tree = Tree {
  leaf_count: 3.pow(growing_levels) - 1,
  bands: List.filled_by(growing_levels, level => Band {
    span: Span { start: 3.pow(level) - 1, end: 3.pow(level + 1) - 1 },
    weight: 9.0.powi(-level),
  }),
}

fn Sheet.number_count(self) -> Size { @numbers?.all.count() else 0 }

pub fn Sheet.action(self, at: Size) -> Action {
  if @numbers is some(numbers) and at < numbers.all.count() {
    text = if numbers.span().has(at) {
      numbers.text_at(at)
    } else {
      (numbers.stand_in(at) else return :vacant).key
    }

    return :send(:line(text, text))
  }

  (@leaves.get(at - @number_count()) else return :vacant).action
}

pub spec fn Sheet.is_vacant(self, at: Int) -> Bool {
  if @numbers is some(numbers) and at < numbers.all.count() {
    return not numbers.span().has(at) and numbers.stand_in(at) is none
  }

  leaf = @leaves.get(at - @number_count()) else return true
  leaf.action is :vacant
}

// Says what's on offer within a span. Its numbers take one label between them.
pub fn Sheet.labels(self, span: Span) -> List<Text> {
  claim every at in span.start..span.end { @is_vacant(at) or not result.is_empty() }
  claim every at, leaf in @leaves {
    if span.has(@number_count() + at) and leaf.action is not :vacant { result.has(leaf.label) }
  }

  var labels = List<Text>()
  if @numbers is some(numbers) and span.overlap(numbers.span()) is some(shown) {
    low = numbers.text_at(shown.start)
    high = numbers.text_at(shown.end - 1)
    labels.push(if low == high { low } else { "{low} to {high}" })
  }

  if @numbers is some(numbers) {
    for way_out in numbers.stand_ins {
      if numbers.all.position_of(way_out.key) is some(at) and span.has(at) {
        labels.push(way_out.label)
      }
    }
  }

  for at, leaf in @leaves {
    if span.has(@number_count() + at) and leaf.action is not :vacant { labels.push(leaf.label) }
  }

  labels
}
