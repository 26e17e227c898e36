// A sheet is one tree together with what its leaves do.
import extra/tui
import ./numbers { Range }
import ./ranking
import ./tree { Band, Span, Tree }

// What to type, and for a line, what to learn from it.
pub type Answer = line(text: Text, habit: Text?) | key(tui.Key)

// Every prompt starts at `top`. The other pages reach what that doesn't list.
pub type Page = top | other | spelling | keys | late

pub type Action =
  | send(Answer)
  | open(Page)
  | spell(Char)
  | send_spelling
  | vacant  // It holds the place of an option or a number that isn't on offer.

pub data Leaf { label: Text, action: Action }

pub const vacancy: Leaf = Leaf { label: "", action: :vacant }

// Each number in `all` has a leaf, which is vacant unless it's in `offered` too.
pub data Numbers { all: Range, offered: Range } where all.holds(offered)

// The leaves of the numbers that are on offer.
fn Numbers.span(self) -> Span {
  Span { start: @offered.low - @all.low, end: @offered.high - @all.low + 1 }
}

fn Numbers.text_at(self, leaf: Size) -> Text { @offered.text_at(leaf - @span().start) }

// The tree's leaves are the numbers, then `leaves`, and then any vacancies.
pub data Sheet { tree: Tree, numbers: Numbers? = none, leaves: List<Leaf> }

pub fn Sheet.ranked(leaves: [Leaf], tallies: [Size]) -> Sheet {
  require leaves.size == tallies.size, leaves.size > 0
  claim result.numbers is none and result.tree.leaf_count == result.leaves.size
  claim every leaf in leaves { result.leaves.has(leaf) }

  ranked = ranking.rank(leaves, tallies)
  Sheet { tree: Tree { leaf_count: leaves.size, bands: ranked.bands }, leaves: ranked.items }
}

pub fn Sheet.of_numbers(numbers: Numbers, habits: [Text], last: Leaf) -> Sheet {
  claim result.numbers == numbers and result.tree.leaf_count == numbers.all.count() + 1

  Sheet {
    tree: Tree { leaf_count: numbers.all.count() + 1, bands: numbers.all.bands(habits) },
    numbers,
    leaves: [last],
  }
}

// Gives more places than any list could fill.
const growing_levels = 31

// For a list that grows. The tree is the same however long the list is, so no leaf ever moves.
pub const growing_tree: Tree = Tree {
  leaf_count: 3.pow(growing_levels) - 1,
  bands: List.filled_by(growing_levels, level => Band {
    span: Span { start: 3.pow(level) - 1, end: 3.pow(level + 1) - 1 },
    weight: 9.0.powi(-level),
  }),
}

fn Sheet.number_count(self) -> Size { @numbers?.all.count() else 0 }

pub fn Sheet.action(self, at: Size) -> Action {
  if @numbers is some(numbers) and at < numbers.all.count() {
    if not numbers.span().has(at) { return :vacant }
    text = numbers.text_at(at)
    return :send(:line(text, text))
  }

  (@leaves.get(at - @number_count()) else return :vacant).action
}

pub spec fn Sheet.is_vacant(self, at: Int) -> Bool {
  if @numbers is some(numbers) and at < numbers.all.count() { return not numbers.span().has(at) }
  leaf = @leaves.get(at - @number_count()) else return true
  leaf.action is :vacant
}

// Says what's on offer within a span. Its numbers take one label between them.
pub fn Sheet.labels(self, span: Span) -> List<Text> {
  claim every at in span.start..span.end { @is_vacant(at) or not result.is_empty() }
  claim every at, leaf in @leaves {
    if span.has(@number_count() + at) and leaf.action is not :vacant { result.has(leaf.label) }
  }

  var labels = List<Text>()
  if @numbers is some(numbers) and span.overlap(numbers.span()) is some(shown) {
    low = numbers.text_at(shown.start)
    high = numbers.text_at(shown.end - 1)
    labels.push(if low == high { low } else { "{low} to {high}" })
  }

  for at, leaf in @leaves {
    if span.has(@number_count() + at) and leaf.action is not :vacant { labels.push(leaf.label) }
  }

  labels
}
