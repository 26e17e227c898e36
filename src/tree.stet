// The tree of choices behind every prompt. Its leaves are numbered from 0, and each node is a span
// of them, which a press narrows to one of up to three parts. No node is stored, so a range of a
// billion numbers costs no more than a short menu.

// The leaves from `start` up to, but not including, `end`.
pub data Span { start: Size, end: Size } where start < end

pub fn Span.size(self) -> Int { @end - @start }

pub fn Span.has(self, leaf: Int) -> Bool { @start <= leaf < @end }

pub fn Span.overlap(self, other: Span) -> Span? {
  (start, end) = (max(@start, other.start), min(@end, other.end))
  if start < end { Span { start, end } } else { none }
}

// Adds `weight` to each leaf of a span. Heavier leaves end up nearer the root.
pub data Band { span: Span, weight: F64 }

pub type LeafCount = Size where it >= 1

pub data Tree { leaf_count: LeafCount, bands: List<Band> }

pub fn Tree.root(self) -> Span { Span { start: 0, end: @leaf_count } }

// Divides a span among the three choosing buttons, in parts of about equal weight. The claims hold
// whatever the weights are, so nothing that's learned can hide a leaf.
pub fn Tree.split(self, span: Span) -> List<Span> {
  claim result.size == min(span.size(), 3)
  claim result[0].start == span.start and result[result.size - 1].end == span.end
  claim every at in 1..result.size { result[at - 1].end == result[at].start }
  claim terminates

  Span { start, end } = span
  if span.size() == 1 { return [span] }
  if span.size() == 2 {
    return [Span { start, end: start + 1 }, Span { start: start + 1, end }]
  }

  first = @cut(start, end - 2, @weight(start, end) / 3.0)
  second = @cut(first, end - 1, @weight(first, end) / 2.0)
  [Span { start, end: first }, Span { start: first, end: second }, Span { start: second, end }]
}

// Returns where the part that begins at `start` should end, to weigh as near `target` as it can.
// A tie goes to the longer part, which ranking.stet relies on.
fn Tree.cut(self, start: Size, latest: Size, target: F64) -> Size {
  require start < latest
  claim start < result <= latest

  var low: Size = start + 1, high = latest
  while low < high {
    invariant start < low <= high <= latest
    decreases high - low

    middle = low + (high - low) / 2
    if @weight(start, middle) < target { low = middle + 1 } else { high = middle }
  }

  is_shorter_nearer = target - @weight(start, low - 1) < @weight(start, low) - target
  if low - 1 > start and is_shorter_nearer { low - 1 } else { low }
}

pub fn Tree.weight(self, start: Size, end: Size) -> F64 {
  var total = 0.0
  for band in @bands {
    overlap = min(end, band.span.end) - max(start, band.span.start)
    if overlap > 0 { total += F64(overlap) * band.weight }
  }

  total
}

// The parts that someone takes who always presses the button that shows their leaf. Even a tree
// with one leaf takes a press.
pub spec fn route(tree: Tree, from: Span, leaf: Int) -> [Int] {
  decreases from.size()
  claim result.size >= 1 and every at in result { 0 <= at < 3 }

  at = part_with(tree, from, leaf)
  part = tree.split(from)[at]
  if part.size() == 1 { [at] } else { [at] + route(tree, part, leaf) }
}

pub spec fn part_with(tree: Tree, span: Span, leaf: Int) -> Int {
  parts = tree.split(span)
  if parts[0].has(leaf) {
    0
  } else if parts.size > 1 and parts[1].has(leaf) {
    1
  } else {
    parts.size - 1
  }
}

pub spec fn Tree.route_to(self, leaf: Int) -> [Int] { route(self, @root(), leaf) }

// Where someone ends up who takes these parts in turn.
pub spec fn follow(tree: Tree, from: Span, presses: [Int]) -> Span {
  at = presses.first() else return from
  follow(tree, tree.split(from).get(at) else from, presses[1..])
}

pub proof fn every_leaf_is_reachable(tree: Tree, from: Span, leaf: Int) {
  require from.has(leaf)
  decreases from.size()
  claim follow(tree, from, route(tree, from, leaf)).start == leaf
  claim follow(tree, from, route(tree, from, leaf)).size() == 1

  part = tree.split(from)[part_with(tree, from, leaf)]
  if part.size() > 1 { every_leaf_is_reachable(tree, part, leaf) }
}
