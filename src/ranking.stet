// Arranges a list so that it takes as few presses as possible on average, by a ternary Huffman
// code.
import ./tree { Band, Span }

// The items in the order of a tree's leaves, and the bands that give the tree its shape.
pub data Ranking<T> { items: List<T>, bands: List<Band> }

// `tallies` says how often each item was chosen. Items that take equally many presses keep their
// order, so they're easy to find, and a small change in habits usually moves nothing.
pub fn rank<T: Copy + Equal>(items: [T], tallies: [Size]) -> Ranking<T> {
  require items.size == tallies.size
  claim result.items.size == items.size
  claim every item in items { result.items.has(item) }
  claim every item in result.items { items.has(item) }

  // Items that were never chosen weigh at most one use between them.
  depths = huffman_depths(tallies.map(count => count * tallies.size + 1))
  order = List.filled_by(items.size, at => at).sorted_by(at => depths[at])
  Ranking { items: order.map(at => items[at]), bands: bands_for(depths.sorted()) }
}

data Node { weight: Int, id: Size }

fn is_lighter(a: Node, b: Node) -> Bool { (a.weight, a.id) < (b.weight, b.id) }

fn huffman_depths(weights: [Int]) -> List<Int> {
  var heap = Heap<Node>(), parents = List.filled(weights.size, 0)
  for id, weight in weights { heap.push(Node { weight, id }, is_lighter) }

  // An even count leaves one button unused, which costs least among the rarest items.
  var width = if weights.size % 2 == 0 { 2 } else { 3 }
  while heap.size > 1 {
    var parent = Node { weight: 0, id: parents.size }
    for _ in 0..width {
      child = heap.pop(is_lighter) else panic("each merge leaves an odd number of nodes")
      parent.weight += child.weight
      parents[child.id] = parent.id
    }

    parents.push(0)
    heap.push(parent, is_lighter)
    width = 3
  }

  var depths = List.filled(parents.size, 0)
  for id in reverse 0..parents.size - 1 { depths[id] = depths[parents[id]] + 1 }
  depths.truncate(weights.size)

  // Among equal weights, earlier items get the shorter paths, so that they all stay in order.
  shortest_first = depths.sorted()
  heaviest_first = List.filled_by(weights.size, id => id).sorted_by(id => -weights[id])
  for place, id in heaviest_first { depths[id] = shortest_first[place] }
  depths
}

// Each level weighs a third of the one above, so splitting in thirds puts every leaf at its depth.
fn bands_for(sorted_depths: [Int]) -> List<Band> {
  var bands = List<Band>(), end = sorted_depths.size, weight = 1.0
  for depth in reverse 0..=(sorted_depths.last() else 0) {
    start = sorted_depths.count(other => other < depth)
    if start < end { bands.push(Band { span: Span { start, end }, weight }) }
    end = start
    weight *= 3.0
  }

  bands
}
