import ./helpers { depth_of }
import ./tree { Tree }

// The presses that each item takes, found by walking the tree.
fn presses(tallies: [Size]) -> List<Int> {
  items = List.filled_by(tallies.size, at => at)
  ranking = rank(items, tallies)
  shape = Tree { leaf_count: tallies.size, bands: ranking.bands }
  items.map(item => depth_of(shape, ranking.items.find(item) else panic("an item was lost")))
}

// The least cost of any tree, by trying every depth for every item. A leaf at depth d takes up
// 3^(5 - d) of the room.
fn least_cost(weights: [Int], room: Int) -> Int? {
  weight = weights.first() else return 0
  [1, 2, 3, 4, 5]
    .filter_map(depth => {
      left = room - 3.pow(5 - depth)
      if left < 0 {
        none
      } else {
        least_cost(weights[1..], left).map(cost => cost + weight * depth)
      }
    })
    .min()
}

expect presses([2, 900, 0, 80, 1]) == [2, 1, 2, 1, 2]
expect presses([0, 0, 0, 0]) == [1, 1, 2, 2]
expect presses(List.filled(243, 0)).all(count => count == 5)
expect rank(['a', 'b', 'c'], [1, 50, 7]).items == ['a', 'b', 'c']

test "items that were never chosen stay in order" {
  items = List.filled_by(each(1..100), at => at)
  expect rank(items, items.map(_ => Size(0))).items == items
}

type FewUses = List<u8> where 2 <= it.size <= 6

test "no other tree takes fewer presses" (counts: FewUses) {
  weights = counts.map(count => Int(count) * counts.size + 1)
  var cost = 0
  for at, depth in presses(counts.map(count => Size(count))) { cost += depth * weights[at] }
  expect least_cost(weights, 243) == cost
}

test "a commoner item never takes more presses" (first: u16, rest: List<u16>) {
  tallies = ([first] + rest).map(count => Size(count))
  depths = presses(tallies)
  expect depths == huffman_depths(tallies.map(count => count * tallies.size + 1))
  for a in 0..tallies.size {
    for b in 0..tallies.size {
      if tallies[a] > tallies[b] { expect depths[a] <= depths[b] }
    }
  }
}

test "leaves that weigh nothing take the spare button of an even list, and move no other" (
  pairs: List<(u8, u8)>,
  added: u8,
) {
  tallies = ([(0, 0)] + pairs).flat_map(((a, b)) => [Size(a), Size(b)])
  bands = rank(tallies, tallies).bands
  (shape, wider) =
    (Tree { leaf_count: tallies.size, bands }, Tree { leaf_count: tallies.size + added + 2, bands })
  for leaf in 0..tallies.size {
    expect helpers.parts_to(wider, leaf) == helpers.parts_to(shape, leaf)
  }
}
