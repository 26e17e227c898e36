fn span(start: Size, end: Size) -> Span { Span { start, end } }

test "even weights give even thirds" {
  tree = Tree { leaf_count: 9, bands: [Band { span: span(0, 9), weight: 1.0 }] }
  expect tree.split(tree.root()) == [span(0, 3), span(3, 6), span(6, 9)]
  expect tree.split(span(3, 5)) == [span(3, 4), span(4, 5)]
  expect tree.split(span(3, 4)) == [span(3, 4)]
}

test "a heavy leaf gets a button to itself" {
  bands: List<Band> = [
    Band { span: span(0, 100), weight: 1.0 },
    Band { span: span(40, 41), weight: 900.0 },
  ]
  tree = Tree { leaf_count: 100, bands }
  expect tree.split(tree.root()) == [span(0, 40), span(40, 41), span(41, 100)]
}
