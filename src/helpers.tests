// Helpers that several modules' tests share.
import ./tree { Tree }

pub fn depth_of(tree: Tree, leaf: Int) -> Int {
  var span = tree.root(), depth = 0
  while span.size() > 1 {
    span = tree.split(span).first_where(part => part.has(leaf)) else panic("no part has the leaf")
    depth += 1
  }

  depth
}
