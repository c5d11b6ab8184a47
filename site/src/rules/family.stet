// Which trees came from which. A parent is always older than its seedling, so no line has a loop.
import ./woods { Tree }

pub fn parent_of(tree: Tree) -> Size? {
  if tree.origin is :wild(_, seed) { seed.parent } else { none }
}

// The tree's parent, then that one's, and so on back to a tree that isn't wild.
pub fn ancestors(trees: [Tree], id: Size) -> List<Size> {
  var line = List<Size>()
  while parent_of(trees[line.last() else id]) is some(parent) { line.push(parent) }
  line
}

pub fn descendants(trees: [Tree], id: Size) -> List<Size> {
  var found = Set<Size>()
  for later, tree in trees {
    if parent_of(tree) is some(parent) and (parent == id or found.has(parent)) {
      _ = found.add(later)
    }
  }

  found.keys()
}
