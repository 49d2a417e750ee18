// A place means nothing to another tree, but passing one there mustn't break that tree's rules.

import pathwalk { Tree, WalkError }
import ./helpers { at, tree_of }

test "a place that matches a folder of another volume is stale, and doesn't hang a walk" {
  // In both trees, the third folder has the serial number 1, but not in the same volume.
  var other = Tree(), tree = Tree()
  _ = other.add_volume()
  foreign = other.make_folder(other.root(), "a")
  top = tree.mount(tree.add_volume(), tree.root())
  _ = tree.make_folder(top, "a")
  tree.unmount(top)

  expect tree.resolve_confined(tree.root(), foreign, "..") fails WalkError { problem: :stale, .. }
  expect tree.make_file(foreign, "f") fails :stale
}

test "a place that only shares its serial numbers with a root doesn't get that root's answers" {
  var other = tree_of(["f", "jail/"]), tree = tree_of(["first/", "jail/", "jail/secret"])
  (foreign, jail) = (at(edit other, "jail"), at(edit tree, "jail"))
  for _ in 0..3 { _ = tree.resolve_confined(jail, jail, "secret") }

  expect tree.resolve_confined(foreign, jail, "secret") fails WalkError { problem: :stale, .. }
  expect tree.resolve_confined(jail, foreign, "secret") fails WalkError { problem: :stale, .. }
}
