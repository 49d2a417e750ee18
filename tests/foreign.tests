// A place means nothing to another tree, but passing one there mustn't break that tree's rules.

import pathwalk { Tree, WalkError }

test "a place that matches a folder of another volume is stale, and doesn't hang a walk" {
  // In both trees, the third folder has the serial number 1, but not in the same volume.
  var other = Tree(), tree = Tree()
  _ = other.add_volume()
  foreign = other.make_folder(other.root(), "a")
  top = tree.mount(tree.add_volume(), tree.root())
  _ = tree.make_folder(top, "a")
  tree.unmount(top)

  expect tree.resolve_confined(tree.root(), foreign, "..") fails WalkError { problem: :stale, .. }
  expect tree.make_file(foreign, "f") fails :stale
}
