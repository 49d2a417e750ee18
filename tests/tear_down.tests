import pathwalk { Tree, Volume }
import ./helpers { add, at, tree_of }
import ./jail { failure }

// Returns the tree, and the volume that's mounted on /box/tmp.
fn sandbox() -> (Tree, Volume) {
  var tree = tree_of(["usr/", "usr/lib/", "usr/lib/libc", "box/", "box/usr/"])
  for line in ["box/etc/", "box/etc/conf", "box/tmp/", "box/tmp/under"] { add(edit tree, line) }
  _ = tree.bind(at(edit tree, "usr"), at(edit tree, "box/usr"))
  scratch = tree.add_volume()
  _ = tree.make_file(tree.mount(scratch, at(edit tree, "box/tmp")), "out")
  (tree, scratch)
}

test "a folder where a file is wanted has one message, for opening and for renaming" {
  var (tree, _) = sandbox()
  root = tree.root()
  opening = failure(() => tree.open_or_make_at(none, root, "/usr"))
  expect "{opening}" == `"usr" at byte 1: that is a folder`
  renaming = failure(() => tree.rename_at(none, root, "/box/etc/conf", "/usr/lib"))
  expect "{renaming}" == `in the new path, "lib" at byte 5: that is a folder`
}
