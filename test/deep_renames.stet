// Times renames in deep trees that have a mount at every level.

import pathwalk { Place, Tree }

fn a_mount_in_each_of_200_000_folders() {
  var tree = Tree(), bottom = tree.root()
  for _ in 0..200_000 {
    bottom = tree.make_folder(bottom, "d")
    _ = tree.mount(tree.add_volume(), tree.make_folder(bottom, "m"))
  }

  (x, to) = (tree.make_folder(bottom, "x"), tree.make_folder(bottom, "to"))
  start = Clock.monotonic()
  tree.rename(bottom, "x", bottom, "y")
  tree.rename(bottom, "y", to, "y")
  time = Clock.monotonic() - start
  if time > 1s { panic("two renames took {time}") }
  if tree.resolve(bottom, "to/y") != x { panic("the folder didn't move") }
}

fn main() { a_mount_in_each_of_200_000_folders() }
