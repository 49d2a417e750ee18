// Times renames in deep trees that have a mount at every level.

import pathwalk { Place, Problem, Tree }

fn a_mount_in_each_of_200_000_folders() {
  var tree = Tree(), bottom = tree.root()
  for _ in 0..200_000 {
    bottom = tree.make_folder(bottom, "d")
    _ = tree.mount(tree.add_volume(), tree.make_folder(bottom, "m"))
  }

  (x, to) = (tree.make_folder(bottom, "x"), tree.make_folder(bottom, "to"))
  start = Clock.monotonic()
  tree.rename(bottom, "x", bottom, "y")
  tree.rename(bottom, "y", to, "y")
  time = Clock.monotonic() - start
  if time > 1s { panic("two renames took {time}") }
  if tree.resolve(bottom, "to/y") != x { panic("the folder didn't move") }
}

// A step for each folder and each mount takes milliseconds, and one for each pair takes seconds.
const depth = 50_000

// What the mounts are made through: no bind, whether or not /work has one, a bind of /work, or a
// bind of each one's own level.
type View = plain | beside_a_bind | one_bind | many_binds

// The folder that's moved: an empty one below all the levels, or the one that has them all.
type Moved = leaf | chain

type Destination = same_folder | sibling | root

// Makes /work/d/d/… from the bottom up, which keeps each call near the root. Returns the tree with
// /work and its deepest folder.
fn deep_tree(view: View) -> (Tree, Place, Place) {
  var tree = Tree()
  (root, spare) = (tree.root(), tree.add_volume())
  (work, views) = (tree.make_folder(root, "work"), tree.make_folder(root, "views"))
  shown = if view == :one_bind { tree.bind(work, views) } else { work }
  if view == :beside_a_bind { _ = tree.bind(work, views) }

  // A rename looks at the mounts if they're fewer than the folders above it, so make that so.
  bottom = tree.make_folder_at(none, work, "d" + "/d".repeat(2 * depth), :make)
  for n in 0..depth {
    var level = tree.make_folder(shown, "new")
    tree.rename(shown, "d", level, "d")
    if view == :many_binds { level = tree.bind(level, tree.make_folder(views, "{n}")) }
    _ = tree.mount(spare, tree.make_folder(level, "m"))
    tree.rename(shown, "new", shown, "d")
  }

  (tree, work, bottom)
}

fn is_quick_and_right(view: View, moved: Moved, destination: Destination) -> Bool {
  var (tree, work, bottom) = deep_tree(view)
  _ = tree.make_folder(bottom, "d")
  folder = if moved == :leaf { bottom } else { work }
  new_folder = match destination {
    :same_folder => folder
    :sibling => tree.make_folder(folder, "to")
    :root => tree.root()
  }

  var refusal: Problem? = none
  start = Clock.monotonic()
  tree.rename(folder, "d", new_folder, "moved") catch problem { refusal = problem }
  time = Clock.monotonic() - start

  strands_mounts = view == :one_bind and moved == :chain and destination == :root
  is_right = if strands_mounts { refusal == :busy } else { refusal is none }
  if is_right and time < 1s { return true }
  Log.line("{view}: moving the {moved} to the {destination} took {time}, and is right: {is_right}")
  false
}

fn main() -> u8 {
  var status: u8 = 0
  for view in View.all {
    for moved in Moved.all {
      for destination in Destination.all {
        if not is_quick_and_right(view, moved, destination) { status = 1 }
      }
    }
  }

  a_mount_in_each_of_200_000_folders()
  status
}
