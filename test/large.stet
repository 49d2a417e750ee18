// Runs built code on inputs far larger than the other tests use.

import pathwalk { Options, Tree }
import ../tests/checks { ensure }

fn a_million_names_in_one_folder() {
  count = 1_000_000
  var tree = Tree(Options { cached_names: 0, cached_blocks: 0 })
  root = tree.root()

  // In this order each split is at the front of the folder's index.
  for n in reverse 0..count { _ = tree.make_file(root, n.zero_pad(7)) }

  before = tree.block_reads()
  for n in 0..count { _ = tree.resolve(root, n.zero_pad(7)) }
  ensure(tree.block_reads() - before == count, "each name costs one read")

  for n in 0..count { tree.remove(root, n.zero_pad(7)) }
  ensure(tree.list(root).is_empty(), "every name was removed")
}

fn a_deep_tree_and_a_long_path() {
  depth = 100_000
  var tree = Tree()
  jail = tree.make_folder(tree.root(), "jail")
  var bottom = jail
  for _ in 0..depth { bottom = tree.make_folder(bottom, "d") }

  down_and_far_up = "d/".repeat(depth) + "../".repeat(2 * depth)
  _ = tree.make_link(jail, "link", down_and_far_up)
  path = "link/".repeat(40) + down_and_far_up.repeat(10) + "d/".repeat(depth)
  ensure(tree.resolve_confined(jail, jail, path) == bottom, "a long path reaches the bottom")
  ensure(tree.resolve_confined(jail, bottom, "../".repeat(2 * depth)) == jail, "it stays inside")
}

fn many_mounts() {
  count = 10_000
  var tree = Tree()
  var tops = List.filled(1, tree.root())
  for n in 0..count {
    tops.push(tree.mount(tree.add_volume(), tree.make_folder(tops[n], "m")))
  }

  ensure(tree.resolve(tree.root(), "m/".repeat(count)) == tops[count], "a path crosses them all")
  ensure(tree.resolve(tops[count], "../".repeat(count)) == tree.root(), "so do parent steps")
  for top in reverse tops[1..] { tree.unmount(top) }
  ensure(tree.list(tree.resolve(tree.root(), "m")).is_empty(), "all were unmounted")
}

fn main() {
  a_million_names_in_one_folder()
  a_deep_tree_and_a_long_path()
  many_mounts()
}
