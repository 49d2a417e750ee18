// Times walks in a tree of a million files, and counts the blocks that they read.

import pathwalk { Options, Tree }
import random

const fanout = 100
const walks = 2_000_000

// Makes /usr/share/package-A/module-B/source-C.txt, with a volume of its own at /usr.
fn build(options: Options) -> Tree {
  var tree = Tree(options)
  usr = tree.mount(tree.add_volume(), tree.make_folder(tree.root(), "usr"))
  share = tree.make_folder(usr, "share")
  _ = tree.make_link(tree.root(), "share", "usr/share")
  for a in 0..fanout {
    package = tree.make_folder(share, "package-{a}")
    for b in 0..fanout {
      folder = tree.make_folder(package, "module-{b}")
      for c in 0..fanout { _ = tree.make_file(folder, "source-{c}.txt") }
    }
  }

  tree
}

fn random_paths(count: Size, prefix: Str, ending: Str) -> List<Text> {
  var rng = random.new(1), paths = List<Text>()
  for _ in 0..count {
    (a, b, c) = (rng.below(fanout), rng.below(fanout), rng.below(fanout))
    paths.push("{prefix}/package-{a}/module-{b}/source-{c}{ending}")
  }

  paths
}

fn measure(edit tree: Tree, title: Str, paths: [Text]) {
  tree.forget()
  (root, reads_before, start) = (tree.root(), tree.block_reads(), Clock.monotonic())
  var found = 0
  for _ in 0..walks / paths.size {
    for path in paths {
      _ = tree.resolve(root, path) catch _ { continue }
      found += 1
    }
  }

  nanoseconds = (Clock.monotonic() - start).micros() * 1000 / walks
  reads = (F64(tree.block_reads() - reads_before) / F64(walks)).to_fixed(3)
  Console.print("  {title.pad_end(28)} {nanoseconds} ns and {reads} reads a walk, {found} found")
}

fn main() {
  for options in [Options {}, Options { cached_names: 0, cached_blocks: 0 }] {
    start = Clock.monotonic()
    var tree = build(options)
    Console.print("{options}, built in {(Clock.monotonic() - start).ms()} ms")
    measure(edit tree, "1,000 files", random_paths(1000, "/usr/share", ".txt"))
    measure(edit tree, "1,000 files through a link", random_paths(1000, "/share", ".txt"))
    measure(edit tree, "1,000 missing files", random_paths(1000, "/usr/share", ".bak"))
    measure(edit tree, "any file", random_paths(1_000_000, "/usr/share", ".txt"))
  }
}
