// What any test may use to build a tree, and to ask about it.

import pathwalk { Component, FileId, Options, Place, Problem, Tree, WalkError }

// Makes a tree from lines such as "etc/" for a folder, "etc/hosts" for a file and "a -> b" for a
// link.
pub fn tree_of(lines: [Str], options: Options = Options {}) -> Tree {
  var tree = Tree(options)
  for line in lines { add(edit tree, line) }
  tree
}

pub fn add(edit tree: Tree, line: Str) {
  (path, link_target) = line.cut_text(" -> ")
  (parent, name) = "/{path.trim_suffix("/")}".cut_last('/')
  folder = at(edit tree, "{parent}/")
  _ = if link_target is some(target) {
    tree.make_link(folder, name else "", target)
  } else if path.ends_with("/") {
    tree.make_folder(folder, name else "")
  } else {
    tree.make_file(folder, name else "")
  }
}

pub fn at(edit tree: Tree, path: Str) -> Place { tree.resolve(tree.root(), path) }

pub fn id_at(edit tree: Tree, path: Str) -> FileId {
  tree.file_id(tree.resolve(tree.root(), path, :keep))
}

pub fn names_at(edit tree: Tree, path: Str) -> Text {
  tree.list(at(edit tree, path)).join(" ").utf8_lossy()
}

// Mounts a new volume, and returns its top.
pub fn mount_new(edit tree: Tree, path: Str) -> Place {
  tree.mount(tree.add_volume(), at(edit tree, path))
}

// Returns the error from a call that has to fail.
pub fn failure<T: Owned, E: Owned>(call: fn() -> T fails E) -> E {
  _ = call() catch reason { return reason }
  panic("the call succeeded")
}

// The error for a name of the caller's own path.
pub fn error(problem: Problem, name: Str, offset: Size, folder: Place) -> WalkError {
  WalkError { problem, component: Component { name: name.bytes, folder, offset } }
}

// Returns the error from a walk that has to fail.
pub fn error_at(edit tree: Tree, path: Str) -> WalkError { failure(() => at(edit tree, path)) }

// Does the same work several times, and returns how many blocks each round read.
pub fn reads_by_round<E>(edit tree: Tree, rounds: Size, work: fn(edit Tree) fails E) -> List<Int>
    fails E {
  var reads = List<Int>()
  for _ in 0..rounds {
    before = tree.block_reads()
    work(edit tree)
    reads.push(tree.block_reads() - before)
  }

  reads
}
