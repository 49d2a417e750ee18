// The tree that the tests of changes by path begin with.

import pathwalk { Component, FileId, Place, Problem, Tree, WalkError }
import ./helpers { at, tree_of }

// Returns the tree and its folder /jail.
pub fn sample() -> (Tree, Place) {
  var tree = tree_of([
    "secret",
    "shared/",
    "shared/keep",
    "jail/",
    "jail/usr/",
    "jail/usr/lib/",
    "jail/lib -> /usr/lib",
    "jail/up -> ../../..",
    "jail/log -> /usr/out",
    "jail/gone -> /no/where",
    "jail/loop -> loop",
  ])

  jail = at(edit tree, "jail")
  (tree, jail)
}

// The error for a name of the caller's own path.
pub fn error(problem: Problem, name: Str, offset: Size, folder: Place) -> WalkError {
  WalkError { problem, component: Component { name: name.bytes, folder, offset } }
}

// Returns the error from a call that has to fail.
pub fn failure<T: Owned, E: Owned>(call: fn() -> T fails E) -> E {
  _ = call() catch reason { return reason }
  panic("the call succeeded")
}

pub fn id_at(edit tree: Tree, path: Str) -> FileId {
  tree.file_id(tree.resolve(tree.root(), path, :keep))
}

pub fn names_at(edit tree: Tree, path: Str) -> Text {
  tree.list(at(edit tree, path)).join(" ").utf8_lossy()
}
