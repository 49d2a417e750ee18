// The tree that the tests of changes by path begin with.

import pathwalk { Place, Tree }
import ./helpers { at, tree_of }

// Returns the tree and its folder /jail.
pub fn sample() -> (Tree, Place) {
  var tree = tree_of([
    "secret",
    "shared/",
    "shared/keep",
    "jail/",
    "jail/usr/",
    "jail/usr/lib/",
    "jail/lib -> /usr/lib",
    "jail/up -> ../../..",
    "jail/log -> /usr/out",
    "jail/gone -> /no/where",
    "jail/loop -> loop",
  ])

  jail = at(edit tree, "jail")
  (tree, jail)
}
