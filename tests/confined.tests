import pathwalk { Place, Tree, WalkError }
import ./helpers { add, at, mount_new, tree_of }

fn sample() -> Tree {
  tree_of([
    "secret",
    "outside/",
    "jail/",
    "jail/secret",
    "jail/home/",
    "jail/home/absolute -> /secret",
    "jail/home/climbs -> ../../../secret",
    "jail/home/top -> /",
    "jail/home/real -> /jail/secret",
  ])
}

fn in_jail(edit tree: Tree, start: Place, path: Str) -> Place {
  tree.resolve_confined(at(edit tree, "jail"), start, path)
}

test "parent steps and links stop at the root" {
  var tree = sample()
  path = each("/secret", "/../secret", "../../secret", "absolute", "climbs", "top/../secret")
  home = at(edit tree, "jail/home")
  expect in_jail(edit tree, home, path) == at(edit tree, "jail/secret")
  expect tree.resolve(home, path) == at(edit tree, "secret")
}

test "an error shows nothing outside the root" {
  var tree = sample()
  _ = in_jail(edit tree, at(edit tree, "jail/home"), each("real", "../../outside")) catch error {
    expect error.problem == :missing and error.component?.folder == at(edit tree, "jail")
    return
  }

  expect false
}

test "a root that's a mount's top isn't left through its point" {
  var tree = sample()
  top = mount_new(edit tree, "jail/home")
  add(edit tree, "jail/home/up -> ..")
  expect tree.resolve_confined(top, top, each("..", "up/up")) == top
  expect in_jail(edit tree, top, "../..") == at(edit tree, "jail")
}

test "a folder that's bound into the root doesn't bring its parent" {
  var tree = sample()
  top = tree.bind(at(edit tree, "outside"), at(edit tree, "jail/home"))
  expect in_jail(edit tree, top, "../secret") == at(edit tree, "jail/secret")
}

test "a start outside the root is refused, even if it was inside once" {
  var tree = sample()
  home = at(edit tree, "jail/home")
  tree.rename(at(edit tree, "jail"), "home", at(edit tree, "outside"), "home")
  for start in [home, tree.root()] {
    expect in_jail(edit tree, start, "..") fails WalkError {
      problem: :outside_root,
      component: none,
    }

    expect in_jail(edit tree, start, "/secret") == at(edit tree, "jail/secret")
  }
}

test "a root follows its folder when that's renamed" {
  var tree = sample()
  jail = at(edit tree, "jail")
  tree.rename(tree.root(), "jail", at(edit tree, "outside"), "cell")
  expect tree.resolve_confined(jail, jail, "home/climbs") == at(edit tree, "outside/cell/secret")
}

test "a root that's gone, or isn't a folder, is refused" {
  var tree = sample()
  (gone, file) = (at(edit tree, "outside"), at(edit tree, "secret"))
  tree.remove(tree.root(), "outside")
  expect tree.resolve_confined(gone, gone, "/") fails WalkError { problem: :stale, .. }
  expect tree.resolve_confined(file, file, "/") fails WalkError { problem: :not_folder, .. }
}
