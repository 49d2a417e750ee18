import pathwalk { FileId, WalkError }
import ./checks { in_order }
import ./helpers { add, at, error, error_at, failure, id_at, names_at }
import ./jail { sample }

test "a folder that's bound below is safe until it's unmounted, and after" {
  var (tree, jail) = sample()
  for line in ["jail/usr/lib/m/", "jail/usr/a"] { add(edit tree, line) }
  paths = ["jail/usr", "jail/usr/a", "jail/usr/lib", "jail/usr/lib/m"]
  (places, ids) =
    (paths.map(path => at(edit tree, path)), paths.map(path => id_at(edit tree, path)))
  top = tree.bind(at(edit tree, "shared"), places[3])

  expect failure(() => tree.remove_all_at(jail, jail, "usr")) == error(:busy, "usr", 0, jail)
  expect failure(() => tree.remove_all_at(none, jail, "/shared"))
    == error(:busy, "shared", 1, tree.root())
  expect names_at(edit tree, "jail/usr") == "a lib" and names_at(edit tree, "shared") == "keep"

  tree.unmount(top)
  expect in_order(tree.remove_all_at(jail, jail, "usr")) == in_order(ids)
  for place in places { expect tree.kind(place) fails :stale }
  expect names_at(edit tree, "shared") == "keep"
}

test "a mount that only shows elsewhere makes a folder busy too" {
  var (tree, jail) = sample()
  view = tree.bind(at(edit tree, "jail"), at(edit tree, "shared"))
  lib = tree.resolve(view, "usr/lib")
  _ = if each(true, false) {
    tree.mount(tree.add_volume(), lib)
  } else {
    tree.bind(lib, tree.make_folder(tree.root(), "other"))
  }

  expect failure(() => tree.remove_all_at(jail, jail, "usr/")) == error(:busy, "usr", 0, jail)
}

test "only a folder's own name removes its contents" {
  var (tree, jail) = sample()
  (usr, link) = (at(edit tree, "jail/usr"), id_at(edit tree, "jail/lib"))
  expect failure(() => tree.remove_all_at(jail, jail, "lib/")) == error(:not_folder, "lib", 0, jail)
  expect failure(() => tree.remove_all_at(jail, jail, "usr/..")) == error(:bad_name, "..", 4, usr)
  expect tree.remove_all_at(jail, jail, "/") fails WalkError { problem: :bad_name, component: none }
  expect tree.remove_all_at(jail, jail, "lib") == [link]
  expect names_at(edit tree, "jail/usr") == "lib"
}

test "no link inside is followed" {
  var (tree, jail) = sample()
  add(edit tree, "jail/usr/lib/host -> /shared")
  expect tree.remove_all_at(none, jail, "../jail").size == 9
  expect names_at(edit tree, "/") == "secret shared" and names_at(edit tree, "shared") == "keep"
}

test "paths that were remembered inside are missing, even when the folders come back" {
  var (tree, jail) = sample()
  add(edit tree, "jail/usr/lib/f")
  for _ in 0..3 { _ = at(edit tree, "jail/usr/lib/f") }
  _ = tree.remove_all_at(jail, jail, "usr")
  expect error_at(edit tree, "jail/usr/lib/f") == error(:missing, "usr", 5, jail)
  lib = tree.make_folder_at(jail, jail, "usr/lib", :make)
  expect error_at(edit tree, "jail/usr/lib/f") == error(:missing, "f", 13, lib)
}
