import pathwalk { WalkError }
import ./helpers { add, at, error, error_at, failure, id_at, mount_new, names_at }
import ./jail { sample }

test "a confined removal can't reach what an unconfined one can" {
  var (tree, jail) = sample()
  keep = id_at(edit tree, "/shared/keep")
  expect failure(() => tree.remove_at(jail, jail, "up/shared/keep"))
    == error(:missing, "shared", 3, jail)
  expect tree.remove_at(none, jail, "up/shared/keep") == keep
  expect error_at(edit tree, "/shared/keep").problem == :missing
}

test "a last link is removed, and not followed" {
  var (tree, jail) = sample()
  name = each("lib", "loop", "gone")
  link = id_at(edit tree, "jail/{name}")
  expect failure(() => tree.remove_at(jail, jail, "{name}/")) == error(:not_folder, name, 0, jail)
  expect tree.remove_at(jail, jail, name) == link
  expect names_at(edit tree, "jail/usr") == "lib"
}

test "a folder has to be empty, and free of mounts" {
  var (tree, jail) = sample()
  (usr, lib) = (at(edit tree, "jail/usr"), id_at(edit tree, "jail/usr/lib"))
  expect failure(() => tree.remove_at(jail, jail, "/usr")) == error(:not_empty, "usr", 1, jail)
  top = mount_new(edit tree, "jail/usr/lib")
  expect failure(() => tree.remove_at(jail, jail, "usr/lib")) == error(:busy, "lib", 4, usr)
  tree.unmount(top)
  expect tree.remove_at(jail, jail, "usr//lib//") == lib
}

test "a path has to end in a name" {
  var (tree, jail) = sample()
  (usr, long) = (at(edit tree, "jail/usr"), "x".repeat(256))
  expect failure(() => tree.remove_at(jail, jail, "usr/./")) == error(:bad_name, ".", 4, usr)
  expect failure(() => tree.remove_at(jail, jail, "..")) == error(:bad_name, "..", 0, jail)
  expect failure(() => tree.remove_at(jail, jail, "no/..")) == error(:missing, "no", 0, jail)
  expect failure(() => tree.remove_at(jail, jail, long)) == error(:name_too_long, long, 0, jail)
  expect tree.remove_at(jail, jail, "//") fails WalkError { problem: :bad_name, component: none }
  expect tree.remove_at(jail, jail, "") fails WalkError { problem: :empty_path, component: none }
}

test "a confined change can't start outside its root" {
  var (tree, jail) = sample()
  add(edit tree, "jail/secret")
  (outside, inner) = (tree.root(), id_at(edit tree, "jail/secret"))
  expect tree.remove_at(jail, outside, "secret") fails WalkError { problem: :outside_root, .. }
  expect tree.remove_at(jail, outside, "/secret") == inner
}
