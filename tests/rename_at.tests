import pathwalk { RenameError, WalkError }
import ./helpers { add, at, error, error_at, failure, id_at, names_at }
import ./jail { sample }

fn in_old(cause: WalkError) -> RenameError { RenameError { side: :old_path, cause } }

fn in_new(cause: WalkError) -> RenameError { RenameError { side: :new_path, cause } }

test "a rename returns the id of what it replaced" {
  var (tree, jail) = sample()
  moved = tree.make_file_at(jail, jail, "usr/lib/old")
  replaced = tree.file_id(tree.make_file_at(jail, jail, "usr/new"))
  expect tree.rename_at(jail, jail, "lib/old", "up/usr/new") == replaced
  expect at(edit tree, "jail/usr/new") == moved

  expect tree.rename_at(jail, jail, "usr/new", "lib/../new") is none
  expect tree.rename_at(jail, jail, "usr/new", "../fresh") is none
  expect at(edit tree, "jail/fresh") == moved
}

test "neither last link is followed" {
  var (tree, jail) = sample()
  (lib, log) = (id_at(edit tree, "jail/lib"), id_at(edit tree, "jail/log"))
  expect tree.rename_at(jail, jail, "log", "lib") == lib
  expect id_at(edit tree, "jail/lib") == log and names_at(edit tree, "jail/usr") == "lib"
}

test "a folder may have slashes, and replace an empty one" {
  var (tree, jail) = sample()
  (usr, empty) = (at(edit tree, "jail/usr"), tree.file_id(tree.make_folder(jail, "empty")))
  expect tree.rename_at(none, jail, "usr/", "empty/") == empty
  expect at(edit tree, "jail/empty") == usr and error_at(edit tree, "jail/usr").problem == :missing
}

test "the old path is checked first, and a problem with the pair is the new one's" {
  var (tree, jail) = sample()
  add(edit tree, "jail/usr/new")
  (usr, lib) = (at(edit tree, "jail/usr"), at(edit tree, "jail/usr/lib"))
  (path, new_path, refused) = each(
    ("nope", "gone/x", in_old(error(:missing, "nope", 0, jail))),
    ("lib/", ".", in_old(error(:not_folder, "lib", 0, jail))),
    ("usr/.", "", in_old(error(:bad_name, ".", 4, usr))),
    ("usr", "", in_new(WalkError { problem: :empty_path })),
    ("usr", "/", in_new(WalkError { problem: :bad_name })),
    ("usr", "no/x", in_new(error(:missing, "no", 0, jail))),
    ("usr", "lib/x", in_new(error(:into_itself, "x", 4, lib))),
    ("usr", "lib/", in_new(error(:not_folder, "lib", 0, jail))),
    ("usr/lib", "usr", in_new(error(:not_empty, "usr", 0, jail))),
    ("usr/new", "fresh/", in_new(error(:not_folder, "fresh", 0, jail))),
    ("usr/new", "usr/lib", in_new(error(:is_folder, "lib", 4, usr))),
  )

  expect failure(() => tree.rename_at(jail, jail, path, new_path)) == refused
  expect names_at(edit tree, "jail/usr") == "lib new"
}

test "a mount point is busy in whichever path names it, unless both do" {
  var (tree, jail) = sample()
  top = tree.bind(at(edit tree, "shared"), tree.make_folder(jail, "m"))
  busy = error(:busy, "m", 0, jail)
  expect failure(() => tree.rename_at(jail, jail, "m", each("n", "no/n", "m/n"))) == in_old(busy)
  expect failure(() => tree.rename_at(jail, jail, "usr", "m")) == in_new(busy)
  expect failure(() => tree.rename_at(jail, jail, "usr", "m/n"))
    == in_new(error(:crosses_mounts, "n", 2, top))
  expect tree.rename_at(jail, jail, "m", "/m") is none
}

test "each path has 40 links of its own" {
  var (tree, jail) = sample()
  far = "up/".repeat(40)
  expect tree.rename_at(jail, jail, "{far}log", "{far}new") is none
  expect failure(() => tree.rename_at(jail, jail, "new", "{far}up/log"))
    == in_new(error(:too_many_links, "up", 120, jail))
}

test "an error's text says which path failed" {
  var (tree, jail) = sample()
  refused = failure(() => tree.rename_at(jail, jail, "usr", "no/x"))
  expect "{refused}" == "in the new path, \"no\" at byte 0: no such name"
}
