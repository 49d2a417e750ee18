import pathwalk { Opened }
import ./helpers { add, at, error, failure, names_at }
import ./jail { sample }

test "a file is new the first time, and is made where a last link leads" {
  var (tree, jail) = sample()
  for line in ["jail/chain -> usr/next", "jail/usr/next -> ../up/lib/end"] { add(edit tree, line) }
  (path, file) =
    each(("log", "/jail/usr/out"), ("chain", "/jail/usr/lib/end"), ("lib/f", "/jail/usr/lib/f"))

  opened = tree.open_or_make_at(jail, jail, path)
  place = at(edit tree, file)
  expect opened == Opened { place, is_new: true } and tree.kind(place) == :file
  expect tree.open_or_make_at(jail, jail, path) == Opened { place, is_new: false }
}

test "the option makes the folders of the path, and none of a target" {
  var (tree, jail) = sample()
  expect failure(() => tree.open_or_make_at(jail, jail, "p/usr")) == error(:missing, "p", 0, jail)
  expect tree.open_or_make_at(jail, jail, "p/usr", :make).is_new

  refused = failure(() => tree.open_or_make_at(jail, jail, "gone", :make))
  component = refused.component else panic("the error has no component")
  expect refused.problem == :missing and component.name == "no"
  expect component.offset == 0 and component.in_link?.offset == 1
  expect component.in_link?.link == tree.resolve(jail, "gone", :keep)
}

test "a target that fails before its final name fails as a walk does" {
  var (tree, jail) = sample()
  target = each("loop", "log/x", "log/.", "new/..", "file/x", "file/.", "x".repeat(256))
  for line in ["jail/file", "jail/link -> {target}"] { add(edit tree, line) }
  expect failure(() => tree.open_or_make_at(jail, jail, "link", :make))
    == failure(() => tree.resolve_confined(jail, jail, "link"))
  expect names_at(edit tree, "jail/usr") == "lib"
}

test "a folder is refused at the caller's last name" {
  var (tree, jail) = sample()
  name = each("lib", "usr", "up")
  expect failure(() => tree.open_or_make_at(jail, jail, name + each("", "/")))
    == error(:is_folder, name, 0, jail)
  expect failure(() => tree.open_or_make_at(jail, jail, ".")) == error(:bad_name, ".", 0, jail)
}

test "a slash that ends the path or a target demands a folder" {
  var (tree, jail) = sample()
  add(edit tree, "jail/file")
  for line in ["a -> file", "b -> file/", "c -> new//", "d -> log/", "e -> c"] {
    add(edit tree, "jail/{line}")
  }

  path = each("file/", "new/", "log/", "a/", "b", "c", "d", "e")
  expect failure(() => tree.open_or_make_at(jail, jail, path))
    == error(:not_folder, path.trim_suffix("/"), 0, jail)
  expect names_at(edit tree, "jail/usr") == "lib"
}

test "a last link counts toward the 40 with those before it" {
  var (tree, jail) = sample()
  expect tree.open_or_make_at(jail, jail, "up/".repeat(40) + "plain").is_new
  expect failure(() => tree.open_or_make_at(jail, jail, "up/".repeat(40) + "log"))
    == error(:too_many_links, "log", 120, jail)
  expect tree.open_or_make_at(jail, jail, "up/".repeat(39) + "log").is_new
}
