// Longer sequences of calls, each of which crosses several features.

import pathwalk { Tree, WalkError }
import ./helpers { at, error, error_at, failure, id_at, mount_new, tree_of }

test "a place that was found through a bind is stale only while its file is moved out" {
  var tree = tree_of(["srv/", "srv/www/", "srv/www/img/", "srv/www/img/logo", "site/"])
  _ = tree.bind(at(edit tree, "/srv/www"), at(edit tree, "/site"))
  (bound, original) = (at(edit tree, "/site/img/logo"), at(edit tree, "/srv/www/img/logo"))

  _ = tree.rename_at(none, tree.root(), "/srv/www/img", "/srv/img")
  expect tree.kind(bound) fails :stale
  expect tree.kind(original) == :file

  _ = tree.rename_at(none, tree.root(), "/srv/img", "/srv/www/pictures")
  expect tree.kind(bound) == :file and bound == at(edit tree, "/site/pictures/logo")
}

test "a bind shows a jail what a mount hides, until it's hidden there too" {
  var tree = tree_of(["data/", "data/keys/", "data/keys/k", "jail/", "jail/data/"])
  (jail, key) = (at(edit tree, "/jail"), id_at(edit tree, "/data/keys/k"))
  cover = mount_new(edit tree, "/data/keys")
  _ = tree.bind(at(edit tree, "/data"), at(edit tree, "/jail/data"))
  expect error_at(edit tree, "/data/keys/k") == error(:missing, "k", 11, cover)

  found = tree.resolve_confined(jail, jail, "/data/keys/k")
  expect tree.kind(found) == :file and tree.file_id(found) == key

  inner_cover = mount_new(edit tree, "/jail/data/keys")
  expect failure(() => tree.resolve_confined(jail, jail, "/data/keys/k"))
    == error(:missing, "k", 11, inner_cover)
}

test "a volume that's mounted twice has two places for each file, and is busy until both go" {
  var tree = tree_of(["a/", "b/"])
  volume = tree.add_volume()
  (a, b) = (tree.mount(volume, at(edit tree, "/a")), tree.mount(volume, at(edit tree, "/b")))
  (in_a, in_b) = (tree.make_file(a, "f"), at(edit tree, "/b/f"))
  expect in_a != in_b and tree.file_id(in_a) == tree.file_id(in_b)

  refused = failure(() => tree.rename_at(none, tree.root(), "/a/f", "/b/g"))
  expect refused.side == :new_path and refused.cause == error(:crosses_mounts, "g", 3, b)

  tree.unmount(a)
  expect tree.drop_volume(volume) fails :busy
  expect tree.kind(in_a) fails :stale
  expect tree.kind(in_b) == :file

  tree.unmount(b)
  expect tree.drop_volume(volume).size == 2
  file = tree.make_file(tree.root(), "file")
  expect tree.mount(volume, file) fails :stale
  expect tree.mount(tree.add_volume(), file) fails :not_folder
}

test "a confined teardown can take off the mount that it starts in" {
  var tree = tree_of(["jail/", "jail/box/", "jail/box/tmp/", "jail/keep"])
  (jail, keep) = (at(edit tree, "/jail"), at(edit tree, "/jail/keep"))
  top = mount_new(edit tree, "/jail/box/tmp")

  expect tree.remove_all_at(jail, top, "../../box", :unmount).size == 2
  expect tree.resolve_confined(jail, top, "keep") fails WalkError {
    problem: :stale,
    component: none,
  }

  expect tree.resolve_confined(jail, top, "/keep") == keep
}

test "a removal from a copy of a tree leaves the first tree, and what it remembers, alone" {
  var tree = tree_of(["d/", "d/f"])
  (folder, file) = (at(edit tree, "/d"), at(edit tree, "/d/f"))
  for _ in 0..3 { _ = at(edit tree, "/d/f") }

  var other = copy tree
  _ = other.remove_at(none, other.root(), "/d/f")
  expect other.kind(file) fails :stale
  expect error_at(edit other, "/d/f") == error(:missing, "f", 3, folder)
  expect at(edit tree, "/d/f") == file
}

test "names are bytes, in a listing and in an error, even if they aren't text" {
  var tree = Tree()
  root = tree.root()
  names: List<List<u8>> = [[0xff], [0x61, 0], [0x61], [0x42]]
  for name in names { _ = tree.make_file(root, name) }
  expect tree.list(root) == names.reversed()

  _ = tree.make_folder(root, "é")
  missing = failure(() => tree.resolve(root, [0xc3, 0xa9, 0x2f, 0xfe]))
  expect missing.component?.name == [0xfe]
  expect "{missing}" == "\"\u{fffd}\" at byte 3: no such name"
}
