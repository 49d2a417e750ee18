import pathwalk { FileId, Options, Place, Tree, Volume }
import ./checks { in_order }
import ./helpers { add, at, error, error_at, failure, id_at, mount_new, names_at, tree_of }

// What the mounts hide can't be looked up, so the ids of /box and /box/tmp, with their contents,
// are kept from before.
data Sandbox { tree: Tree, scratch: Volume, box_ids: List<FileId>, tmp_ids: List<FileId> }

// /usr is bound on /box/usr, and the volume `scratch` is mounted on /box/tmp.
fn sandbox(options: Options = Options {}) -> Sandbox {
  var tree = tree_of(["usr/", "usr/lib/", "usr/lib/libc", "box/", "box/usr/"], options)
  for line in ["box/etc/", "box/etc/conf", "box/tmp/", "box/tmp/under"] { add(edit tree, line) }
  tmp_ids = ids_at(edit tree, ["box/tmp", "box/tmp/under"])
  box_ids = ids_at(edit tree, ["box", "box/usr", "box/etc", "box/etc/conf"]) + tmp_ids
  _ = tree.bind(at(edit tree, "usr"), at(edit tree, "box/usr"))
  scratch = tree.add_volume()
  _ = tree.make_file(tree.mount(scratch, at(edit tree, "box/tmp")), "out")
  Sandbox { tree, scratch, box_ids, tmp_ids }
}

fn ids_at(edit tree: Tree, paths: [Str]) -> List<FileId> {
  paths.map(path => id_at(edit tree, path))
}

fn places_at(edit tree: Tree, paths: [Str]) -> List<Place> {
  paths.map(path => at(edit tree, path))
}

fn tear_down(edit tree: Tree, path: Str) -> List<FileId> {
  tree.remove_all_at(none, tree.root(), path, :unmount)
}

test "a sandbox goes with its own contents, and what its mounts showed stays" {
  var Sandbox { tree, scratch, box_ids, .. } = sandbox()
  root = tree.root()
  shown = places_at(edit tree, ["/box/usr/lib/libc", "/box/tmp/out"])
  (libc, out) = (at(edit tree, "/usr/lib/libc"), id_at(edit tree, "/box/tmp/out"))
  expect failure(() => tree.remove_all_at(none, root, "/box")) == error(:busy, "box", 1, root)

  expect in_order(tear_down(edit tree, "/box")) == in_order(box_ids)
  for place in shown { expect tree.kind(place) fails :stale }
  expect at(edit tree, "/usr/lib/libc") == libc
  _ = tree.mount(scratch, tree.make_folder(root, "again"))
  expect id_at(edit tree, "/again/out") == out
}

test "mounts that are stacked or nested come off too, and the others stay" {
  var Sandbox { tree, tmp_ids, .. } = sandbox()
  (box, libc) = (at(edit tree, "/box"), at(edit tree, "/box/usr/lib/libc"))
  (first, second) = (at(edit tree, "/box/tmp"), mount_new(edit tree, "/box/tmp"))
  add(edit tree, "box/tmp/deep/")
  third = mount_new(edit tree, "/box/tmp/deep")

  expect in_order(tree.remove_all_at(box, box, "tmp", :unmount)) == in_order(tmp_ids)
  for top in [first, second, third] { expect tree.kind(top) fails :stale }
  expect at(edit tree, "/box/usr/lib/libc") == libc
}

test "a bind of the folder comes off, and remembered paths through it are missing" {
  var tree = sandbox().tree
  ids = ids_at(edit tree, ["/usr", "/usr/lib", "/usr/lib/libc"])
  out = at(edit tree, "/box/tmp/out")
  for _ in 0..3 { _ = at(edit tree, "/box/usr/lib/libc") }

  expect in_order(tear_down(edit tree, "/usr")) == in_order(ids)
  expect names_at(edit tree, "/box/usr") == ""
  expect error_at(edit tree, "/box/usr/lib/libc")
    == error(:missing, "lib", 9, at(edit tree, "/box/usr"))
  expect at(edit tree, "/box/tmp/out") == out
}

test "no mount comes off for a bad path, a link or a file" {
  var tree = sandbox().tree
  tops = places_at(edit tree, ["/box/tmp", "/box/usr"])
  expect failure(() => tear_down(edit tree, "/box/tmp/..")) == error(:bad_name, "..", 9, tops[0])
  expect failure(() => tear_down(edit tree, "/box/tmp/out/"))
    == error(:not_folder, "out", 9, tops[0])

  add(edit tree, "to -> /box")
  for path in ["/to", "/box/tmp/out"] {
    id = id_at(edit tree, path)
    expect tear_down(edit tree, path) == [id]
  }

  expect places_at(edit tree, ["/box/tmp", "/box/usr"]) == tops
}

test "the path may go through a mount that comes off" {
  var Sandbox { tree, box_ids, .. } = sandbox()
  host = tree.make_folder(at(edit tree, "/box"), "host")
  ids = box_ids + [tree.file_id(host)]
  libc = at(edit tree, "/usr/lib/libc")
  _ = tree.bind(tree.root(), host)

  expect in_order(tear_down(edit tree, "/box/host/box")) == in_order(ids)
  expect names_at(edit tree, "/") == "usr" and at(edit tree, "/usr/lib/libc") == libc
}

test "hidden mounts come off, even under a covered root" {
  var Sandbox { tree, box_ids, .. } = sandbox()
  (usr, tops) = (at(edit tree, "/usr"), places_at(edit tree, ["/box/tmp", "/box/usr"]))
  cover = mount_new(edit tree, "/box")
  new_root = tree.bind(tree.root(), tree.root())

  expect in_order(tear_down(edit tree, "/box")) == in_order(box_ids)
  for top in tops + [cover] { expect tree.kind(top) fails :stale }
  expect tree.root() == new_root and tree.kind(usr) == :folder
}

test "the option costs no reads, and without it the first mount ends the search" {
  var plain = sandbox(Options { cached_names: 0, cached_blocks: 0 }).tree
  for line in ["box/etc/a/", "box/etc/a/b/", "box/etc/a/b/c"] { add(edit plain, line) }
  var other = copy plain
  path = each("/box/etc", "/box/etc/conf", "/box/usr/lib")
  expect plain.remove_all_at(none, plain.root(), path) == tear_down(edit other, path)
  expect plain.block_reads() == other.block_reads()

  add(edit plain, "usr/bin/")
  before = plain.block_reads()
  expect failure(() => plain.remove_all_at(none, plain.root(), "/usr")).problem == :busy
  expect plain.block_reads() == before + 2
}

test "a confined call is busy if a mount in the way is outside its root, and takes none off" {
  var Sandbox { tree, box_ids, .. } = sandbox()
  for line in ["jail/", "outside/"] { add(edit tree, line) }
  (jail, outside) = (at(edit tree, "/jail"), at(edit tree, "/outside"))
  tree.rename(tree.root(), "box", jail, "box")
  tops = places_at(edit tree, ["/jail/box/tmp", "/jail/box/usr"])
  top = if each(true, false) {
    tree.bind(at(edit tree, "/jail/box/etc"), outside)
  } else {
    _ = tree.bind(jail, outside)
    mount_new(edit tree, "/outside/box/etc")
  }

  expect failure(() => tree.remove_all_at(jail, jail, "box", :unmount))
    == error(:busy, "box", 0, jail)
  expect places_at(edit tree, ["/jail/box/tmp", "/jail/box/usr"]) == tops
  expect tree.kind(top) == :folder and names_at(edit tree, "/jail/box/etc") == "conf"

  expect in_order(tear_down(edit tree, "/jail/box")) == in_order(box_ids)
  expect tree.kind(top) fails :stale
}

test "a confined call can't take off the mount that its root is in" {
  var tree = sandbox().tree
  jail = at(edit tree, "/box/usr")
  host = tree.bind(tree.root(), at(edit tree, "/box/usr/lib"))
  expect failure(() => tree.remove_all_at(jail, jail, "lib/usr", :unmount))
    == error(:busy, "usr", 4, host)
  expect at(edit tree, "/box/usr/lib") == host
}

test "only an unconfined call takes off a bind of the folder that's elsewhere in the root" {
  var tree = sandbox().tree
  (box, ids) = (at(edit tree, "/box"), ids_at(edit tree, ["/box/etc", "/box/etc/conf"]))
  top = tree.bind(at(edit tree, "/box/etc"), at(edit tree, "/box/usr/lib"))
  expect failure(() => tree.remove_all_at(box, box, "etc", :unmount)) == error(:busy, "etc", 0, box)
  expect at(edit tree, "/box/usr/lib") == top

  expect in_order(tree.remove_all_at(none, box, "etc", :unmount)) == in_order(ids)
  expect tree.kind(top) fails :stale
  expect names_at(edit tree, "/box/usr/lib") == "libc"
}

test "a jail can't uncover a secret by tearing down the folder that's bound on it" {
  var tree = tree_of(["jail/", "jail/secret/", "jail/secret/key", "jail/empty/"])
  (jail, key) = (at(edit tree, "/jail"), at(edit tree, "/jail/secret/key"))
  ids = ids_at(edit tree, ["/jail/empty"])
  cover = tree.bind(at(edit tree, "/jail/empty"), at(edit tree, "/jail/secret"))

  expect failure(() => tree.remove_all_at(jail, jail, "empty", :unmount))
    == error(:busy, "empty", 0, jail)
  expect failure(() => tree.resolve_confined(jail, jail, "secret/key"))
    == error(:missing, "key", 7, cover)

  expect tree.remove_all_at(none, jail, "empty", :unmount) == ids
  expect tree.resolve_confined(jail, jail, "secret/key") == key
}

test "a confined call takes off a bind of its folders only if that's on or inside what goes" {
  var tree = tree_of(["jail/", "jail/box/", "jail/box/src/", "jail/box/view/", "jail/box/tmp/"])
  add(edit tree, "jail/out/")
  (jail, source) = (at(edit tree, "/jail"), at(edit tree, "/jail/box/src"))
  ids = ids_at(edit tree, ["/jail/box", "/jail/box/src", "/jail/box/view", "/jail/box/tmp"])
  scratch = mount_new(edit tree, "/jail/box/tmp")
  add(edit tree, "jail/box/tmp/in/")
  paths: List<Str> = ["/jail/box/view", "/jail/box/tmp/in", "/jail/out"]
  binds = paths.map(path => tree.bind(source, at(edit tree, path)))

  expect failure(() => tree.remove_all_at(jail, jail, "box", :unmount))
    == error(:busy, "box", 0, jail)
  expect places_at(edit tree, paths) == binds and at(edit tree, "/jail/box/tmp") == scratch

  tree.unmount(binds[2])
  expect in_order(tree.remove_all_at(jail, jail, "box", :unmount)) == in_order(ids)
  for top in binds + [scratch] { expect tree.kind(top) fails :stale }
}
