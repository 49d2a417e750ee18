// Checks when whole walks are remembered, which a caller can only tell by the time that they take.

import ./tests/helpers { add, at, mount_new, tree_of }

// A jail on its own volume, with a bound folder and a scratch volume.
fn sample(options: Options = Options {}) -> Tree {
  var tree = tree_of(["pkgs/", "pkgs/v1/", "pkgs/v1/f", "pkgs/current -> v1", "jail/"], options)
  _ = mount_new(edit tree, "jail")
  for line in ["jail/pkgs/", "jail/tmp/", "jail/home/", "jail/home/me/"] { add(edit tree, line) }
  _ = tree.bind(at(edit tree, "pkgs"), at(edit tree, "jail/pkgs"))
  _ = mount_new(edit tree, "jail/tmp")
  for line in ["jail/tmp/d/", "jail/tmp/d/out", "jail/tmp/opt -> /pkgs"] { add(edit tree, line) }
  tree
}

data Walk { root: Place, start: Place, path: Str }

fn Tree.answer(edit self, walk: Walk) -> (FileId?, Text) {
  place = @resolve_confined(walk.root, walk.start, walk.path) catch error {
    return (none, "{error}")
  }

  (@file_id(place), "")
}

// Walks a path until it's remembered.
fn Tree.busy_walk(edit self, path: Str, start: Str = "jail/home/me") -> Walk {
  from path

  walk = Walk { root: at(edit self, "jail"), start: at(edit self, start), path }
  for _ in 0..2 { _ = @answer(walk) }
  walk
}

fn Tree.knows(edit self, walk: Walk) -> Bool {
  @cache.forget()
  before = @block_reads()
  _ = @answer(walk)
  @block_reads() == before
}

test "a busy path is remembered whole, until it's forgotten" {
  var tree = sample()
  walk = tree.busy_walk(each("/pkgs/current/f", "../../tmp/opt/v1/nope", "/tmp", "../me"))
  expect tree.knows(walk)
  tree.forget()
  expect not tree.knows(walk)
}

test "changes in other folders, and mounts in other jails, leave a path remembered" {
  var tree = sample()
  walk = tree.busy_walk(each("/pkgs/current/f", "/pkgs/current/nope", "/pkgs"))
  for line in ["pkgs/v2/", "jail/tmp/a", "jail/tmp/inner/"] { add(edit tree, line) }
  tmp = at(edit tree, "jail/tmp")
  tree.rename(tmp, "a", tmp, "b")
  tree.remove(tmp, "b")
  tree.unmount(mount_new(edit tree, "jail/tmp/inner"))
  expect tree.knows(walk)
}

const folders: List<Text> = [
  "/", "pkgs", "pkgs/v1", "jail", "jail/pkgs", "jail/pkgs/v1", "jail/home", "jail/home/me",
  "jail/tmp", "jail/tmp/d",
]

type Change = add | remove | rename | move_up | mount | unmount

// Makes a change to a folder, or to each name in it.
fn Tree.apply(edit self, change: Change, folder: Place, name: [u8]) {
  match change {
    :add => _ = @make_file(folder, "nope")
    :remove => @remove(folder, name)
    :rename => @rename(folder, name, folder, "nope")
    :move_up => @rename(folder, name, @resolve(folder, ".."), name)
    :mount => _ = @mount(@add_volume(), folder)
    :unmount => @unmount(folder)
  }
}

test "whatever changes, a remembered walk ends as a fresh one does" {
  (change, folder, position) = (each(Change.all), folders[each(0..folders.size)], each(0..3))
  answers = [4096, 0].map(cached_names => {
    var tree = sample(Options { cached_names, cached_blocks: 0 }), walks = List<Walk>()
    for start in ["jail/home/me", "jail/tmp/d", "jail/pkgs/v1"] {
      for path in [
        "/pkgs/current/f", "/pkgs/current/nope", "/tmp/opt/v1", "/tmp/d/../../home", "/tmp/d/out",
        "..", "../nope", "nope", "f", "out",
      ] {
        walks.push(tree.busy_walk(path, start))
      }
    }

    place = at(edit tree, folder)
    tree.apply(change, place, tree.list(place).get(position) else []) catch _ {}
    walks.map(walk => tree.answer(walk))
  })

  expect answers[0] == answers[1]
}

test "a walk through more volumes or mounts than a record can list stays right" {
  var tree = sample(), path = "", depth = each(1..10)
  is_nested = each(true, false)
  for n in 0..depth {
    add(edit tree, "jail{path}/{n}/")
    _ = mount_new(edit tree, "jail{path}/{n}")
    add(edit tree, "jail{path}/{n}/d/")
    path += if is_nested { "/{n}/d" } else { "/{n}/d/../.." }
  }

  walk = tree.busy_walk(path)
  expect tree.answer(walk).1 == ""
  folder = at(
    edit tree,
    "jail{path.split('/').list()[..2 + each(0..depth) * if is_nested { 2 } else { 4 }].join("/")}",
  )
  tree.rename(folder, "d", folder, "e")
  expect tree.answer(walk).1.starts_with(`"d"`)
}

test "a walk through as many volumes as a record can list still relies on the base volume" {
  var tree = tree_of(["a/"]), path = "a"
  for _ in 0..4 {
    path += "/m"
    add(edit tree, "{path}/")
    _ = mount_new(edit tree, path)
  }

  walk = Walk { root: tree.root(), start: tree.root(), path }
  for _ in 0..2 { _ = tree.answer(walk) }
  expect tree.knows(walk)
  tree.rename(tree.root(), "a", tree.root(), "b")
  expect tree.answer(walk).1 == `"a" at byte 0: no such name`
}

test "a walk relies on the first mount that it leaves" {
  var tree = sample()
  walk = Walk { root: tree.root(), start: tree.root(), path: "jail/home/../../pkgs" }
  for _ in 0..2 { _ = tree.answer(walk) }
  jail = at(edit tree, "jail")
  tree.rename(jail, "home", jail, "away")
  expect tree.answer(walk).1 == `"home" at byte 5: no such name`
}

test "paths that are walked in the same order each time are all remembered whole" {
  var tree = sample(Options { cached_names: 100 })
  jail = at(edit tree, "jail")
  paths = List.filled_by(80, n => "/pkgs/v1/{n}.h")
  for path in paths + paths { _ = tree.answer(Walk { root: jail, start: jail, path }) }
  expect paths.count(path => not tree.knows(Walk { root: jail, start: jail, path })) == 0
}
