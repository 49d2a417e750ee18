import pathwalk { WalkError }
import ./helpers { at, error, error_at, failure, id_at, names_at }
import ./jail { sample }

test "a file, a folder and a link are made where their paths lead" {
  var (tree, jail) = sample()
  folder = tree.make_folder_at(jail, jail, "lib/d/")
  file = tree.make_file_at(jail, folder, "../f")
  link = tree.make_link_at(none, jail, "/jail/usr/lib/l", "f")
  expect folder == at(edit tree, "jail/usr/lib/d") and tree.kind(folder) == :folder
  expect file == at(edit tree, "jail/usr/lib/l") and tree.kind(file) == :file
  expect tree.link_target(link) == "f"
}

test "a link that climbs out of the root makes its file inside" {
  var (tree, jail) = sample()
  secret = id_at(edit tree, "/secret")
  expect tree.make_file_at(jail, jail, "up/secret") == at(edit tree, "/jail/secret")
  expect id_at(edit tree, "/secret") == secret
}

test "a last link takes its name, wherever it leads" {
  var (tree, jail) = sample()
  name = each("log", "lib", "gone", "loop")
  taken = error(:exists, name, 0, jail)
  expect failure(() => tree.make_file_at(jail, jail, name)) == taken
  expect failure(() => tree.make_folder_at(jail, jail, "{name}/")) == taken
  expect failure(() => tree.make_link_at(jail, jail, name, "x")) == taken
  expect names_at(edit tree, "jail/usr") == "lib"
}

test "only a folder is made with a trailing slash" {
  var (tree, jail) = sample()
  name = each("new", "usr")
  refused = error(:not_folder, name, 0, jail)
  expect failure(() => tree.make_file_at(jail, jail, "{name}/")) == refused
  expect failure(() => tree.make_link_at(jail, jail, "{name}/", "usr")) == refused
}

test "nothing is made with a bad name or an empty target" {
  var (tree, jail) = sample()
  expect failure(() => tree.make_folder_at(jail, jail, "./")) == error(:bad_name, ".", 0, jail)
  expect tree.make_folder_at(jail, jail, "/") fails WalkError {
    problem: :bad_name,
    component: none,
  }

  expect failure(() => tree.make_link_at(jail, jail, "/l", "")) == error(:empty_path, "l", 1, jail)
}

test "the option makes the missing folders, which a remembered walk then finds" {
  var (tree, jail) = sample()
  path = "lib/a/./b/x.so"
  missing = error(:missing, "a", 4, at(edit tree, "jail/usr/lib"))
  for _ in 0..3 {
    expect failure(() => tree.resolve_confined(jail, jail, path)) == missing
  }

  expect failure(() => tree.make_file_at(jail, jail, path)) == missing

  file = tree.make_file_at(jail, jail, path, :make)
  expect file == at(edit tree, "/jail/usr/lib/a/b/x.so")
  expect tree.resolve_confined(jail, jail, path) == file
  taken = error(:exists, "x.so", 10, at(edit tree, "/jail/usr/lib/a/b"))
  expect failure(() => tree.make_file_at(jail, jail, path, :make)) == taken
}

test "a change that's refused leaves none of its missing folders" {
  var (tree, jail) = sample()
  long = "x".repeat(256)
  (path, refused) = each(
    ("p/q/{long}", error(:name_too_long, long, 4, jail)),
    ("p//{long}/q", error(:name_too_long, long, 3, jail)),
    ("p/q/", error(:not_folder, "q", 2, jail)),
    ("p/q/.", error(:bad_name, ".", 4, jail)),
    ("p/q/..", error(:missing, "p", 0, jail)),
    ("p/{long}/../q", error(:missing, "p", 0, jail)),
  )

  expect failure(() => tree.make_file_at(jail, jail, path, :make)) == refused
  expect failure(() => tree.make_link_at(jail, jail, path, "x", :make)) == refused
  expect failure(() => tree.make_folder_at(jail, jail, "p/../q", :make))
    == error(:missing, "p", 0, jail)
  expect failure(() => tree.make_link_at(jail, jail, "p/q", "", :make))
    == error(:empty_path, "q", 2, jail)
  expect names_at(edit tree, "jail") == "gone lib log loop up usr"
}

test "a folder that's missing in a link's target isn't made" {
  var (tree, jail) = sample()
  expect failure(() => tree.make_folder_at(jail, jail, "gone/x", :make))
    == failure(() => tree.resolve_confined(jail, jail, "gone/x"))
  expect error_at(edit tree, "jail/no").problem == :missing
}

test "with the option, making a folder returns the one that its path leads to" {
  var (tree, jail) = sample()
  (path, folder) = each(
    ("lib/", "/jail/usr/lib"),
    ("lib", "/jail/usr/lib"),
    ("./", "/jail"),
    ("/", "/jail"),
    ("lib/..", "/jail/usr"),
    ("up/p/q/./.", "/jail/p/q"),
    ("p/.../", "/jail/p/..."),
  )

  expect tree.make_folder_at(jail, jail, path, :make) == at(edit tree, folder)
}

test "with the option, a name that leads to no folder is still taken" {
  var (tree, jail) = sample()
  _ = tree.make_file(jail, "file")
  name = each("gone", "loop", "file")
  expect failure(() => tree.make_folder_at(jail, jail, name + each("", "/"), :make))
    == error(:exists, name, 0, jail)
}
