import pathwalk { WalkError }
import ./helpers { at }
import ./jail { error, failure, id_at, names_at, sample }

test "a file, a folder and a link are made where their paths lead" {
  var (tree, jail) = sample()
  folder = tree.make_folder_at(jail, jail, "lib/d/")
  file = tree.make_file_at(jail, folder, "../f")
  link = tree.make_link_at(none, jail, "/jail/usr/lib/l", "f")
  expect folder == at(edit tree, "jail/usr/lib/d") and tree.kind(folder) == :folder
  expect file == at(edit tree, "jail/usr/lib/l") and tree.kind(file) == :file
  expect tree.link_target(link) == "f"
}

test "a link that climbs out of the root makes its file inside" {
  var (tree, jail) = sample()
  secret = id_at(edit tree, "/secret")
  expect tree.make_file_at(jail, jail, "up/secret") == at(edit tree, "/jail/secret")
  expect id_at(edit tree, "/secret") == secret
}

test "a last link takes its name, wherever it leads" {
  var (tree, jail) = sample()
  name = each("log", "lib", "gone", "loop")
  taken = error(:exists, name, 0, jail)
  expect failure(() => tree.make_file_at(jail, jail, name)) == taken
  expect failure(() => tree.make_folder_at(jail, jail, "{name}/")) == taken
  expect failure(() => tree.make_link_at(jail, jail, name, "x")) == taken
  expect names_at(edit tree, "jail/usr") == "lib"
}

test "only a folder is made with a trailing slash" {
  var (tree, jail) = sample()
  name = each("new", "usr")
  refused = error(:not_folder, name, 0, jail)
  expect failure(() => tree.make_file_at(jail, jail, "{name}/")) == refused
  expect failure(() => tree.make_link_at(jail, jail, "{name}/", "usr")) == refused
}

test "nothing is made with a bad name or an empty target" {
  var (tree, jail) = sample()
  expect failure(() => tree.make_folder_at(jail, jail, "./")) == error(:bad_name, ".", 0, jail)
  expect tree.make_folder_at(jail, jail, "/") fails WalkError {
    problem: :bad_name,
    component: none,
  }

  expect failure(() => tree.make_link_at(jail, jail, "/l", "")) == error(:empty_path, "l", 1, jail)
}
