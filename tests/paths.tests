import pathwalk { Component, Tree, WalkError }
import ./helpers { at, error_at, tree_of }

fn sample() -> Tree { tree_of(["etc/", "etc/hosts", "usr/", "usr/lib/"]) }

test "every spelling of a path finds the same file" {
  var tree = Tree()
  etc = tree.make_folder(tree.root(), "etc")
  hosts = tree.make_file(etc, "hosts")
  for path in [
    "hosts", "./hosts", "../etc/hosts", "/etc/hosts", "//etc//.///hosts", "/../etc/hosts",
  ] {
    expect tree.resolve(etc, path) == hosts
  }

  for path in [".", "./", "/etc/", "/etc/.", "../../../etc"] {
    expect tree.resolve(etc, path) == etc
  }

  for path in ["/", "///", "..", "/.."] { expect tree.resolve(etc, path) == tree.root() }
}

test "an error names the component that failed, and the folder that lacks it" {
  var tree = sample()
  component = Component { name: "libc".bytes, folder: at(edit tree, "/usr/lib"), offset: 10 }
  error = error_at(edit tree, "/usr/lib//libc/x")
  expect error == WalkError { problem: :missing, component }
  expect "{error}" == `"libc" at byte 10: no such name`
}

test "a name of any size is found wherever it is in a path" {
  size = each(1..=35)
  (name, dots) = ("n".repeat(size), ".".repeat(size + 2))
  var tree = tree_of(["{name}/", "{name}/{dots}"])
  file = tree.resolve(at(edit tree, name), dots)
  for slashes in 0..18 {
    expect at(edit tree, "{"/".repeat(slashes)}{name}/{dots}") == file
    expect error_at(edit tree, "{name}/{"/".repeat(slashes)}{name}").component?.name == name.bytes
  }
}

test "a parent step doesn't cancel a missing name" {
  var tree = sample()
  expect "{error_at(edit tree, "nope/../etc")}" == `"nope" at byte 0: no such name`
}

test "a file can't be followed by a slash" {
  var tree = sample()
  path = "/etc/hosts" + each("/", "/.", "/..", "/x")
  expect "{error_at(edit tree, path)}" == `"hosts" at byte 5: not a folder`
}

test "a name that's too long is reported whole" {
  var tree = sample()
  expect error_at(edit tree, "x".repeat(255)).problem == :missing
  error = error_at(edit tree, "/etc/{"x".repeat(256)}/y")
  expect error.problem == :name_too_long and error.component?.name.size == 256
}

test "an empty path names nothing" {
  var tree = sample()
  expect error_at(edit tree, "") == WalkError { problem: :empty_path }
  expect "{error_at(edit tree, "")}" == "the path is empty"
}

test "only a relative path needs a folder to start from" {
  var tree = sample()
  hosts = at(edit tree, "/etc/hosts")
  expect tree.resolve(hosts, ".") fails WalkError { problem: :not_folder, component: none }
  expect tree.resolve(hosts, "/etc/hosts") == hosts
}
