import pathwalk { Tree }

test "a folder lists what was made in it, in order" {
  var tree = Tree()
  etc = tree.make_folder(tree.root(), "etc")
  passwd = tree.make_file(etc, "passwd")
  _ = tree.make_file(etc, "hosts")
  expect tree.list(etc).join(" ") == "hosts passwd".bytes
  expect tree.kind(etc) == :folder and tree.kind(passwd) == :file
}

test "a name can't be made twice, or inside a file" {
  var tree = Tree()
  file = tree.make_file(tree.root(), "a")
  expect tree.make_folder(tree.root(), "a") fails :exists
  expect tree.make_file(file, "b") fails :not_folder
  expect tree.list(file) fails :not_folder
}
