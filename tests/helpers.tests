import pathwalk { Options, Place, Tree, WalkError }

// Makes a tree from lines such as "etc/" for a folder, "etc/hosts" for a file and "a -> b" for a
// link.
pub fn tree_of(lines: [Str], options: Options = Options {}) -> Tree {
  var tree = Tree(options)
  for line in lines { add(edit tree, line) }
  tree
}

pub fn add(edit tree: Tree, line: Str) {
  (path, link_target) = line.cut_text(" -> ")
  (parent, name) = "/{path.trim_suffix("/")}".cut_last('/')
  folder = at(edit tree, "{parent}/")
  _ = if link_target is some(target) {
    tree.make_link(folder, name else "", target)
  } else if path.ends_with("/") {
    tree.make_folder(folder, name else "")
  } else {
    tree.make_file(folder, name else "")
  }
}

pub fn at(edit tree: Tree, path: Str) -> Place { tree.resolve(tree.root(), path) }

// Returns the error from a walk that has to fail.
pub fn error_at(edit tree: Tree, path: Str) -> WalkError {
  _ = at(edit tree, path) catch error { return error }
  panic("{path} was found")
}
