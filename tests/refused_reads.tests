// Counts the blocks that refused calls read.

import pathwalk { Kind, Options, Place, Problem, Tree }
import random
import ./helpers { at, failure, mount_new, reads_by_round, tree_of }

fn make_lock(edit tree: Tree, kind: Kind, job: Int, folder: Place?) -> Problem {
  (root, path) = (tree.root(), "/job-{job}/lock")
  if folder is some(place) {
    return failure(() => match kind {
      :file => tree.make_file(place, "lock")
      :folder => tree.make_folder(place, "lock")
      :link => tree.make_link(place, "lock", "owner")
    })
  }

  failure(() => match kind {
    :file => tree.make_file_at(none, root, path)
    :folder => tree.make_folder_at(none, root, path)
    :link => tree.make_link_at(none, root, path, "owner")
  }).problem
}

test "jobs that keep trying for their lock files soon cost no reads" {
  (kind, is_by_path) = (each(Kind.all), each(true, false))
  var tree = Tree()
  for job in 0..1000 {
    _ = tree.make_file_at(none, tree.root(), "/job-{job}/lock", :make)
  }

  folders = List.filled_by(1000, job => at(edit tree, "/job-{job}"))
  tree.forget()

  reads = reads_by_round(edit tree, 5, (edit own) => {
    for job, folder in folders {
      expect make_lock(edit own, kind, job, if is_by_path { none } else { folder }) == :exists
    }
  })

  expect reads[2..] == [0, 0, 0]
}

type Call =
  | resolve
  | make_file
  | make_folder
  | make_link
  | remove
  | rename
  | make_file_at
  | make_folder_at
  | make_link_at
  | open_or_make_at
  | remove_at
  | remove_all_at
  | tear_down
  | rename_at
  | drop_volume

data Attempt { call: Call, folder: Place, name: Text, other_name: Text }

fn make_call(edit tree: Tree, attempt: Attempt) {
  Attempt { call, folder, name, other_name } = attempt
  match call {
    :resolve => _ = tree.resolve(folder, "{name}/{other_name}")
    :make_file => _ = tree.make_file(folder, name)
    :make_folder => _ = tree.make_folder(folder, name)
    :make_link => _ = tree.make_link(folder, name, "file")
    :remove => tree.remove(folder, name)
    :rename => tree.rename(folder, name, folder, other_name)
    :make_file_at => _ = tree.make_file_at(none, folder, "{name}/{other_name}", :make)
    :make_folder_at => _ = tree.make_folder_at(none, folder, name)
    :make_link_at => _ = tree.make_link_at(folder, folder, name, "file")
    :open_or_make_at => _ = tree.open_or_make_at(none, folder, name)
    :remove_at => _ = tree.remove_at(none, folder, name)
    :remove_all_at => _ = tree.remove_all_at(none, folder, name)
    :tear_down => _ = tree.remove_all_at(folder, folder, name, :unmount)
    :rename_at => _ = tree.rename_at(none, folder, name, other_name)
    :drop_volume => _ = tree.drop_volume(tree.file_id(folder).volume)
  }
}

fn is_refused(edit tree: Tree, attempt: Attempt) -> Bool {
  make_call(edit tree, attempt) catch _ { return true }
  false
}

// Returns a tree and some of its folders. The first is in a volume that only binds still show.
fn busy_tree(options: Options) -> (Tree, List<Place>) {
  var tree = tree_of(["mnt/", "home/", "view/"], options)
  top = mount_new(edit tree, "mnt")
  home = tree.bind(tree.make_folder(top, "home"), at(edit tree, "home"))
  tree.unmount(top)

  _ = tree.bind(tree.make_folder_at(none, home, "a/a/b", :make), at(edit tree, "view"))
  _ = tree.mount(tree.add_volume(), tree.make_folder_at(none, home, "b/a/b", :make))
  paths: List<Str> = [".", "a", "a/a", "b", "b/a"]
  folders = paths.map(path => tree.resolve(home, path))
  for folder in folders {
    _ = tree.make_file(folder, "file")
    _ = tree.make_link(folder, "link", "a/missing/file")
  }

  (tree, folders)
}

test "any refused call soon costs no reads, whatever the cache held before" (seed: u32) {
  var rng = random.new(seed)
  var (tree, folders) = busy_tree(Options { cached_names: 20, cached_blocks: 0 })
  names: List<Text> = ["a", "b", "file", "link", "missing"]
  call = each(Call.all)
  for _ in 0..8 {
    attempt = Attempt {
      call,
      folder: folders[rng.below(folders.size)],
      name: names[rng.below(names.size)],
      other_name: names[rng.below(names.size)],
    }

    var trial = copy tree
    if not is_refused(edit trial, attempt) { continue }
    tree.forget()
    for n in 0..rng.below(50) {
      _ = at(edit tree, "{n}".pad_end(255)) catch _ {}
    }

    reads = reads_by_round(edit tree, 3, (edit own) => { expect is_refused(edit own, attempt) })
    expect reads[2] == 0
  }
}
