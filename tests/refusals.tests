// Counts the blocks that refused calls read.

import pathwalk { Kind, Place, Problem, Tree }
import ./helpers { at }
import ./jail { failure }

fn make_lock(edit tree: Tree, kind: Kind, job: Int, folder: Place?) -> Problem {
  (root, path) = (tree.root(), "/job-{job}/lock")
  if folder is some(place) {
    return failure(() => match kind {
      :file => tree.make_file(place, "lock")
      :folder => tree.make_folder(place, "lock")
      :link => tree.make_link(place, "lock", "owner")
    })
  }

  failure(() => match kind {
    :file => tree.make_file_at(none, root, path)
    :folder => tree.make_folder_at(none, root, path)
    :link => tree.make_link_at(none, root, path, "owner")
  }).problem
}

test "jobs that keep trying for their lock files soon cost no reads" {
  (kind, is_by_path) = (each(Kind.all), each(true, false))
  var tree = Tree()
  for job in 0..1000 {
    _ = tree.make_file_at(none, tree.root(), "/job-{job}/lock", :make)
  }

  folders = List.filled_by(1000, job => at(edit tree, "/job-{job}"))
  tree.forget()

  for round in 1..=5 {
    before = tree.block_reads()
    for job, folder in folders {
      expect make_lock(edit tree, kind, job, if is_by_path { none } else { folder }) == :exists
    }

    if round >= 3 { expect tree.block_reads() - before == 0 }
  }
}
