// Checks that a call doesn't slow down for mounts that it has nothing to do with.

import pathwalk { Place, Tree }

// A call that looks at each of this many mounts is hundreds of times slower, so the limit leaves
// plenty of room for a busy machine.
const crowd = 20_000
const max_slowdown = 20

type Host { tree: Tree, work: Place }

fn Host.new(jail_count: Size) -> Host {
  var tree = Tree()
  jails = tree.make_folder(tree.root(), "jails")
  for n in 0..jail_count {
    _ = tree.mount(tree.add_volume(), tree.make_folder(jails, "{n}"))
  }

  work = tree.make_folder(tree.root(), "work")
  _ = tree.make_folder(work, "a")
  Host { tree, work }
}

// Returns the best of several times, since the others may include a wait for the processor.
fn Host.time(edit self) -> Duration {
  var best = 24h
  for _ in 0..10 {
    start = Clock.monotonic()
    for _ in 0..100 {
      @tree.rename(@work, "a", @work, "b")
      @tree.rename(@work, "b", @work, "a")
    }

    best = min(best, Clock.monotonic() - start)
  }

  best
}

fn main() {
  var quiet = Host(10), crowded = Host(crowd)
  (usual, actual) = (quiet.time(), crowded.time())
  if actual > usual * max_slowdown { panic("renames took {actual} in a crowd, and not {usual}") }
}
