// Checks that a call doesn't slow down for mounts that it has nothing to do with.

import pathwalk { Place, Tree, Volume }

// A call that looks at each of this many jails is hundreds of times slower, so the limit leaves
// plenty of room for a busy machine.
const crowd = 20_000
const max_slowdown = 20

// The folder that the calls are made in.
type Site = plain | mounted | bound | bound_elsewhere

type Job =
  | make_and_remove
  | rename_file
  | rename_folder
  | move_folder
  | mount
  | bind
  | tear_down
  | tear_down_confined
  | walk
  | list

type Host { tree: Tree, work: Place, spare: Volume }

// Each jail is a volume of its own, with a shared folder bound into it and a mount inside that.
fn Host.new(jail_count: Size, site: Site) -> Host {
  var tree = Tree()
  root = tree.root()
  (jails, common) = (tree.make_folder(root, "jails"), tree.make_folder(root, "shared"))
  _ = tree.make_folder(common, "tmp")
  for n in 0..jail_count {
    jail = tree.mount(tree.add_volume(), tree.make_folder(jails, "{n}"))
    view = tree.bind(common, tree.make_folder(jail, "shared"))
    _ = tree.mount(tree.add_volume(), tree.resolve(view, "tmp"))
  }

  work = match site {
    :plain => tree.make_folder(root, "work")
    :mounted => tree.resolve(jails, "0")
    :bound => tree.resolve(jails, "0/shared")
    :bound_elsewhere => common
  }

  _ = tree.make_file(work, "file")
  for name in ["folder", "other"] { _ = tree.make_folder(work, name) }
  spare = tree.add_volume()
  Host { tree, work, spare }
}

// Each job leaves the tree as it found it.
fn Host.run(edit self, job: Job) {
  (work, other) = (@work, @tree.resolve(@work, "other"))
  match job {
    :make_and_remove => {
      _ = @tree.make_folder(work, "new")
      @tree.remove(work, "new")
    }
    :rename_file => @rename_and_back("file", work)
    :rename_folder => @rename_and_back("folder", work)
    :move_folder => @rename_and_back("folder", other)
    :mount => @tree.unmount(@tree.mount(@spare, other))
    :bind => @tree.unmount(@tree.bind(work, other))
    :tear_down => {
      box = @tree.make_folder(work, "box")
      _ = @tree.bind(box, other)
      _ = @tree.mount(@spare, @tree.mount(@spare, box))
      _ = @tree.remove_all_at(none, work, "box", :unmount)
    }
    :tear_down_confined => {
      box = @tree.make_folder(work, "box")
      _ = @tree.bind(box, @tree.make_folder(box, "view"))
      _ = @tree.mount(@spare, @tree.mount(@spare, box))
      _ = @tree.remove_all_at(@tree.root(), work, "box", :unmount)
    }
    :walk => {
      @tree.forget()
      for path in ["../../..", "/jails/0/shared/tmp/../.."] {
        _ = @tree.resolve_confined(@tree.root(), other, path)
      }
    }
    :list => _ = @tree.list(work)
  }
}

fn Host.rename_and_back(edit self, name: Str, folder: Place) {
  @tree.rename(@work, name, folder, "new")
  @tree.rename(folder, "new", @work, name)
}

// Returns the best of several times, since the others may include a wait for the processor.
fn Host.time(edit self, job: Job) -> Duration {
  var best = 24h
  for _ in 0..10 {
    start = Clock.monotonic()
    for _ in 0..100 { @run(job) }
    best = min(best, Clock.monotonic() - start)
  }

  best
}

fn main() -> u8 {
  var status: u8 = 0
  for site in Site.all {
    var quiet = Host(10, site), crowded = Host(crowd, site)
    for job in Job.all {
      (usual, actual) = (quiet.time(job), crowded.time(job))
      if actual > usual * max_slowdown {
        Log.line("{job} in a {site} folder took {actual} in a crowd, and not {usual}")
        status = 1
      }
    }
  }

  status
}
