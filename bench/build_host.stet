// Times the work of a build host. Names and paths are made in batches
// while the clock is stopped, so the times are the tree's own.
//
// A busy path belongs to one jail. With the argument "roaming", any jail may walk it.

import pathwalk { Place, Tree, Volume }
import random { Rng }

const packages = 2000
const folders_per_package = 20
const files_per_folder = 25
const store_files = 500_000
const jail_count = 200
const busy_paths = 3000
const batches = 1000
const batch_size = 10_000
const walks_per_scratch_file = 100

// `home` is the folder that relative walks start in, two levels below the root.
data Site { root: Place, home: Place }

data Scratch { volume: Volume, point: Place, top: Place }

// The sites are the jails, and then the host itself.
data Walk { site: Size, path: Text }

type Host { tree: Tree = Tree(), sites: List<Site> = [], scratches: List<Scratch> = [] }

fn package_name(n: Int) -> Text { "package-{n}" }

fn version_name(n: Int) -> Text { "{n % 7}.{n % 23}.{n % 5}" }

fn folder_name(n: Int) -> Text { "module-{n}" }

fn file_name(n: Int) -> Text { "source-{n}.c" }

fn hash_name(n: Int) -> Text {
  var rng = random.new(u64(n))
  "{rng.next().hex(16)}{rng.next().hex(16)}{(rng.next() >> 32).hex(8)}"
}

fn timed<E>(work: fn() fails E) -> Duration fails E {
  start = Clock.monotonic()
  work()
  Clock.monotonic() - start
}

fn Host.add_packages(edit self, pkgs: Place) {
  folder_names = List.filled_by(folders_per_package, folder_name)
  file_names = List.filled_by(files_per_folder, file_name)
  for n in 0..packages {
    package = @tree.make_folder(pkgs, package_name(n))
    version = @tree.make_folder(package, version_name(n))
    _ = @tree.make_link(package, "current", version_name(n))
    for name in folder_names {
      folder = @tree.make_folder(version, name)
      for file in file_names { _ = @tree.make_file(folder, file) }
    }
  }
}

// Gives a root the folders and links that the host and the jails have in common.
fn Host.furnish(edit self, root: Place) -> Site {
  _ = @tree.make_link(root, "opt", "/pkgs")
  Site { root, home: @tree.make_folder(@tree.make_folder(root, "home"), "builder") }
}

fn Host.add_jail(edit self, point: Place, pkgs: Place, store: Place) {
  root = @tree.mount(@tree.add_volume(), point)
  _ = @tree.bind(pkgs, @tree.make_folder(root, "pkgs"))
  _ = @tree.bind(store, @tree.make_folder(@tree.make_folder(root, "var"), "store"))
  @sites.push(@furnish(root))

  (volume, tmp) = (@tree.add_volume(), @tree.make_folder(root, "tmp"))
  top = @tree.mount(volume, tmp)
  objects = @tree.make_folder(top, "objects")
  for n in 0..5 { _ = @tree.make_file(objects, "{n}.o") }
  @scratches.push(Scratch { volume, point: tmp, top })
}

fn Host.build(edit self) {
  root = @tree.root()
  pkgs = @tree.make_folder(root, "pkgs")
  store = @tree.make_folder(@tree.make_folder(root, "var"), "store")
  @report("packages", timed(() => @add_packages(pkgs)))

  var time = 0s
  for first in 0..store_files by 1000 {
    names = List.filled_by(1000, n => hash_name(first + n))
    time += timed(() => {
      for name in names { _ = @tree.make_file(store, name) }
    })
  }

  @report("store", time)
  @report("jails", timed(() => {
    jails = @tree.make_folder(root, "jails")
    for n in 0..jail_count { @add_jail(@tree.make_folder(jails, "jail-{n}"), pkgs, store) }
    @sites.push(@furnish(root))
  }))
}

fn some_walk(edit rng: Rng) -> Walk {
  site = if rng.chance(0.8) { rng.below(jail_count) } else { jail_count }
  is_missing = rng.below(3) == 0
  start = if rng.chance(0.2) { "../../" } else { "/" }
  kind = rng.below(100)
  path = if kind < 30 {
    "var/store/{hash_name(rng.below(store_files) + if is_missing { store_files } else { 0 })}"
  } else if kind < 35 {
    jail = if site == jail_count { "jails/jail-{rng.below(jail_count)}/" } else { "" }
    "{jail}tmp/objects/{rng.below(5)}.{if is_missing { "d" } else { "o" }}"
  } else {
    n = rng.below(packages)
    top = if kind < 85 { "pkgs" } else { "opt" }
    version = if kind < 50 { version_name(n) } else { "current" }
    file = file_name(rng.below(files_per_folder) + if is_missing { files_per_folder } else { 0 })
    "{top}/{package_name(n)}/{version}/{folder_name(rng.below(folders_per_package))}/{file}"
  }

  Walk { site, path: start + path }
}

// Returns a number that depends on the answer.
fn Host.walk(edit self, site: Size, path: Str) -> Int {
  Site { root, home } = @sites[site]
  _ = (if site == jail_count {
    @tree.resolve(home, path)
  } else {
    @tree.resolve_confined(root, home, path)
  }) catch error {
    return error.component?.offset else 0
  }

  1
}

fn Host.use_scratch_file(edit self, jail: Size) {
  top = @scratches[jail].top
  _ = @tree.make_file(top, "output.tmp")
  @tree.rename(top, "output.tmp", top, "output")
  @tree.remove(top, "output")
}

fn Host.remount(edit self, jail: Size) {
  edit scratch = @scratches[jail]
  @tree.unmount(scratch.top)
  scratch.top = @tree.mount(scratch.volume, scratch.point)
}

fn Host.work(edit self, is_roaming: Bool) {
  var rng = random.new(1), time = 0s, checksum = 0
  var walks = List.filled_by(busy_paths, _ => some_walk(edit rng))
  var order = List<(u16, u16)>()
  for _ in 0..batches {
    walks.truncate(busy_paths)
    order.clear()
    for _ in 0..batch_size {
      is_busy = rng.below(10) > 0
      if not is_busy { walks.push(some_walk(edit rng)) }
      at = if is_busy { rng.below(busy_paths) } else { walks.size - 1 }
      roams = is_roaming and walks[at].site < jail_count
      order.push((u16(if roams { rng.below(jail_count) } else { walks[at].site }), u16(at)))
    }

    time += timed(() => {
      for part in order.chunks(walks_per_scratch_file) {
        for (site, at) in part { checksum += @walk(site, walks[at].path) }
        @use_scratch_file(rng.below(jail_count))
      }

      @remount(rng.below(jail_count))
    })
  }

  @report("walks", time)
  Console.print("checksum {checksum}")
}

fn Host.report(self, title: Str, time: Duration) {
  Console.print(
    "{title.pad_end(8)} {"{time.ms()}".pad_start(5)} ms, {@tree.block_reads()} reads so far"
  )
}

fn main() {
  var host = Host {}
  host.build()
  host.work(Env.args().any(arg => arg == "roaming"))
}
