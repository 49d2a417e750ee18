// Makes a few million random calls on large trees, and compares each answer with the plain model's.
// Their folders have deep indexes, which grow and then shrink, and their caches turn over often.

import pathwalk { MissingFolders, Options }
import random { Rng }
import ../tests/twins { Pair, Twins, Walk }

type Run {
  rng: Rng,
  twins: Twins,
  names: List<Text>,
  folders: List<Pair>,
  // Folders and names that were made, so that changes and walks often name something that's there.
  made: List<(Pair, Text)> = [],
  tops: List<Pair> = [],
  walks: List<Walk> = [],
}

// Names come in every size, and some share long prefixes or differ only in trailing zero bytes.
fn numbered_name(n: Int) -> Text {
  match n % 8 {
    0 | 1 => "{n}"
    2 => "a-long-shared-prefix-{n}"
    3 => "{n}".pad_start(1 + n * 37 % 255, 'x')
    4 => "{n}".pad_end(255, '-')
    5 => "{n}".pad_end(1 + n * 11 % 60, '-')
    6 => "{n / 64}" + "\0".repeat(1 + n / 8 % 8)
    else => (u64(n) *% 0x9e37_79b9_7f4a_7c15).hex(40)
  }
}

// Early items are picked most often, so some folders grow large.
fn pick<T: Copy>(edit rng: Rng, items: [T]) -> T {
  items[rng.below(1 + rng.below(1 + rng.below(items.size)))]
}

fn Run.some_name(edit self) -> Text { @names[@rng.below(@names.size)] }

fn Run.some_folder(edit self) -> Pair { pick(edit @rng, @folders) }

fn Run.some_entry(edit self) -> (Pair, Text) {
  if @made.is_empty() or @rng.chance(0.2) { return (@some_folder(), @some_name()) }
  @made[@rng.below(@made.size)]
}

// This may be empty.
fn Run.some_path(edit self) -> Text {
  var parts = List<Text>()
  for _ in 0..=@rng.below(5) {
    parts.push(match @rng.below(12) {
      0 => ""
      1 => "."
      2..=4 => ".."
      else => @some_entry().1
    })
  }

  parts.join("/")
}

fn Run.make(edit self, folder: Pair) {
  name = @some_name()
  match @rng.below(20) {
    0..=2 => @folders.push(@twins.make(folder, name, :folder) else return)
    3..=5 => _ = @twins.make(folder, name, :link(@some_path())) else return
    else => _ = @twins.make(folder, name, :file) else return
  }

  @made.push((folder, name))
}

fn Run.change(edit self) {
  ((folder, name), other) = (@some_entry(), @some_folder())
  match @rng.below(100) {
    0..=49 => @make(other)
    50..=69 => @twins.remove(folder, name)
    70..=89 => {
      to = if @rng.chance(0.5) { folder } else { other }
      new_name = if @rng.chance(0.2) { @some_entry().1 } else { @some_name() }
      @twins.rename(folder, name, to, new_name)
      @made.push((to, new_name))
    }
    90..=93 => if @tops.size < 50 { @mount(other) }
    94..=98 => if not @tops.is_empty() {
      at = @rng.below(@tops.size)
      if @twins.unmount(@tops[at]) { _ = @tops.swap_remove(at) }
    }
    else => _ = @twins.list(other)
  }
}

fn Run.change_by_path(edit self) {
  (start, name) = @some_entry()
  path = match @rng.below(8) {
    0 => @some_path()
    1 => "{name}/{@some_path()}"
    2 => "{name}/{@some_name()}/{@some_name()}"
    else => name
  }

  root: Pair? = if @rng.chance(0.5) { start } else { none }
  walk = Walk { root, start, path, last_link: :follow }
  option: MissingFolders = if @rng.chance(0.7) { :make } else { :refuse }
  for _ in 0..2 { _ = @twins.walk(walk) }
  match @rng.below(13) {
    0 | 1 => @twins.make_at(walk, :folder, option)
    2 | 3 => @twins.make_at(walk, :link(@some_path()), option)
    4..=7 => @twins.open_or_make_at(walk, option)
    8 => @twins.remove_at(walk)
    9 => @twins.remove_all_at(walk, :refuse)
    10 => @twins.remove_all_at(walk, :unmount)
    else => @twins.rename_at(walk, @some_path())
  }

  _ = @twins.walk(walk)
}

fn Run.mount(edit self, source: Pair) {
  point = @folders[@rng.below(@folders.size)]
  top = (if @rng.chance(0.5) {
    @twins.mount(@rng.below(@twins.volumes.size), point)
  } else {
    @twins.bind(source, point)
  }) else return

  @tops.push(top)
  @folders.push(top)
}

// Most walks repeat an earlier one, whose answer may have changed since.
fn Run.walk(edit self) {
  if @walks.is_empty() or @rng.chance(0.2) {
    (start, name) = @some_entry()
    @walks.push(Walk {
      root: match @rng.below(3) {
        0 => none
        1 => some(start)
        else => some(@some_folder())
      },
      start,
      path: match @rng.below(4) {
        0 | 1 => name
        2 => "{name}/{@some_path()}"
        else => @some_path()
      },
      last_link: if @rng.chance(0.8) { :follow } else { :keep },
    })

    if @walks.size > 40 { _ = @walks.swap_remove(@rng.below(40)) }
  }

  found = @twins.walk(@walks[@rng.below(@walks.size)]) else return
  if @rng.chance(0.01) and @twins.is_folder(found) { @folders.push(found) }
}

fn Run.look_around(edit self) {
  for _ in 0..4 { @walk() }
  @twins.describe(@twins.pairs[@rng.below(@twins.pairs.size)])
}

// Fills the root, makes random changes, and then removes all that it can.
fn run(seed: Int, name_count: Size, changes: Size, options: Options, uses_paths: Bool) {
  twins = Twins(options, volumes: 8)
  root = twins.pairs[0]
  names = List.filled_by(name_count, numbered_name)
  var run = Run { rng: random.new(u64(seed)), twins, names, folders: [root] }
  for _ in 0..name_count { run.make(root) }

  // Of 50,000 names, that's over 1 MB, which takes an index of three levels.
  if run.twins.list(root) < name_count / 3 { panic("the root should be large") }

  for _ in 0..changes {
    run.change()
    if uses_paths { run.change_by_path() }
    run.look_around()
  }

  for top in reverse run.tops { _ = run.twins.unmount(top) }
  run.rng.shuffle(edit run.made)
  for (folder, name) in copy run.made {
    run.twins.remove(folder, name)
    run.look_around()
  }

  for folder in run.folders { _ = run.twins.list(folder) }
}

fn main() {
  sizes = [(4096, 256), (0, 0), (3, 0), (20, 2), (200, 20)]
  for seed in 0..520 {
    (cached_names, cached_blocks) = sizes[seed % sizes.size]
    (name_count, changes) = match seed {
      0..=4 => (50_000, 20_000)
      5..=19 => (500, 5000)
      else => (2 + seed % 4, 500)
    }

    options = Options { cached_names, cached_blocks }
    run(seed, name_count, changes, options, uses_paths: false)

    // The model copies itself for a change by path, which would be too slow in the largest trees.
    if name_count <= 500 {
      run(seed, name_count, min(changes, 1000), options, uses_paths: true)
    }
  }
}
