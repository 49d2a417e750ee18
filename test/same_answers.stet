// Makes a few million random calls, and checks a digest of all the answers. The expected digest
// came from the package as it was before it was tuned. These trees are too large for the plain
// model in tests/, and their caches fill and turn over many times.

import pathwalk { FileId, LastLink, Options, Place, Problem, Tree, Volume }
import random { Rng }

const expected: u64 = 0x9daa_215c_dbd1_2f6e

data Walk { root: Place?, start: Place, path: Text, last_link: LastLink }

type Run {
  rng: Rng,
  tree: Tree,
  names: List<Text>,
  volumes: List<Volume>,
  folders: List<Place>,
  others: List<Place>,
  tops: List<Place> = [],
  walks: List<Walk> = [],
  digest: u64 = 0,
}

// Names come in every size, and some share long prefixes or differ only in trailing zero bytes.
fn numbered_name(n: Int) -> Text {
  match n % 8 {
    0 | 1 | 2 => "{n}"
    3 => "a-long-shared-prefix-{n}"
    4 => "{n}".pad_start(1 + n * 37 % 255, 'x')
    5 => "{n}".pad_end(1 + n * 11 % 60, '-')
    6 => "{n / 64}" + "\0".repeat(1 + n / 8 % 8)
    else => (u64(n) *% 0x9e37_79b9_7f4a_7c15).hex(40)
  }
}

fn Run.new(seed: Int, name_count: Size, options: Options) -> Run {
  var tree = Tree(options)
  root = tree.root()
  volumes = [tree.file_id(root).volume] + List.filled_by(7, _ => tree.add_volume())
  names = List.filled_by(name_count, numbered_name)
  Run { rng: random.new(u64(seed)), tree, names, volumes, folders: [root], others: [root] }
}

fn Run.note(edit self, answer: [u8]) {
  for byte in answer { @digest = (@digest.rotate_left(5) ^ byte) *% 0x100_0000_01b3 }
}

fn Run.note_place(edit self, place: Place) {
  FileId { volume, serial } = @tree.file_id(place)
  @note("{@volumes.find(volume) else -1} {serial} {@tree.kind(place)}")
}

fn pick<T: Copy>(edit rng: Rng, items: [T]) -> T {
  // Early items are picked most often, so some folders grow large.
  items[rng.below(1 + rng.below(1 + rng.below(items.size)))]
}

fn Run.some_name(edit self) -> Text { pick(edit @rng, @names) }

fn Run.some_folder(edit self) -> Place { pick(edit @rng, @folders) }

fn Run.some_path(edit self) -> Text {
  var parts = List<Text>()
  for _ in 0..=@rng.below(5) {
    parts.push(match @rng.below(12) {
      0 => ""
      1 => "."
      2..=4 => ".."
      else => @some_name()
    })
  }

  parts.join("/")
}

fn Run.change(edit self) {
  (folder, other, name) = (@some_folder(), @some_folder(), @some_name())
  match @rng.below(100) {
    0..=9 => @folders.push(@tree.make_folder(folder, name))
    10..=44 => @others.push(@tree.make_file(folder, name))
    45..=52 => @others.push(@tree.make_link(folder, name, @some_path()))
    53..=72 => @tree.remove(folder, name)
    73..=90 =>
      @tree.rename(folder, name, if @rng.chance(0.5) { folder } else { other }, @some_name())
    91..=93 => {
      point = @folders[@rng.below(@folders.size)]
      volume = pick(edit @rng, @volumes)
      top = if @rng.chance(0.5) { @tree.mount(volume, point) } else { @tree.bind(other, point) }
      @tops.push(top)
      @folders.push(top)
    }
    94..=97 => if not @tops.is_empty() {
      at = @rng.below(@tops.size)
      @tree.unmount(@tops[at])
      _ = @tops.swap_remove(at)
    }
    98 => if @rng.chance(0.1) { @note(@tree.list(folder).join("/")) }
    else => {
      place = @others[@rng.below(@others.size)]
      @note_place(place)
      @note(copy @tree.link_target(place))
    }
  }
}

// Most walks repeat an earlier one, whose answer may have changed since.
fn Run.walk(edit self) {
  if @walks.is_empty() or @rng.chance(0.05) {
    start = @some_folder()
    root = match @rng.below(3) {
      0 => none
      1 => some(start)
      else => some(@some_folder())
    }

    last_link: LastLink = if @rng.chance(0.8) { :follow } else { :keep }
    @walks.push(Walk { root, start, path: @some_path(), last_link })
    if @walks.size > 40 { _ = @walks.swap_remove(@rng.below(40)) }
  }

  Walk { root, start, path, last_link } = copy @walks[@rng.below(@walks.size)]
  place = (if root is some(jail) {
    @tree.resolve_confined(jail, start, path, last_link)
  } else {
    @tree.resolve(start, path, last_link)
  }) catch error {
    @note("{error}")
    component = error.component else return
    @note_place(component.folder)
    in_link = component.in_link else return
    @note_place(in_link.link)
    @note("{in_link.offset}")
    return
  }

  @note_place(place)
  @note("{@folders.first_items(50).find(place) else -1}")
  if @tree.kind(place) == :folder and @rng.chance(0.01) { @folders.push(place) }
}

// One message has been reworded since the digest was taken. tests/tear_down.tests has its new text.
fn first_wording(problem: Problem) -> Text {
  if problem == :is_folder { "only a folder can replace a folder" } else { "{problem}" }
}

fn digest_of(seed: Int, name_count: Size, changes: Size, options: Options) -> u64 {
  var run = Run(seed, name_count, options)
  for _ in 0..changes {
    run.change() catch problem { run.note(first_wording(problem)) }
    for _ in 0..4 { run.walk() }
  }

  run.digest
}

fn main() {
  sizes = [(4096, 256), (0, 0), (3, 0), (20, 2), (200, 20)]
  var digest: u64 = 0
  for seed in 0..1020 {
    (cached_names, cached_blocks) = sizes[seed % sizes.size]
    (name_count, changes) = match seed {
      0..=4 => (50_000, 60_000)
      5..=19 => (200, 10_000)
      else => (2 + seed % 7, 500)
    }

    options = Options { cached_names, cached_blocks }
    digest = digest.rotate_left(7) ^ digest_of(seed, name_count, changes, options)
  }

  Console.print("the digest of the answers is {digest.hex(16)}")
  if digest != expected { panic("some answer has changed") }
}
