// Makes random calls on a small, busy tree and on the plain model, and expects the same answers.

import pathwalk { MissingFolders, Options }
import random { Rng }
import ./twins { Pair, Twins, Walk }

test "a tree agrees with the model, however much it remembers" (seed: u32) {
  var rng = random.new(seed)
  for (cached_names, cached_blocks) in [(0, 0), (0, 2), (1, 0), (5, 1), (1000, 0), (1000, 1000)] {
    var run = Run(rng.next(), Options { cached_names, cached_blocks })
    for _ in 0..120 {
      run.change()
      if rng.chance(0.01) { run.twins.forget() }
      for _ in 0..3 { _ = run.twins.walk(run.some_walk()) }
      run.repeat_a_walk()
      _ = run.twins.list(run.some_place())
      run.twins.describe(run.any_place())
    }
  }
}

test "changes by path agree with the model, and so do remembered walks after them" (seed: u32) {
  var rng = random.new(seed)
  for (cached_names, cached_blocks) in [(0, 0), (5, 1), (1000, 1000)] {
    var run = Run(rng.next(), Options { cached_names, cached_blocks })
    for _ in 0..100 {
      run.change()
      run.change_by_path()
      run.repeat_a_walk()
      _ = run.twins.list(run.some_place())
      run.twins.describe(run.any_place())
    }
  }
}

test "tearing down agrees with the model, in a tree that's full of mounts" (seed: u32) {
  var rng = random.new(seed)
  for (cached_names, cached_blocks) in [(0, 0), (1000, 1000)] {
    var run = Run(rng.next(), Options { cached_names, cached_blocks })
    for _ in 0..30 {
      for _ in 0..3 { run.change() }
      run.add_a_mount()
      run.tear_down()
      run.repeat_a_walk()
      run.twins.describe(run.any_place())
    }
  }
}

test "volumes that are dropped and added agree with the model" (seed: u32) {
  var rng = random.new(seed)
  for (cached_names, cached_blocks) in [(0, 0), (1000, 1000)] {
    var run = Run(rng.next(), Options { cached_names, cached_blocks })
    for _ in 0..60 {
      run.use_a_volume()
      if rng.chance(0.3) { run.tear_down() }
      position = rng.below(run.twins.volumes.size)
      if run.twins.drop_volume(position) { run.twins.add_volume() }
      run.repeat_a_walk()
      run.twins.describe(run.any_place())
    }
  }
}

type Run {
  rng: Rng,
  twins: Twins,
  names: List<Text>,
  // A few walks that are made again and again, as the tree changes under them.
  regulars: List<Walk> = [],
}

fn Run.new(seed: u64, options: Options) -> Run {
  // Few names make paths overlap, and long ones make a folder take more than one block.
  var rng = random.new(seed)
  (count, size) = if rng.chance(0.7) { (3, 1) } else { (5, 255) }
  names = List.filled_by(count, n => "{n}".pad_start(size))
  Run { rng, twins: Twins(options, volumes: 3), names }
}

fn Run.change(edit self) {
  (place, other) = (@some_place(), @some_place())
  (name, new_name, target) = (@some_name(), @some_name(), @some_path())
  match @rng.below(20) {
    0..=5 => _ = @twins.make(place, name, :folder)
    6 => _ = @twins.make(place, name, :file)
    7..=9 => _ = @twins.make(place, name, :link(target))
    10 => _ = @twins.mount(@rng.below(@twins.volumes.size), place)
    11 => _ = @twins.bind(other, place)
    12 | 13 => _ = @twins.unmount(place)
    14 => @twins.remove(place, name)
    else => @twins.rename(place, name, other, new_name)
  }
}

fn Run.change_by_path(edit self) {
  walk = @some_route()
  option: MissingFolders = if @rng.chance(0.5) { :make } else { :refuse }

  // Two walks get a path remembered whole.
  for _ in 0..2 { _ = @twins.walk(walk) }
  match @rng.below(14) {
    0 => @twins.make_at(walk, :file, option)
    1 | 2 => @twins.make_at(walk, :folder, option)
    3 => @twins.make_at(walk, :link(@some_path_to_change()), option)
    4 | 5 => @twins.open_or_make_at(walk, option)
    6 | 7 => @twins.remove_all_at(walk, :refuse)
    8 => @twins.remove_all_at(walk, :unmount)
    9 => @twins.remove_at(walk)
    else => @twins.rename_at(walk, @some_path_to_change())
  }

  _ = @twins.walk(walk)
}

fn Run.add_a_mount(edit self) {
  (place, source) = (@some_place(), @some_place())
  point = @twins.make(place, @some_name(), :folder) else place
  _ = if @rng.chance(0.5) {
    @twins.mount(@rng.below(@twins.volumes.size), point)
  } else {
    @twins.bind(source, point)
  }
}

// Mounts a volume, makes some changes, and usually unmounts it again.
fn Run.use_a_volume(edit self) {
  top = @twins.mount(@rng.below(@twins.volumes.size), @some_place()) else return
  folder = @twins.make(top, @some_name(), :folder) else top
  _ = @twins.make(folder, @some_name(), if @rng.chance(0.5) { :file } else { :link(@some_path()) })
  if @rng.chance(0.2) { _ = @twins.bind(folder, @some_place()) }
  @change()
  for _ in 0..2 { @repeat_a_walk() }
  if @rng.chance(0.9) { _ = @twins.unmount(top) }
}

fn Run.tear_down(edit self) {
  start = @some_place()
  root: Pair? = match @rng.below(3) {
    0 => none
    1 => some(start)
    else => some(@some_place())
  }

  walk = Walk { root, start, path: @some_name(), last_link: :follow }
  for _ in 0..2 { _ = @twins.walk(walk) }
  @twins.remove_all_at(walk, :unmount)
  _ = @twins.walk(walk)
}

// Unlike most walks, this usually starts inside its root and ends in a name.
fn Run.some_route(edit self) -> Walk {
  var walk = @some_walk()
  if @rng.chance(0.3) { walk.root = walk.start }
  walk.path = @some_path_to_change()
  walk
}

fn Run.some_path_to_change(edit self) -> Text {
  if @rng.chance(0.2) { return @some_path() }
  var path = if @rng.chance(0.4) { "{@some_path()}/" } else { "" }
  while @rng.chance(0.3) { path.add("{@some_name()}/") }
  if @rng.chance(0.03) { path.add("x".repeat(256) + "/".repeat(@rng.below(2))) }
  path + @some_name() + "/".repeat(Int(@rng.chance(0.15)))
}

fn Run.some_walk(edit self) -> Walk {
  Walk {
    start: @some_place(),
    root: if @rng.chance(0.5) { @some_place() } else { none },
    last_link: if @rng.chance(0.8) { :follow } else { :keep },
    path: @some_path(),
  }
}

fn Run.repeat_a_walk(edit self) {
  if @regulars.size == 4 and @rng.chance(0.1) { _ = @regulars.remove(0) }
  if @regulars.size < 4 { @regulars.push(@some_walk()) }
  _ = @twins.walk(@regulars[@rng.below(@regulars.size)])
}

fn Run.any_place(edit self) -> Pair { @twins.pairs[@rng.below(@twins.pairs.size)] }

// Prefers a folder that's still there, since little can be done with anything else.
fn Run.some_place(edit self) -> Pair {
  loop {
    pair = @any_place()
    if @twins.is_folder(pair) or @rng.chance(0.1) { return pair }
  }
}

fn Run.some_name(edit self) -> Text { @names[@rng.below(@names.size)] }

fn Run.some_path(edit self) -> Text {
  var parts = List<Text>()
  for _ in 0..=@rng.below(4) {
    parts.push(match @rng.below(10) {
      0 => ""
      1 => "."
      2..=4 => ".."
      else => @some_name()
    })
  }

  if parts == [""] { "/" } else { parts.join("/") }
}
