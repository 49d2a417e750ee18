// Makes random calls on a tree and on the plain model, and expects the same answers from both.

import pathwalk { FileId, LastLink, Options, Place, Problem, Tree, Volume, WalkError }
import random { Rng }
import ./model { Failure, Model, Spot }

test "a tree agrees with the model, however much it remembers" (seed: u32) {
  var rng = random.new(seed)
  for (cached_names, cached_blocks) in [(0, 0), (0, 2), (1, 0), (5, 1), (1000, 0), (1000, 1000)] {
    var run = Run(rng.next(), Options { cached_names, cached_blocks })
    for _ in 0..120 {
      run.change()
      if rng.chance(0.01) { run.tree.forget() }
      for _ in 0..3 { run.walk(run.some_walk()) }
      run.repeat_a_walk()
    }
  }
}

type Run {
  rng: Rng,
  tree: Tree,
  model: Model = Model(),
  names: List<Text>,
  volumes: List<(Volume, Int)> = [],
  // Every place that a call has returned, even those that are stale by now.
  places: List<(Place, Spot)> = [],
  files: List<(FileId, Int)> = [],
  // A few walks that are made again and again, as the tree changes under them.
  regulars: List<Walk> = [],
}

data Walk {
  start: (Place, Spot),
  root: (Place, Spot),
  is_confined: Bool,
  follows_last: Bool,
  path: Text,
}

fn Run.new(seed: u64, options: Options) -> Run {
  // Few names make paths overlap, and long ones make a folder take more than one block.
  var rng = random.new(seed)
  (count, size) = if rng.chance(0.7) { (3, 1) } else { (5, 255) }
  var run = Run {
    rng,
    tree: Tree(options),
    names: List.filled_by(count, n => "{n}".pad_start(size)),
  }

  run.pair(run.tree.root(), run.model.root())
  for _ in 0..2 {
    run.volumes.push((run.tree.add_volume(), run.model.add_volume()))
  }

  run
}

fn Run.change(edit self) {
  ((place, spot), (other, other_spot)) = (@some_place(), @some_place())
  (name, new_name, target) = (@some_name(), @some_name(), @some_path())
  (volume, top) = @volumes[@rng.below(@volumes.size)]
  match @rng.below(20) {
    0..=5 => @pair_up(
      outcome(() => @tree.make_folder(place, name)),
      outcome(() => @model.make(spot, name, :folder)),
    )
    6 => @pair_up(
      outcome(() => @tree.make_file(place, name)),
      outcome(() => @model.make(spot, name, :file)),
    )
    7..=9 => @pair_up(
      outcome(() => @tree.make_link(place, name, target)),
      outcome(() => @model.make(spot, name, :link(target))),
    )
    10 => @pair_up(
      outcome(() => @tree.mount(volume, place)),
      outcome(() => @model.mount(top, spot)),
    )
    11 => @pair_up(
      outcome(() => @tree.bind(other, place)),
      outcome(() => @model.mount(@model.folder(other_spot).node, spot)),
    )
    12 | 13 => expect refusal(() => @tree.unmount(place)) == refusal(() => @model.unmount(spot))
    14 => expect refusal(() => @tree.remove(place, name))
      == refusal(() => @model.remove(spot, name))
    else => {
      expected = refusal(() => @model.rename(spot, name, other_spot, new_name))
      expect refusal(() => @tree.rename(place, name, other, new_name)) == expected
    }
  }
}

fn Run.some_walk(edit self) -> Walk {
  Walk {
    start: @some_place(),
    root: @some_place(),
    is_confined: @rng.chance(0.5),
    follows_last: @rng.chance(0.8),
    path: @some_path(),
  }
}

fn Run.repeat_a_walk(edit self) {
  if @regulars.size == 4 and @rng.chance(0.1) { _ = @regulars.remove(0) }
  if @regulars.size < 4 { @regulars.push(@some_walk()) }
  @walk(copy @regulars[@rng.below(@regulars.size)])
}

fn Run.walk(edit self, walk: Walk) {
  ((start, start_spot), (root, root_spot)) = (walk.start, walk.root)
  Walk { is_confined, follows_last, path, .. } = walk
  last_link: LastLink = if follows_last { :follow } else { :keep }
  actual = outcome(() => if is_confined {
    @tree.resolve_confined(root, start, path, last_link)
  } else {
    @tree.resolve(start, path, last_link)
  })

  jail = if is_confined { some(root_spot) } else { none }
  spot = @model.resolve(jail, start_spot, path, follows_last) catch failure {
    match failure {
      Problem(problem) => expect actual == :failed(WalkError { problem })
      Failure(expected) => {
        :failed(error) = actual else panic("{path} should have failed")
        @compare_errors(error, expected)
      }
    }

    return
  }

  :done(place) = actual else panic("{path} should have been found")
  @pair(place, spot)
  if is_confined { expect @model.trail(spot).has(@model.folder(root_spot)) }
}

fn Run.compare_errors(edit self, error: WalkError, expected: Failure) {
  component = error.component else panic("the error should have a component")
  expect error.problem == expected.problem
  expect component.name == expected.name.bytes and component.offset == expected.offset
  expect component.in_link?.offset == expected.in_link.map(in_link => in_link.1)
  @pair(component.folder, expected.folder)
  if component.in_link is some(in_link) and expected.in_link is some((link, _)) {
    @pair(in_link.link, link)
  }
}

fn Run.pair_up(edit self, actual: Outcome<Place, Problem>, expected: Outcome<Spot, Problem>) {
  match expected {
    :failed(problem) => expect actual == :failed(problem)
    :done(spot) => {
      :done(place) = actual else panic("the change shouldn't have been refused")
      @pair(place, spot)
    }
  }
}

// Expects that places match the model's spots one to one, and file ids its nodes.
fn Run.pair(edit self, place: Place, spot: Spot) {
  id = @tree.file_id(place)
  expect @places.all(pair => (pair.0 == place) == (pair.1 == spot))
  expect @files.all(pair => (pair.0 == id) == (pair.1 == spot.node))
  @places.push_unique((place, spot))
  @files.push_unique((id, spot.node))
}

// Prefers a folder that's still there, since little can be done with anything else.
fn Run.some_place(edit self) -> (Place, Spot) {
  loop {
    pair = @places[@rng.below(@places.size)]
    if outcome(() => @model.folder(pair.1)) is :done(_) or @rng.chance(0.1) { return pair }
  }
}

fn Run.some_name(edit self) -> Text { @names[@rng.below(@names.size)] }

fn Run.some_path(edit self) -> Text {
  var parts = List<Text>()
  for _ in 0..=@rng.below(4) {
    parts.push(match @rng.below(10) {
      0 => ""
      1 => "."
      2..=4 => ".."
      else => @some_name()
    })
  }

  if parts == [""] { "/" } else { parts.join("/") }
}

type Outcome<T: Owned, E: Owned> = done(T) | failed(E)

fn outcome<T: Owned, E: Owned>(call: fn() -> T fails E) -> Outcome<T, E> {
  :done(call() catch error { return :failed(error) })
}

fn refusal(call: fn() fails Problem) -> Problem? {
  call() catch problem { return problem }
  none
}
