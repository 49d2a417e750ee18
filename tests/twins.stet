// Makes each call on a tree and on the plain model, and panics at the first answer that differs.

part twins_by_path

import pathwalk {
  FileId, Kind, LastLink, MissingFolders, MountsInTheWay, Options, Place, Problem, Tree, Volume,
  WalkError,
}
import ./checks { in_order }
import ./model { Failure, Model, Route, Spot, Thing }

// One file, folder or link, as each of the two knows it.
pub data Pair { place: Place, spot: Spot }

pub data Walk { root: Pair?, start: Pair, path: Text, last_link: LastLink }

pub type Twins {
  tree: Tree,
  model: Model = Model(),
  // Every volume that was added, even those that have been dropped.
  pub readonly volumes: List<(Volume, Int)> = [],
  // Every place that a call has returned, even those that are stale by now.
  pub readonly pairs: List<Pair> = [],
  places: Map<Spot, Place> = Map(),
  // The model's number for each file id, by its volume's position and its serial number, and back.
  nodes: Map<(Int, Int), Int> = Map(),
  ids: Map<Int, FileId> = Map(),
  // The spots that have shown each of the model's things.
  views: Map<Int, List<Spot>> = Map(),
  // The latest call, for the message.
  call: Text = "",
}

pub fn Twins.new(options: Options, volumes: Size) -> Twins {
  var twins = Twins { tree: Tree(options) }
  twins.volumes.push((twins.id_of(twins.tree.root()).volume, 0))
  for _ in 1..volumes { twins.add_volume() }
  _ = twins.pair(twins.tree.root(), twins.model.root())
  twins
}

pub fn Twins.forget(edit self) { @tree.forget() }

pub fn Twins.is_folder(self, pair: Pair) -> Bool {
  outcome(() => @model.folder(pair.spot)) is :done(_)
}

pub fn Twins.make(edit self, folder: Pair, name: Str, thing: Thing) -> Pair? {
  @call = "making {thing} {name} in {folder.spot}"
  actual = outcome(() => match thing {
    :file => @tree.make_file(folder.place, name)
    :folder => @tree.make_folder(folder.place, name)
    :link(target) => @tree.make_link(folder.place, name, target)
  })

  @pair_up(actual, outcome(() => @model.make(folder.spot, name, thing)))
}

pub fn Twins.remove(edit self, folder: Pair, name: Str) {
  @call = "removing {name} from {folder.spot}"
  actual = refusal(() => @tree.remove(folder.place, name))
  expected = refusal(() => @model.remove(folder.spot, name))
  @ensure(actual == expected, "the refusal")
}

pub fn Twins.rename(edit self, folder: Pair, name: Str, new_folder: Pair, new_name: Str) {
  @call = "renaming {name} in {folder.spot} to {new_name} in {new_folder.spot}"
  actual = refusal(() => @tree.rename(folder.place, name, new_folder.place, new_name))
  expected = refusal(() => @model.rename(folder.spot, name, new_folder.spot, new_name))
  @ensure(actual == expected, "the refusal")
}

pub fn Twins.add_volume(edit self) {
  @call = "adding a volume"
  volume = @tree.add_volume()
  @ensure(not @volumes.any(known => known.0 == volume), "being new")
  @volumes.push((volume, @model.add_volume()))
}

// Returns whether it was dropped.
pub fn Twins.drop_volume(edit self, position: Size) -> Bool {
  @call = "dropping volume {position}"
  (volume, top) = @volumes[position]
  actual = outcome(() => in_order(@tree.drop_volume(volume)))
  nodes = @model.drop_volume(top) catch problem {
    @ensure(actual == :failed(problem), "the refusal")
    return false
  }

  // Only the top of a volume that was never mounted can have an id that hasn't been seen.
  :done(ids) = actual else @differ("the refusal")
  if not @ids.has(top) {
    @ensure(ids.map(id => id.volume) == [volume], "what went")
  } else {
    @ensure(ids == in_order(nodes.map(node => @ids[node])), "what went")
  }

  true
}

pub fn Twins.mount(edit self, position: Size, on: Pair) -> Pair? {
  @call = "mounting volume {position} on {on.spot}"
  (volume, top) = @volumes[position]
  actual = outcome(() => @tree.mount(volume, on.place))
  @pair_up(actual, outcome(() => @model.mount(top, on.spot)))
}

pub fn Twins.bind(edit self, source: Pair, on: Pair) -> Pair? {
  @call = "binding {source.spot} on {on.spot}"
  actual = outcome(() => @tree.bind(source.place, on.place))
  @pair_up(actual, outcome(() => @model.mount(@model.folder(source.spot).node, on.spot)))
}

// Returns whether it was unmounted.
pub fn Twins.unmount(edit self, top: Pair) -> Bool {
  @call = "unmounting {top.spot}"
  actual = refusal(() => @tree.unmount(top.place))
  expected = refusal(() => @model.unmount(top.spot))
  @ensure(actual == expected, "the refusal")
  actual is none
}

// Returns how many names the folder has.
pub fn Twins.list(edit self, folder: Pair) -> Size {
  @call = "listing {folder.spot}"
  actual = outcome(() => @tree.list(folder.place))
  expected = outcome(() => @model.list(folder.spot).map(name => copy name.bytes))
  @ensure(actual == expected, "the list")
  if actual is :done(names) { names.size } else { 0 }
}

// Compares all that can be asked of a place, which may be stale.
pub fn Twins.describe(edit self, pair: Pair) {
  @call = "describing {pair.spot}"
  kind = outcome(() => @tree.kind(pair.place))
  target = outcome(() => copy @tree.link_target(pair.place))
  id = outcome(() => @tree.file_id(pair.place))
  thing = @model.thing(pair.spot) catch problem {
    is_refused = kind == :failed(problem) and target == :failed(problem) and id == :failed(problem)
    @ensure(is_refused, "the refusal")
    return
  }

  @ensure(id == :done(@ids[pair.spot.node]), "the file id")
  @ensure(
    match thing {
      :file => kind == :done(Kind.file) and target == :failed(Problem.not_link)
      :folder => kind == :done(Kind.folder) and target == :failed(Problem.not_link)
      :link(text) => kind == :done(Kind.link) and target == :done(copy text.bytes)
    },
    "the kind or the target",
  )
}

pub fn Twins.walk(edit self, walk: Walk) -> Pair? {
  Walk { root, start, path, last_link } = walk
  @call = "walking {path} from {start.spot}"
  actual = outcome(() => if root is some(jail) {
    @tree.resolve_confined(jail.place, start.place, path, last_link)
  } else {
    @tree.resolve(start.place, path, last_link)
  })

  spot = @model.resolve(root?.spot, start.spot, path, last_link == :follow) catch failure {
    :failed(error) = actual else @differ("the success")
    match failure {
      Problem(problem) => @ensure(error == WalkError { problem }, "the error")
      Failure(expected) => @compare_errors(error, expected)
    }

    return none
  }

  :done(place) = actual else @differ("the failure")
  if root is some(jail) {
    is_inside = outcome(() => @model.trail(spot).has(@model.folder(jail.spot)))
    @ensure(is_inside == :done(true), "leaving the root")
  }

  @pair(place, spot)
}

fn Twins.compare_errors(edit self, error: WalkError, expected: Failure) {
  component = error.component else @differ("the lack of a component")
  @ensure(error.problem == expected.problem, "the problem")
  @ensure(component.name == expected.name.bytes and component.offset == expected.offset, "the name")
  @ensure(component.in_link?.offset == expected.in_link.map(in_link => in_link.1), "the link")
  @ensure("{error}" == expected.text(), "the text")
  _ = @pair(component.folder, expected.folder)
  if component.in_link is some(in_link) and expected.in_link is some((link, _)) {
    _ = @pair(in_link.link, link)
  }
}

fn Twins.pair_up(
  edit self,
  actual: Outcome<Place, Problem>,
  expected: Outcome<Spot, Problem>,
) -> Pair? {
  match expected {
    :failed(problem) => {
      @ensure(actual == :failed(problem), "the refusal")
      none
    }
    :done(spot) => {
      :done(place) = actual else @differ("the refusal")
      @pair(place, spot)
    }
  }
}

// Checks that places match the model's spots one to one, and file ids its nodes.
fn Twins.pair(edit self, place: Place, spot: Spot) -> Pair {
  id = @id_of(place)
  volume = @volumes.find_where(known => known.0 == id.volume) else @differ("the volume")
  is_same_file = @ids.get_or_insert(spot.node, id) == id
    and @nodes.get_or_insert((volume, id.serial), spot.node) == spot.node
  @ensure(is_same_file, "the file")

  if not @places.has(spot) {
    @places[spot] = place
    @views.get_or_insert(spot.node, []).push(spot)
    @pairs.push(Pair { place, spot })
  }

  @ensure(@views[spot.node].all(view => (@places[view] == place) == (view == spot)), "the place")
  Pair { place, spot }
}

fn Twins.id_of(self, place: Place) -> FileId {
  @tree.file_id(place) catch _ { @differ("a stale answer") }
}

fn Twins.ensure(self, holds: Bool, what: Str) {
  if not holds { @differ(what) }
}

fn Twins.differ(self, what: Str) -> never { panic("{@call}: {what} differs from the model") }

type Outcome<T: Owned, E: Owned> = done(T) | failed(E)

fn outcome<T: Owned, E: Owned>(call: fn() -> T fails E) -> Outcome<T, E> {
  :done(call() catch error { return :failed(error) })
}

fn refusal(call: fn() fails Problem) -> Problem? {
  call() catch problem { return problem }
  none
}
