// Makes each change by path on both twins. A walk's arguments say where, and its `last_link` is
// ignored.

part of twins

pub fn Twins.make_at(edit self, walk: Walk, thing: Thing, option: MissingFolders) {
  @call = "making {thing} at {walk.path} from {walk.start.spot}"
  (root, start) = (walk.root?.place, walk.start.place)
  actual = outcome(() => match thing {
    :file => @tree.make_file_at(root, start, walk.path, option)
    :folder => @tree.make_folder_at(root, start, walk.path, option)
    :link(target) => @tree.make_link_at(root, start, walk.path, target, option)
  })

  expected = modeled(() => @model.make_at(walk.route(), thing, option == :make))
  if @both(actual, expected) is some((place, spot)) { _ = @pair(place, spot) }
  @walk_the_way(walk)
}

pub fn Twins.open_or_make_at(edit self, walk: Walk, option: MissingFolders) {
  @call = "opening or making {walk.path} from {walk.start.spot}"
  (root, start) = (walk.root?.place, walk.start.place)
  actual = outcome(() => @tree.open_or_make_at(root, start, walk.path, option))
  expected = modeled(() => @model.open_or_make_at(walk.route(), option == :make))
  if @both(actual, expected) is some((opened, (spot, is_new))) {
    @ensure(opened.is_new == is_new, "being new")
    _ = @pair(opened.place, spot)
  }

  @walk_the_way(walk)
}

pub fn Twins.remove_at(edit self, walk: Walk) {
  @call = "removing {walk.path} from {walk.start.spot}"
  actual = outcome(() => @tree.remove_at(walk.root?.place, walk.start.place, walk.path))
  expected = modeled(() => @model.remove_at(walk.route()))
  (id, node) = @both(actual, expected) else return
  @ensure(id == @ids[node], "what went")
}

pub fn Twins.remove_all_at(edit self, walk: Walk, option: MountsInTheWay) {
  @call = "removing {walk.path} with its contents from {walk.start.spot}"
  tops = @model.tops()
  actual = outcome(() => @tree.remove_all_at(walk.root?.place, walk.start.place, walk.path, option))
  expected = modeled(() => @model.remove_all_at(walk.route(), option == :unmount))
  if @both(actual, expected) is some((ids, nodes)) {
    wanted = nodes.map(node => @ids[node])
    @ensure(in_order(ids) == in_order(wanted), "what went")
  }

  for spot in tops { @describe(Pair { place: @places[spot], spot }) }
}

pub fn Twins.rename_at(edit self, walk: Walk, new_path: Str) {
  @call = "renaming {walk.path} to {new_path} from {walk.start.spot}"
  (route, new_route) = (walk.route(), Route { ..walk.route(), path: new_path })
  is_old_at_fault = not succeeds_in(() => @model.check_old_path(route, new_route))
  expected = modeled(() => {
    @model.check_old_path(route, new_route)
    @model.rename_at(route, new_route)
  })

  actual = outcome(() => {
    @tree.rename_at(walk.root?.place, walk.start.place, walk.path, new_path) catch error {
      @ensure((error.side == :old_path) == is_old_at_fault, "the path at fault")
      fail error.cause
    }
  })

  (id, node) = @both(actual, expected) else return
  @ensure(id == node.map(replaced => @ids[replaced]), "what went")
  _ = @walk(Walk { ..walk, path: new_path, last_link: :keep })
}

// Compares each folder on a path, which finds those that were made and any that were left behind.
fn Twins.walk_the_way(edit self, walk: Walk) {
  for at, byte in walk.path.bytes {
    if byte == '/' { _ = @walk(Walk { ..walk, path: walk.path[..at + 1] }) }
  }
}

fn Walk.route(self) -> Route { Route { jail: @root?.spot, start: @start.spot, path: @path } }

type Refusal = plain(Problem) | at_name(Failure)

fn modeled<T: Owned>(call: fn() -> T fails Problem | Failure) -> Outcome<T, Refusal> {
  :done(call() catch failure {
    return :failed(match failure {
      Problem(problem) => :plain(problem)
      Failure(own) => :at_name(own)
    })
  })
}

// Returns the two answers, or none if the calls failed in the same way.
fn Twins.both<A: Owned, B: Owned>(
  edit self,
  take actual: Outcome<A, WalkError>,
  take expected: Outcome<B, Refusal>,
) -> (A, B)? {
  match (take actual, take expected) {
    (:done(answer), :done(wanted)) => return (answer, wanted)
    (:failed(error), :failed(:plain(problem))) =>
      @ensure(error == WalkError { problem }, "the error")
    (:failed(error), :failed(:at_name(failure))) => @compare_errors(error, failure)
    else => @differ("the success")
  }

  none
}

fn succeeds_in(call: fn() fails Problem | Failure) -> Bool {
  call() catch _ { return false }
  true
}
