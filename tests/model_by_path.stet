// The model's changes by path, each built from its walks and its changes of one name.

part of model

pub data Route { jail: Spot?, start: Spot, path: Text }

pub fn Model.make_at(edit self, route: Route, thing: Thing, makes_folders: Bool) -> Spot
    fails Problem | Failure {
  @with_folders(route, makes_folders, (edit draft) => {
    if makes_folders and thing == :folder and draft.folder_at(route) is some(spot) { return spot }

    // An empty target is refused after the walk, and before the last name is looked at.
    is_empty_link = thing == :link("")
    last = draft.last_name(route) catch Problem(problem) {
      fail if is_empty_link and problem == :bad_name { Problem.empty_path } else { problem }
    }

    if is_empty_link { fail Failure { ..last, problem: :empty_path } }
    check_name(last)
    check_slash(route, last, thing)
    draft.make(last.folder, last.name, thing) catch problem { fail Failure { ..last, problem } }
  })
}

// Returns the file, and whether it's new.
pub fn Model.open_or_make_at(edit self, route: Route, makes_folders: Bool) -> (Spot, Bool)
    fails Problem | Failure {
  @with_folders(route, makes_folders, (edit draft) => {
    last = draft.last_name(route)
    check_name(last)
    (folder, name, has_slash) = draft.final_name(route, last)
    found = draft.child(folder, name)
    if name is "" | "." | ".." or (found is some(node) and draft.things[node] == :folder) {
      fail Failure { ..last, problem: :is_folder }
    }

    if has_slash { fail Failure { ..last, problem: :not_folder } }
    if found is some(node) { return (Spot { ..folder, node }, false) }
    (draft.make(folder, name, :file), true)
  })
}

// Follows last links one at a time. Returns the name that isn't one, with its folder, and whether
// any slash came after it.
fn Model.final_name(self, route: Route, last: Failure) -> (Spot, Text, Bool)
    fails Problem | Failure {
  root = @folder(route.jail else @root())
  var here = if route.path.starts_with("/") { root } else { @folder(route.start) }
  var job = Job { root, follows_last: true }, text = copy route.path
  var links = 0, has_slash = false
  loop {
    has_slash = has_slash or text.ends_with("/")
    trimmed = text.trim_end_chars("/")
    name = trimmed.split('/').last() else ""
    at = trimmed.size - name.size
    here = @walk(job, here, "{text[..at]}.", edit links)
    in_link = job.via.map(via => (via.0, at))
    failure = Failure { ..last, name, folder: here, in_link }
    if name.size > 255 { fail Failure { ..failure, problem: :name_too_long } }
    node = @child(here, name) else return (here, name, has_slash)
    :link(target) = @things[node] else return (here, name, has_slash)
    links += 1
    if links > 40 { fail Failure { ..failure, problem: :too_many_links } }
    job.via = (Spot { ..here, node }, last.offset)
    text = target
  }
}

fn Model.folder_at(self, route: Route) -> Spot? {
  @folder(@resolve(route.jail, route.start, route.path, follows_last: true)) catch _ { none }
}

// Makes the missing folders one at a time in a copy, and keeps that if the change then succeeds.
fn Model.with_folders<T: Owned>(
  edit self,
  route: Route,
  makes_folders: Bool,
  change: fn(edit Model) -> T fails Problem | Failure,
) -> T fails Problem | Failure {
  var draft = self, last_that_exists: Spot? = none
  while makes_folders and draft.folder_to_make(route) is some(missing) {
    last_that_exists = last_that_exists else missing.folder
    _ = draft.make(missing.folder, missing.name, :folder)
  }

  answer = change(edit draft) catch Failure(failure) {
    fail Failure { ..failure, folder: last_that_exists else failure.folder }
  }

  self = draft
  answer
}

fn Model.folder_to_make(self, route: Route) -> Failure? {
  _ = @last_name(route) catch reason {
    Failure(failure) = reason else return none
    climbs = "{route.path[failure.offset..]}/".contains("/../")
    if failure.problem == :missing and failure.in_link is none and not climbs { return failure }
  }

  none
}

// Returns the number of the thing that went.
pub fn Model.remove_at(edit self, route: Route) -> Int fails Problem | Failure {
  last = @last_name(route)
  node = @thing_to_take(route, last)
  @remove(last.folder, last.name) catch problem { fail Failure { ..last, problem } }
  node
}

pub fn Model.remove_all_at(edit self, route: Route, unmounts: Bool) -> List<Int>
    fails Problem | Failure {
  last = @last_name(route)
  top = @thing_to_take(route, last)
  gone = @parents.keys().filter(node => @is_below(node, top))
  var doomed = List<Spot>()
  for spot in @tops() {
    trail = @trail(spot)
    if not trail.any(step => @is_in_the_way(step.mount, gone)) { continue }

    // The end of the trail is the mount's own top, so a root there has the mount outside it.
    is_outside = route.jail is some(jail) and not trail[..trail.size - 1].has(@folder(jail))

    // The way to a mount that's on a removed folder, or is on or inside such a one, passes a point
    // that's removed.
    is_other_bind = route.jail is not none
      and not trail.any(step => @mounts[step.mount].point is some(point) and gone.has(point.node))
    if not unmounts or is_outside or is_other_bind { fail Failure { ..last, problem: :busy } }
    doomed.push(spot)
  }

  // An unmount that's busy gets another try in the next round.
  while not doomed.is_empty() {
    doomed.retain(spot => {
      @unmount(spot) catch _ { return true }
      false
    })
  }

  _ = @names[last.folder.node].swap_remove(last.name)
  for node in gone { _ = @parents.swap_remove(node) }
  gone
}

fn Model.is_in_the_way(self, id: Int, gone: [Int]) -> Bool {
  mount = @mounts[id]
  gone.any(node => mount.top == node or mount.point?.node == node)
}

pub fn Model.tops(self) -> List<Spot> {
  @mounts.map((id, mount) => Spot { mount: id, node: mount.top })
}

// Makes the checks that a rename's old path gets before its new one is looked at.
pub fn Model.check_old_path(self, route: Route, new_route: Route) fails Problem | Failure {
  last = @last_name(route)
  node = @thing_to_take(route, last)
  stays = (@last_name(new_route) catch _ { none }) is some(new)
    and (new.folder, new.name) == (last.folder, last.name)
  if @mounts.any((_, mount) => mount.point?.node == node) and not stays {
    fail Failure { ..last, problem: :busy }
  }
}

// Returns the number of the thing that was replaced.
pub fn Model.rename_at(edit self, route: Route, new_route: Route) -> Int? fails Problem | Failure {
  (from, to) = (@last_name(route), @last_name(new_route))
  node = @thing_to_take(route, from)
  check_name(to)
  check_slash(new_route, to, @things[node])
  replaced = @child(to.folder, to.name)
  @rename(from.folder, from.name, to.folder, to.name) catch problem {
    fail Failure { ..to, problem }
  }

  if replaced == node { none } else { replaced }
}

fn Model.is_below(self, node: Int, top: Int) -> Bool {
  // allow(may-not-terminate): each call is a step nearer a volume's root.
  node == top or (@parents.get(node) is some(parent) and @is_below(parent, top))
}

// Returns the failure that a path would have if its last name were missing.
fn Model.last_name(self, route: Route) -> Failure fails Problem | Failure {
  Route { jail, start, path } = route
  parts = path.split('/').list()
  index = parts.find_last_where(part => part != "") else {
    _ = @resolve(jail, start, path, follows_last: true)
    fail Problem.bad_name
  }

  offset = parts[..index].sum(part => part.size + 1)
  folder = @resolve(jail, start, "{path[..offset]}.", follows_last: true)
  Failure { problem: :missing, name: parts[index], folder, offset, in_link: none }
}

fn check_name(last: Failure) fails Failure {
  if last.name == "." or last.name == ".." { fail Failure { ..last, problem: :bad_name } }
  if last.name.size > 255 { fail Failure { ..last, problem: :name_too_long } }
}

fn Model.thing_to_take(self, route: Route, last: Failure) -> Int fails Failure {
  check_name(last)
  node = @child(last.folder, last.name) else fail last
  check_slash(route, last, @things[node])
  node
}

fn check_slash(route: Route, last: Failure, thing: Thing) fails Failure {
  if route.path.ends_with("/") and thing != :folder {
    fail Failure { ..last, problem: :not_folder }
  }
}
