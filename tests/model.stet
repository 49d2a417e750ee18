// A plain version of the tree, which shares no code with the real one. It has no blocks or caches,
// and never reuses a number. It keeps names in maps, and follows links by recursion.

part model_by_path

import pathwalk { Problem }

pub type Thing = file | folder | link(Text)
pub data Spot { mount: Int, node: Int }

pub data Failure { problem: Problem, name: Text, folder: Spot, offset: Int, in_link: (Spot, Int)? }

pub fn Failure.text(self) -> Text {
  way = if @in_link is none { "" } else { " through the link" }
  "\"{@name}\"{way} at byte {@offset}: {@problem}"
}

data Mount { top: Int, point: Spot? }

// All volumes share one list of things, and a volume is just the number of its root folder.
pub type Model {
  things: List<Thing> = [:folder],
  // The names in each thing, and the folder that each is in unless it's a root or was removed.
  names: List<Map<Text, Int>> = [Map()],
  parents: Map<Int, Int> = Map(),
  mounts: Map<Int, Mount> = Map.of_pairs([(0, Mount { top: 0, point: none })]),
  last_mount: Int = 0,
  dropped: Set<Int> = Set(),
}

pub fn Model.new() -> Model { Model {} }

pub fn Model.root(self) -> Spot { @visible(Spot { mount: 0, node: 0 }) }

// Returns every spot from the base of the tree down to this one, which is stale if there's no way.
pub fn Model.trail(self, spot: Spot) -> List<Spot> fails Problem {
  mount = @mounts.get(spot.mount) else fail Problem.stale
  if spot.node == mount.top {
    point = mount.point else return [spot]

    // allow(may-not-terminate): each call is a step nearer the base of the tree.
    return @trail(point) + [spot]
  }

  parent = @parents.get(spot.node) else fail Problem.stale
  @trail(Spot { ..spot, node: parent }) + [spot]
}

pub fn Model.thing(self, spot: Spot) -> Thing fails Problem {
  _ = @trail(spot)
  @things[spot.node]
}

pub fn Model.list(self, spot: Spot) -> List<Text> fails Problem {
  @names[@folder(spot).node].keys().sorted()
}

pub fn Model.folder(self, spot: Spot) -> Spot fails Problem {
  if @thing(spot) != :folder { fail Problem.not_folder }
  @visible(spot)
}

pub fn Model.resolve(self, jail: Spot?, start: Spot, path: Str, follows_last: Bool) -> Spot
    fails Problem | Failure {
  if path == "" { fail Problem.empty_path }
  root = if jail is some(spot) { @folder(spot) } else { @root() }
  first = if path.starts_with("/") { root } else { @folder(start) }
  if jail is not none and not @trail(first).has(root) { fail Problem.outside_root }

  var links = 0
  @walk(Job { root, follows_last }, first, path, edit links)
}

data Job {
  root: Spot,
  follows_last: Bool,
  needs_folder: Bool = false,
  // The link that's being followed, and the offset in the caller's path that led to it.
  via: (Spot, Int)? = none,
}

fn Model.walk(self, job: Job, start: Spot, path: Str, edit links: Int) -> Spot
    fails Problem | Failure {
  var here = if path.starts_with("/") { job.root } else { start }
  parts = path.split('/').list()
  for index, name in parts {
    if name == "" or name == "." { continue }
    if name == ".." {
      here = @parent(here, job.root)
      continue
    }

    at = parts[..index].sum(part => part.size + 1)
    offset = job.via.map(via => via.1) else at
    in_link = job.via.map(via => (via.0, at))
    failure = Failure { problem: :missing, name, folder: here, offset, in_link }
    if name.size > 255 { fail Failure { ..failure, problem: :name_too_long } }
    found = Spot { ..here, node: @child(here, name) else fail failure }
    needs_folder = job.needs_folder or index < parts.size - 1
    match @things[found.node] {
      :file if needs_folder => fail Failure { ..failure, problem: :not_folder }
      :link(target) if needs_folder or job.follows_last => {
        links += 1
        if links > 40 { fail Failure { ..failure, problem: :too_many_links } }

        // allow(may-not-terminate): each call uses up one of the 40 links.
        here = @walk(Job { ..job, needs_folder, via: (found, offset) }, here, target, edit links)
      }
      else => here = @visible(found)
    }
  }

  here
}

// The parent is the spot before this one on its trail, not counting the spots that mounts cover.
fn Model.parent(self, spot: Spot, root: Spot) -> Spot fails Problem {
  if spot == root { return root }
  @trail(spot).map(step => @visible(step)).last_where(step => step != spot) else spot
}

fn Model.visible(self, spot: Spot) -> Spot {
  for id, mount in @mounts {
    // allow(may-not-terminate): each call is for a later mount.
    if mount.point == spot { return @visible(Spot { mount: id, node: mount.top }) }
  }

  spot
}

fn Model.child(self, folder: Spot, name: Str) -> Int? { @names[folder.node].get(name) }

pub fn Model.add_volume(edit self) -> Int { @add(:folder) }

// Returns the numbers of the things that went.
pub fn Model.drop_volume(edit self, volume: Int) -> List<Int> fails Problem {
  if @dropped.has(volume) { fail Problem.stale }
  if @mounts.any((_, mount) => @is_below(mount.top, volume)) { fail Problem.busy }
  @dropped.add(volume)
  gone = @parents.keys().filter(node => @is_below(node, volume))
  for node in gone { _ = @parents.swap_remove(node) }
  gone + [volume]
}

fn Model.add(edit self, thing: Thing) -> Int {
  @things.push(thing)
  @names.push(Map())
  @things.size - 1
}

pub fn Model.make(edit self, place: Spot, name: Str, thing: Thing) -> Spot fails Problem {
  if thing == :link("") { fail Problem.empty_path }
  folder = @folder(place)
  if @child(folder, name) is not none { fail Problem.exists }
  node = @add(thing)
  @names[folder.node][name] = node
  @parents[node] = folder.node
  Spot { ..folder, node }
}

pub fn Model.remove(edit self, place: Spot, name: Str) fails Problem {
  folder = @folder(place)
  node = @child(folder, name) else fail Problem.missing
  if @mounts.any((_, mount) => mount.top == node or mount.point?.node == node) { fail Problem.busy }
  if not @names[node].is_empty() { fail Problem.not_empty }
  _ = @names[folder.node].swap_remove(name)
  _ = @parents.swap_remove(node)
}

pub fn Model.rename(edit self, place: Spot, name: Str, new_place: Spot, new_name: Str)
    fails Problem {
  (from, to) = (@folder(place), @folder(new_place))
  if from.mount != to.mount { fail Problem.crosses_mounts }
  node = @child(from, name) else fail Problem.missing
  if from == to and name == new_name { return }
  if @mounts.any((_, mount) => mount.point?.node == node) { fail Problem.busy }
  if @trail(to).has(Spot { ..to, node }) { fail Problem.into_itself }

  // This tries the move, and looks at what became of the mounts.
  @parents[node] = to.node
  strands_a_mount = @mounts.any((id, mount) => @is_stale(Spot { mount: id, node: mount.top }))
  @parents[node] = from.node
  if strands_a_mount { fail Problem.busy }

  if @child(to, new_name) is some(replaced) {
    if @things[node] == :folder and @things[replaced] != :folder { fail Problem.not_folder }
    if @things[node] != :folder and @things[replaced] == :folder { fail Problem.is_folder }
    @remove(to, new_name)
  }

  _ = @names[from.node].swap_remove(name)
  @names[to.node][new_name] = node
  @parents[node] = to.node
}

fn Model.is_stale(self, spot: Spot) -> Bool {
  _ = @trail(spot) catch _ { return true }
  false
}

pub fn Model.mount(edit self, top: Int, on: Spot) -> Spot fails Problem {
  if @dropped.has(top) { fail Problem.stale }
  point = @folder(on)
  @last_mount += 1
  @mounts[@last_mount] = Mount { top, point }
  Spot { mount: @last_mount, node: top }
}

pub fn Model.unmount(edit self, top: Spot) fails Problem {
  _ = @trail(top)
  if top.mount == 0 or @mounts.get(top.mount)?.top != top.node { fail Problem.not_mounted }
  if @mounts.any((_, mount) => mount.point?.mount == top.mount) { fail Problem.busy }
  _ = @mounts.swap_remove(top.mount)
}
