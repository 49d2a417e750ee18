// A path resolver that walks several simulated volumes through symbolic links, mount points and
// confined roots, reading as few directory blocks as it can. The changes by path are in
// by_path.stet.
//
// Names and paths are bytes, and text can be passed for them. A call that fails changes nothing.

pub module

part by_path, pathwalk_proofs, by_path_proofs

import ./problem
import ./storage/cache { Cache }
import ./storage/disk
import ./storage/name { Name }
import ./storage/node { FolderId, Node, VolumeId }
import ./storage/volume { Contents, checked_name }
import ./tree/namespace { Namespace, Spot, all_within_are_inside }
import ./tree/path_cache { Ending, Key, PathCache, Request, is_traced }
import ./tree/plain_walk { End, Halt, Question }
import ./tree/site { Destination, Route, Site }
import ./tree/trail { Trail }
import ./tree/walk { Cursor, Found, Stack, Stop, max_links }

// A file, folder or link. Use it only with the tree that it came from.
pub type Place = namespace.Place
pub type Problem = problem.Problem
pub type Kind = node.Kind
pub type Capacity = disk.Capacity
pub type LastLink = walk.LastLink
pub type MissingFolders = site.MissingFolders
pub type MountsInTheWay = volume.MountsInTheWay

// A volume keeps its files until it's dropped, whether or not it's mounted. Use it only with the
// tree that made it.
pub type Volume { id: VolumeId, generation: Int }

pub Volume is Equal

// Which file, folder or link a place is, whatever mount it's seen through. It's never reused, so it
// suits a key for the caller's own data.
pub data FileId { volume: Volume, serial: Int }

// How much a tree remembers. The memory is reserved when the tree is made.
pub data Options {
  // Room for this many names of any size, found or missing, and for about this many whole paths.
  // Each takes about 600 bytes. More short names usually fit, but that isn't promised: with the
  // defaults, 20,000 like "file-0.txt" soon cost no reads, and 40,000 keep costing some.
  cached_names: Capacity = 4096,
  // Directory blocks. One read then answers for the names beside the first, too.
  cached_blocks: Capacity = 256,
}

pub data WalkError {
  problem: Problem,
  // This is none if the walk couldn't begin, because the path was empty or a place was at fault, or
  // if a change was refused and its path has no name.
  component: Component? = none,
}

// The part of a path at which a walk failed, or the last name if a change by path was refused.
pub data Component {
  name: List<u8>,
  // The folder that the walk had reached, in which it looked for the name.
  folder: Place,
  // Where the name begins in the caller's path. If it's in a link's target, this is where the
  // component that led there begins.
  offset: Size,
  in_link: InLink? = none,
}

// The link whose target has a component, and where in the target it begins.
pub data InLink { link: Place, offset: Size }

WalkError is Shown {
  fn text(self) -> Text {
    component = @component else return @problem.message
    where_it_is = if component.in_link is none { "at" } else { "through the link at" }
    "\"{component.name.utf8_lossy()}\" {where_it_is} byte {component.offset}: {@problem}"
  }
}

// How a walk that began has ended.
type Outcome = found(Found) | stopped(Stop)

pub type Tree { namespace: Namespace, cache: Cache, paths: PathCache, stack: Stack }
  // Each remembered path is right, or else is known to be out of date.
  claim @paths.is_sound(@namespace, @cache.ledger())
  // A place is always the same file, until it's removed or unmounted. Then it's stale for good.
  claim every pub method { @namespace.keeps_places(old @namespace) }
  // A volume that has been dropped stays dropped.
  claim every pub method {
    every volume: Volume {
      if (old self).has_dropped(volume) { @has_dropped(volume) }
    }
  }
  // A call that fails changes no node, no mount and no name.
  claim every pub method {
    if fails { @only_looked(old self) }
  }

// Makes a tree with one empty volume at its root.
pub fn Tree.new(options: Options = Options {}) -> Tree {
  claim result.cache.ledger().is_honored

  cache = Cache(options.cached_names, options.cached_blocks)
  paths = PathCache(options.cached_names)
  Tree { namespace: Namespace(), cache, paths, stack: [Cursor {}; max_links] }
}

pub fn Tree.root(self) -> Place { @namespace.folder_place(@namespace.root()) }

// Returns what a path names. A relative path is walked from the folder `start`, and an absolute one
// ignores it.
pub fn Tree.resolve(edit self, start: Place, path: [u8], last_link: LastLink = :follow) -> Place
    fails WalkError {
  claim terminates

  // Whatever is remembered, the answer is that of a plain walk of the tree as it is now.
  spec question = Question(none, start, path, last_link)
  claim if succeeds { @is_plain_answer(question, result) }
  claim if fails WalkError(error) { @is_plain_error(question, error) }

  @resolve_request(Request.unconfined(start, path, last_link))
}

// Like `resolve`, but as if the folder `root` were the whole tree. An absolute path or link starts
// there, and `..` stops there. A relative path fails unless `start` is inside it.
pub fn Tree.resolve_confined(
  edit self,
  root: Place,
  start: Place,
  path: [u8],
  last_link: LastLink = :follow,
) -> Place fails WalkError {
  claim terminates

  spec question = Question(root, start, path, last_link)
  claim if succeeds { @is_plain_answer(question, result) }
  claim if fails WalkError(error) { @is_plain_error(question, error) }

  // No place outside the root is ever given out, even in an error.
  claim if succeeds { @contains(root, result) }
  claim if fails WalkError { component: some(failed), .. } { @shows_only(root, failed) }

  @resolve_request(Request.confined(root, start, path, last_link))
}

pub fn Tree.kind(self, place: Place) -> Kind fails Problem { @namespace.node(place).kind }

pub fn Tree.file_id(self, place: Place) -> FileId fails Problem {
  claim if succeeds { not @has_dropped(result.volume) }

  (id, serial) = @namespace.identify(place)
  FileId { volume: @volume_at(id), serial }
}

pub fn Tree.link_target(self, link: Place) -> [u8] fails Problem {
  found = @namespace.node(link)
  if found.kind != :link { fail :not_link }
  @namespace.volumes.target(found.id)
}

// Returns a folder's names, in the order of their bytes.
pub fn Tree.list(edit self, folder: Place) -> List<List<u8>> fails Problem {
  @namespace.volumes.names(edit @cache, @namespace.folder(folder).folder)
}

pub fn Tree.make_file(edit self, folder: Place, name: [u8]) -> Place fails Problem {
  @make(folder, name, :file)
}

pub fn Tree.make_folder(edit self, folder: Place, name: [u8]) -> Place fails Problem {
  @make(folder, name, :folder)
}

// The target is a path, which needn't name anything. If it's relative, it's walked from whichever
// folder the link is in.
pub fn Tree.make_link(edit self, folder: Place, name: [u8], target: [u8]) -> Place fails Problem {
  if target.is_empty() { fail :empty_path }
  @make(folder, name, :link(target))
}

// Removes a file, a link or an empty folder. Its places become stale.
pub fn Tree.remove(edit self, folder: Place, name: [u8]) fails Problem {
  @namespace.remove(edit @cache, @namespace.folder(folder), name)
}

// Moves a file, a link or a folder, whose places stay good. If the new name is taken, a folder
// replaces an empty folder, and anything else replaces a file or a link.
pub fn Tree.rename(edit self, folder: Place, name: [u8], new_folder: Place, new_name: [u8])
    fails Problem {
  from = @namespace.folder(folder)
  to = @namespace.folder(new_folder)
  @namespace.rename(edit @cache, from, name, to, new_name)
}

// Makes an empty volume, which isn't mounted anywhere yet.
pub fn Tree.add_volume(edit self) -> Volume {
  claim not @has_dropped(result)

  id = @namespace.add_volume()
  @volume_at(id)
}

// Removes a volume with all that's in it, so that its memory is used again, and returns the ids of
// its top and its contents in any order. It's `:busy` while the volume is mounted or any of its
// folders is bound. Afterwards the volume is stale for good.
pub fn Tree.drop_volume(edit self, volume: Volume) -> List<FileId> fails Problem {
  claim if (old self).has_dropped(volume) { fails :stale }
  claim if succeeds { @has_dropped(volume) }

  // Nothing that's in the tree is lost.
  claim if (old @namespace).shows(volume.id) { fails }
  claim @namespace.has_mounts_of(old @namespace)
  claim @namespace.volumes.keeps_others(old @namespace.volumes, volume.id)

  serials = @namespace.drop_volume(edit @cache, @id_of(volume))
  serials.map(serial => FileId { volume, serial })
}

// Shows a volume in place of a folder, and returns the mount's top. The folder's own names are
// hidden until it's unmounted. A volume can be mounted in several places at once.
pub fn Tree.mount(edit self, source: Volume, on: Place) -> Place fails Problem {
  claim if (old self).has_dropped(source) { fails :stale }

  (id, point) = (@id_of(source), @namespace.folder(on))
  @namespace.attach(id, @namespace.volumes.root(id), point)
}

// Like `mount`, but shows a folder that's already in the tree, without any mounts inside it.
pub fn Tree.bind(edit self, source: Place, on: Place) -> Place fails Problem {
  top = @namespace.folder(source)
  @namespace.attach(@namespace.volume_id(top.mount), top.folder, @namespace.folder(on))
}

// Takes away the mount with this top, unless other mounts are on it or inside it. Its places become
// stale.
pub fn Tree.unmount(edit self, top: Place) fails Problem { @namespace.detach(top) }

// How many directory blocks have been read from all the volumes so far.
pub fn Tree.block_reads(self) -> Int { @cache.block_reads() }

// Drops all that's remembered, so that the next walk is a fresh one. No answer depends on this.
pub fn Tree.forget(edit self) {
  @paths.clear()
  @cache.forget()
}

fn Tree.volume_at(self, id: VolumeId) -> Volume {
  Volume { id, generation: @namespace.volumes.generation(id) }
}

fn Tree.id_of(self, volume: Volume) -> VolumeId fails Problem {
  if @volume_at(volume.id) != volume { fail :stale }
  volume.id
}

fn Tree.make(edit self, folder: Place, name: [u8], contents: Contents) -> Place fails Problem {
  @namespace.create(edit @cache, @namespace.folder(folder), name, contents)
}

// Answers from the remembered paths if it can, and otherwise walks.
inline fn Tree.resolve_request(edit self, request: Request) -> Place fails WalkError {
  claim terminates
  claim if succeeds { @is_plain_answer(request.question(), result) }
  claim if fails WalkError(error) { @is_plain_error(request.question(), error) }
  claim if succeeds { @may_show(request.root(), result) }
  claim if fails WalkError(error) { @may_tell(request.root(), error) }

  // For speed, a walk gets the request's parts. Passing it whole would have it written to memory
  // first, even for a path that's remembered.
  Request { start, path, last_link, .. } = request
  if @paths.key(request) is some(key) {
    match @paths.get(@namespace, proof_only(@cache.ledger()), key) {
      :known(Ending { place, missing_at, missing_size }) => {
        if missing_size == 0 { return place }
        name = path[missing_at..Int(missing_at) + missing_size]
        component = Component { name, folder: place, offset: missing_at }
        fail WalkError { problem: :missing, component }
      }
      :worth_remembering => return @walk_from(request.root(), start, path, last_link, key)
      :unknown => {}
    }
  }

  @walk_from(request.root(), start, path, last_link, remember_as: none)
}

// Walks a path one name at a time.
fn Tree.walk_from(
  edit self,
  root: Place?,
  start: Place,
  path: [u8],
  last_link: LastLink,
  remember_as: Key?,
) -> Place fails WalkError {
  spec question = Question(root, start, path, last_link)
  proved require if remember_as is some(key) { key.question() == question }
  claim if succeeds {
    @is_plain_answer(question, result) and @may_show(root, result)
  }

  claim if fails WalkError(error) { @is_plain_error(question, error) and @may_tell(root, error) }

  route = @begin(root, start, path) catch reason { fail WalkError { problem: reason } }
  var trail = Trail()
  end = walk.walk(
    @namespace,
    edit @cache,
    edit @stack,
    edit trail,
    route.root,
    route.first,
    path,
    last_link,
  ) catch stop {
    if remember_as is some(key) { @remember(key, trail, :stopped(stop), path) }
    fail @explain(stop, path)
  }

  if remember_as is some(key) { @remember(key, trail, :found(end), path) }
  @namespace.place(end.folder.mount, end.node)
}

// Offers a walk's outcome to the remembered paths, if it found its file or one of the path's own
// names was missing. For speed, a walk calls this on each way out, and so only makes an outcome if
// it's wanted.
inline fn Tree.remember(edit self, key: Key, trail: Trail, outcome: Outcome, path: [u8]) {
  proved require key.question().path == path, @is_outcome_of(key.question(), outcome, trail)

  (folder, ending) = match outcome {
    :found(end) => (end.folder, Ending { place: @namespace.place(end.folder.mount, end.node) })
    :stopped(stop) => {
      if stop.problem != :missing or stop.component.link is not none { return }
      missing = Ending {
        place: @namespace.folder_place(stop.folder),
        missing_at: u8(stop.path_offset),
        missing_size: u8(walk.first_component(path[stop.path_offset..]).size),
      }

      (stop.folder, missing)
    }
  }

  @paths.offer(@namespace, proof_only(@cache.ledger()), key, trail, folder.folder, ending)
}

// Checks a call's places, and returns its walk's root and the folder that it begins in.
fn Tree.begin(self, root: Place?, start: Place, path: [u8]) -> Route fails Problem {
  from path
  spec question = Question(root, start, path, :follow)
  claim succeeds == question.is_allowed(@namespace)
  claim if succeeds {
    result.root == question.root_in(@namespace) and result.first == question.first_in(@namespace)
  }

  claim if succeeds { result.is_real(@namespace) }
  claim if succeeds and root is some(root_place) {
    root_place.is_folder()
      and @namespace.contains(@namespace.spot_of(root_place), result.root)
      and @namespace.contains(result.root, result.first)
  }

  if path.is_empty() { fail :empty_path }
  root_spot = if root is some(root_place) {
    @namespace.folder(root_place)
  } else {
    @namespace.root()
  }

  if walk.is_absolute(path) { return Route { root: root_spot, first: root_spot, path } }

  // This is checked on each walk, since a rename may have moved the folder out after it was found.
  first = @namespace.folder(start)
  if root is not none and not @namespace.is_inside(first, root_spot) { fail :outside_root }
  Route { root: root_spot, first, path }
}

fn Tree.explain(self, stop: Stop, path: [u8]) -> WalkError {
  proved require @namespace.is_spot(stop.folder), stop.component.is_real(@namespace)
  claim every halt: Halt {
    if stop.is_like(halt, @namespace, path) { @tells(result, halt) }
  }

  cursor = stop.component
  component = Component {
    name: walk.first_component(walk.text_of(@namespace, cursor, path)[cursor.at..]),
    folder: @namespace.folder_place(stop.folder),
    offset: stop.path_offset,
    in_link: cursor.link.map(link => InLink {
      link: @namespace.place(link.folder.mount, link.node),
      offset: cursor.at,
    }),
  }

  WalkError { problem: stop.problem, component }
}
