// The disk that the volumes share, and the names that are remembered from it. A name is changed in
// both at once.

import ./catalog { Catalog }
import ./directory { Directory, Opening }
import ./disk { Capacity }
import ./ledger { Ledger, Stage }
import ./name { Name }
import ./name_cache { NameCache }
import ./node { FolderId, Node }

pub type Cache { names: NameCache, catalog: Catalog }
  // A remembered name, found or missing, means what was last written for it.
  claim if @catalog.ledger.is_honored {
    every id: Int {
      if @names.entry(id) is some(entry) {
        entry.node == @catalog.ledger.names.get(entry.folder, entry.name)
      }
    }
  }

pub spec fn Cache.ledger(self) -> Ledger { @catalog.ledger }

pub spec fn Cache.stage<T>(self, tree: T) -> Stage<T> { Stage { tree, ledger: @ledger() } }

// Room for a name that its folder doesn't have. It's only good until the cache is next used.
pub type Vacancy { opening: Opening, is_remembered: Bool }

pub spec fn Cache.has_vacancy(self, vacancy: Vacancy, folder: FolderId, name: Name) -> Bool {
  vacancy.is_remembered or @names.lacks(folder, name.bytes)
}

pub fn Cache.new(cached_names: Capacity, cached_blocks: Capacity) -> Cache {
  claim result.ledger().is_honored

  Cache { names: NameCache(cached_names), catalog: Catalog(cached_blocks) }
}

pub inline fn Cache.find(edit self, directory: Directory, folder: FolderId, name: Name) -> Node? {
  claim @ledger().has_names_of(old @ledger())
  claim if @ledger().is_honored { result == @ledger().names.get(folder, name.bytes) }

  match @names.get(folder, name) {
    some(:found(node)) => node
    some(:missing) => none
    none => @find_on_disk(directory, folder, name)
  }
}

fn Cache.find_on_disk(edit self, directory: Directory, folder: FolderId, name: Name) -> Node? {
  proved require @names.lacks(folder, name.bytes)
  claim @ledger().has_names_of(old @ledger())
  claim if @ledger().is_honored { result == @ledger().names.get(folder, name.bytes) }

  found = @catalog.find(directory, folder, name)

  // An empty folder's answer is free, so it isn't worth a record.
  if not directory.is_empty() { @names.offer(folder, name, found) }
  found
}

pub inline fn Cache.vacancy_for(
  edit self,
  directory: Directory,
  folder: FolderId,
  name: Name,
) -> Vacancy? {
  claim @ledger().has_names_of(old @ledger())
  claim if @ledger().is_honored {
    (result is none) == (@ledger().names.get(folder, name.bytes) is not none)
  }

  claim if result is some(vacancy) { @has_vacancy(vacancy, folder, name) }

  remembered = @names.get(folder, name)
  if remembered is some(:found(_)) { return none }
  match @catalog.placement(directory, folder, name) {
    :free(opening) => Vacancy { opening, is_remembered: remembered is not none }
    :taken(node) => {
      if remembered is none { @names.offer(folder, name, node) }
      none
    }
  }
}

pub inline fn Cache.insert(
  edit self,
  edit directory: Directory,
  vacancy: Vacancy,
  folder: FolderId,
  name: Name,
  node: Node,
) {
  proved require @has_vacancy(vacancy, folder, name)
  claim identical(@ledger(), (old @ledger()).after_writing(folder, name.bytes, node))

  @catalog.insert(edit directory, vacancy.opening, folder, name, node)
  if vacancy.is_remembered {
    @names.correct(folder, name, node)
  } else {
    @names.offer_new(folder, name, node)
  }
}

pub fn Cache.remove(edit self, edit directory: Directory, folder: FolderId, name: Name) {
  claim identical(@ledger(), (old @ledger()).after_writing(folder, name.bytes, none))

  @catalog.remove(edit directory, folder, name)
  @names.correct(folder, name, none)
}

pub fn Cache.list(edit self, directory: Directory) -> List<List<u8>> {
  claim identical(@ledger(), old @ledger())

  var names = List<List<u8>>()
  @catalog.list(directory, edit names)
  names
}

pub fn Cache.block_reads(self) -> Int { @catalog.block_reads() }

pub fn Cache.forget(edit self) {
  claim identical(@ledger(), old @ledger())

  @names.clear()
  @catalog.forget()
}
