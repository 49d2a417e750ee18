const file = Node { kind: :file, id: 3 }

test "a key differs by its folder and all of its name" {
  var cache = NameCache(1)
  cache.offer(2, Name("a"), file)

  // With one bucket, some of these have the same tag as the first.
  for n in 3..3000 {
    expect cache.get(u32(n), Name("a")) is none and cache.get(2, Name("{n}a")) is none
  }

  expect cache.get(2, Name("a\0")) is none and cache.get(2, Name("a")) == :found(file)
}

test "a new answer replaces the old one" {
  var cache = NameCache(1)
  name = "x".repeat(max_name_size)
  cache.offer(0, Name(name), file)
  cache.correct(0, Name(name), none)
  expect cache.get(0, Name(name)) == :missing
}

test "there's room for as many of the longest names as was asked for" {
  var cache = NameCache(100)
  names = List.filled_by(100, n => "{n}".pad_start(max_name_size))
  for name in names { cache.offer(0, Name(name), none) }
  for name in names.reversed() + names { expect cache.get(0, Name(name)) == :missing }
}

test "a full cache takes a new folder at once, and another name the second time" {
  var cache = NameCache(4)
  for n in 0..200 { cache.offer(0, Name("{n}"), none) }
  expect not cache.ring.has_room()

  cache.correct(0, Name("folder"), Node { kind: :folder, id: 1 })
  expect cache.get(0, Name("folder")) is not none
  for is_remembered in [false, true] {
    cache.offer(0, Name("file"), file)
    expect (cache.get(0, Name("file")) is not none) == is_remembered
  }
}

// Whether the cache, once it's emptied, takes in all of these and still has them afterwards.
fn NameCache.holds_all(edit self, keys: [(FolderId, List<u8>)]) -> Bool {
  @clear()
  for (folder, name) in keys { @offer(folder, Name(name), file) }
  keys.all(((folder, name)) => @get(folder, Name(name)) is not none)
}

test "there's room for one name in folders that are any distance apart" {
  var cache = NameCache(each(40, 256))
  name = copy each("Makefile", "a", "a-name-of-more-than-sixteen-bytes").bytes
  distances = List.filled_by(3000, n => n + 1) + List.filled_by(15, n => 1 << (n + 12))
  expect distances.filter(distance => {
    not cache.holds_all(List.filled_by(40, n => (FolderId(1 + n * distance), name)))
  }) == []
}

type WordCount = Int where 2 <= it <= 31

test "there's room for names that differ in two bytes, whatever they share" (
  common: u64,
  words: WordCount,
  position: u8,
) {
  var cache = NameCache(64), name = List<u8>()
  for _ in 0..words { name.put_le64(common) }
  at = Int(position) % (name.size - 1)
  expect cache.holds_all(List.filled_by(64, n => {
    name.store_le16(at, u16(n * 257))
    (FolderId(1), name)
  }))
}
