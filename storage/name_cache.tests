const file = Node { kind: :file, id: 3 }

test "a key differs by its folder and all of its name" {
  var cache = NameCache(1)
  cache.offer(2, Name("a"), file)

  // With one bucket, some of these have the same tag as the first.
  for n in 3..3000 {
    expect cache.get(u32(n), Name("a")) is none and cache.get(2, Name("{n}a")) is none
  }

  expect cache.get(2, Name("a\0")) is none and cache.get(2, Name("a")) == :found(file)
}

test "a new answer replaces the old one" {
  var cache = NameCache(1)
  name = "x".repeat(max_name_size)
  cache.offer(0, Name(name), file)
  cache.correct(0, Name(name), none)
  expect cache.get(0, Name(name)) == :missing
}

test "there's room for as many of the longest names as was asked for" {
  var cache = NameCache(100)
  names = List.filled_by(100, n => "{n}".pad_start(max_name_size))
  for name in names { cache.offer(0, Name(name), none) }
  for name in names.reversed() + names { expect cache.get(0, Name(name)) == :missing }
}

test "a full cache takes a new folder at once, and another name the second time" {
  var cache = NameCache(4)
  for n in 0..200 { cache.offer(0, Name("{n}"), none) }
  expect not cache.ring.has_room()

  cache.correct(0, Name("folder"), Node { kind: :folder, id: 1 })
  expect cache.get(0, Name("folder")) is not none
  for is_remembered in [false, true] {
    cache.offer(0, Name("file"), file)
    expect (cache.get(0, Name("file")) is not none) == is_remembered
  }
}
