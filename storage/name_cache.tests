test "a key differs by its folder and all of its name" {
  var cache = NameCache(8)
  key = Key { folder: 2, name: "a" }
  cache.set(key, :found(Node { kind: :file, id: 3 }))
  expect cache.get(key) == :found(Node { kind: :file, id: 3 })

  // The other keys are looked for under the first one's hash, as if they had collided with it.
  for other in [Key { ..key, folder: 1 }, Key { ..key, name: "a\0" }] {
    expect cache.get(other) is none and cache.find(other, key.hash()) is none
  }
}

test "a new answer replaces the old one" {
  var cache = NameCache(1)
  name = "x".repeat(max_name_size)
  key = Key { folder: 0, name }
  cache.set(key, :found(Node { kind: :file, id: 3 }))
  cache.set(key, :missing)
  expect cache.get(key) == :missing
}
