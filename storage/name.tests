test "a name ends some bytes exactly when they end with it" {
  for size in 1..=40 {
    bytes = List.filled_by(size + 8, n => u8(n))
    name = Name(bytes[8..])
    expect name.ends(bytes) and Name.within(bytes, 8, bytes.size).hash == name.hash
    for changed in 0..bytes.size {
      var other = copy bytes
      other[changed] ^= 0x80
      expect name.ends(other) == (changed < 8)
    }
  }
}
