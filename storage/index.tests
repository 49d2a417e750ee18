import random { Rng }

// These have long shared prefixes, and the bytes that padding and unused keys could be taken for.
fn awkward_name(edit rng: Rng, prefix_size: Size) -> List<u8> {
  bytes: [u8; 3] = [0, 'm', 0xff]
  start =
    List.filled(if rng.chance(0.95) { prefix_size } else { rng.below(12) }, bytes[prefix_size % 3])
  start + List.filled_by(rng.between(1, 11), _ => bytes[rng.below(3)])
}

test "an index agrees with a sorted list of separators" (seed: u32) {
  var rng = random.new(seed), index = Index<Int>.new(0)
  var separators = List<List<u8>>(), children: List<Int> = [0]
  prefix_size = rng.below(12)
  for child in 1..150 {
    name = awkward_name(edit rng, prefix_size)
    at = separators.count(separator => not name.less(separator))
    expect index.position_for(name) == at and index.child(at) == children[at]

    if index.is_full() {
      (separator, upper) = index.split()
      half = Int(index.count)
      expect separator == separators[half - 1] and half + Int(upper.count) == children.size
      if rng.chance(0.5) {
        (index, separators, children) =
          (upper, separators.split_off(half), children.split_off(half))
      } else {
        separators.truncate(half - 1)
        children.truncate(half)
      }
    } else if children.size > 1 and rng.chance(0.2) {
      index.remove(at)
      children.remove(at)
      separators.remove(max(at - 1, 0))
    } else if not separators.has(name) {
      index.insert_after(at, name, child)
      children.insert(at + 1, child)
      separators.insert(at, name)
    }
  }

  for at, separator in separators { expect index.position_for(separator) == at + 1 }
}
