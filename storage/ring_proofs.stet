// What a ring holds, in the terms that its claims are written in.

part of ring

pub spec data Record { hash: u64, at: Int, bytes: List<u8> }

// The record that a slot leads to, unless it has none or that's too old.
pub spec fn Ring.record_in(self, id: Int) -> Record? {
  slot = try @slots.get(id)
  if slot.position + @units < @end { return none }
  Record { hash: slot.hash, at: slot.at, bytes: @bytes[slot.at..slot.at + slot.size] }
}

pub spec fn Ring.is_empty(self) -> Bool {
  every id: Int { @record_in(id) is none }
}

// Whether each record was there before, with the same bytes. It may have moved.
pub spec fn Ring.has_no_more_than(self, before: Ring) -> Bool {
  every id: Int { @had(before, id) }
}

// The same, for all but the latest.
pub spec fn Ring.has_no_others_than(self, before: Ring) -> Bool {
  every id: Int { id == @latest or @had(before, id) }
}

spec fn Ring.had(self, before: Ring, id: Int) -> Bool {
  if @record_in(id) is some(now) {
    before.record_in(id) is some(was) and was.hash == now.hash and was.bytes == now.bytes
  }
}

spec data Slot { position: Int = 0, hash: u64 = 0, at: Int = 0, size: Int = 0 }

spec fn Slot.end(self) -> Int { @position + @size / unit + 1 }

spec fn unused_slots(count: Int) -> [Slot] { range_list(0, count).map(_ => Slot {}) }

spec fn offset_in(position: Int, lap_start: Int, units: Int) -> Int {
  (position - lap_start + if position < lap_start { units } else { 0 }) * unit + 1
}

// The latest record shares no byte with another, or with another's size.
proof fn latest_is_apart(ring: Ring) {
  require ring.record_in(ring.latest) is not none

  spec latest = ring.slots[ring.latest]
  claim every id, slot in ring.slots {
    if id != ring.latest and slot.position + ring.units >= ring.end {
      slot.at + slot.size < latest.at or latest.at + latest.size < slot.at
    }
  }
}
