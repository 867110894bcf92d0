// Judges a write's addresses, and splits it into the values that it covers.
part of register_map

// Whether the run is whole values, and callers may write them all.
spec fn RegisterMap.can_write(self, start: Int, count: Int) -> Bool {
  every address in start..start + count {
    @is_in_whole_value(:holding, address, start, start + count)
      and if @entries.get((:holding, address)) is some(entry) { entry.point.is_writable() }
  }
}

// An entry, and where its words start in a write.
data Slot { offset: Size, entry: RegisterEntry }

// The slots are writable holding entries, end to end, and cover exactly `count` registers.
spec fn RegisterMap.tiles(self, start: Int, slots: [Slot], count: Int) -> Bool {
  end_of(slots, slots.size) == count and every i, slot in slots {
    slot.offset == end_of(slots, i)
      and slot.offset + slot.entry.size() <= count
      and identical(@entries.get((:holding, start + slot.offset)), some(slot.entry))
      and slot.entry.point.is_writable()
  }
}

spec fn end_of(slots: [Slot], count: Int) -> Int {
  if 1 <= count <= slots.size { slots[count - 1].offset + slots[count - 1].entry.size() } else { 0 }
}

// It fails if the run has a gap, half of a value or a read-only point.
fn RegisterMap.slots(self, start: u16, count: Size) -> List<Slot> fails Exception {
  claim if @can_write(start, count) { succeeds } else { fails :illegal_address }
  claim if succeeds { @tiles(start, result, count) }
  claim if succeeds {
    every offset in 0..count {
      if @entries.has((:holding, start + offset)) {
        any slot in result { slot.offset == offset }
      }
    }
  }

  var slots = List<Slot>(), offset = 0
  while offset < count {
    invariant 0 <= offset <= count and @tiles(start, slots, offset)
    invariant @can_write(start, offset)
    invariant every earlier in 0..offset {
      if @entries.has((:holding, start + earlier)) {
        any slot in slots { slot.offset == earlier }
      }
    }

    entry = @entries.get((:holding, start + offset)) else fail Exception.illegal_address
    if entry.size() > count - offset { fail Exception.illegal_address }
    if not entry.point.is_writable() { fail Exception.illegal_address }
    slots.push(Slot { offset, entry })
    offset += entry.size()
  }

  slots
}
