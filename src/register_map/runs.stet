// Splits a run of registers into whole values.
part of register_map

// Whether each register of the run belongs to a value that lies wholly inside the run.
pub spec fn RegisterMap.has_whole_values(self, area: Area, start: Int, count: Int) -> Bool {
  every address in start..start + count {
    (@entries.get((area, address)) is some(entry) and address + entry.size() <= start + count)
      or (address > start
        and @entries.get((area, address - 1)) is some(before)
        and before.size() == 2)
  }
}

// An entry, and where its words start in a run of registers.
data Slot { offset: Size, entry: Entry }

// The slots are the map's own entries, end to end, and cover exactly `count` registers.
spec fn RegisterMap.tiles(self, area: Area, start: Int, slots: [Slot], count: Int) -> Bool {
  end_of(slots, slots.size) == count and every i, slot in slots {
    slot.offset == end_of(slots, i)
      and slot.offset + slot.entry.size() <= count
      and identical(@entries.get((area, start + slot.offset)), some(slot.entry))
  }
}

spec fn end_of(slots: [Slot], count: Int) -> Int {
  if 1 <= count <= slots.size { slots[count - 1].offset + slots[count - 1].entry.size() } else { 0 }
}

// Splits a run of registers into entries. It fails if the run has a gap, or has just half of a
// value: a caller who could fetch the halves separately would get them from two instants.
fn RegisterMap.slots(self, area: Area, start: u16, count: Size) -> List<Slot> fails Exception {
  claim if @has_whole_values(area, start, count) { succeeds } else { fails :illegal_address }
  claim if succeeds { @tiles(area, start, result, count) }
  claim if succeeds {
    every offset in 0..count {
      if @entries.has((area, start + offset)) {
        any slot in result { slot.offset == offset }
      }
    }
  }

  var slots = List<Slot>(), offset = 0
  while offset < count {
    invariant 0 <= offset <= count and @tiles(area, start, slots, offset)
    invariant @has_whole_values(area, start, offset)
    invariant every earlier in 0..offset {
      if @entries.has((area, start + earlier)) {
        any slot in slots { slot.offset == earlier }
      }
    }

    entry = @entries.get((area, start + offset)) else fail Exception.illegal_address
    if entry.size() > count - offset { fail Exception.illegal_address }
    slots.push(Slot { offset, entry })
    offset += entry.size()
  }

  slots
}
