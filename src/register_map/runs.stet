// Splits a run of registers into whole values.
part of register_map

// Whether the register belongs to a value that lies wholly between `start` and `end`.
spec fn RegisterMap.is_in_whole_value(
  self,
  area: Area,
  address: Int,
  start: Int,
  end: Int,
) -> Bool {
  (@entries.get((area, address)) is some(entry) and address + entry.size() <= end)
    or (address > start
      and @entries.get((area, address - 1)) is some(before)
      and before.size() == 2)
}

// Whether each register of the run belongs to a value that lies wholly inside the run.
spec fn RegisterMap.has_whole_values(self, area: Area, start: Int, count: Int) -> Bool {
  every address in start..start + count { @is_in_whole_value(area, address, start, start + count) }
}

// An entry, and where its words start in a run of registers.
data Slot { offset: Size, entry: Entry }

// The slots are the map's holding entries, end to end, and cover exactly `count` registers.
spec fn RegisterMap.tiles(self, start: Int, slots: [Slot], count: Int) -> Bool {
  end_of(slots, slots.size) == count and every i, slot in slots {
    slot.offset == end_of(slots, i)
      and slot.offset + slot.entry.size() <= count
      and identical(@entries.get((:holding, start + slot.offset)), some(slot.entry))
  }
}

spec fn end_of(slots: [Slot], count: Int) -> Int {
  if 1 <= count <= slots.size { slots[count - 1].offset + slots[count - 1].entry.size() } else { 0 }
}

// Splits a write's registers into entries. It fails if the run has a gap, or just half of a value.
fn RegisterMap.slots(self, start: u16, count: Size) -> List<Slot> fails Exception {
  claim if @has_whole_values(:holding, start, count) { succeeds } else { fails :illegal_address }
  claim if succeeds { @tiles(start, result, count) }
  claim if succeeds {
    every offset in 0..count {
      if @entries.has((:holding, start + offset)) {
        any slot in result { slot.offset == offset }
      }
    }
  }

  var slots = List<Slot>(), offset = 0
  while offset < count {
    invariant 0 <= offset <= count and @tiles(start, slots, offset)
    invariant @has_whole_values(:holding, start, offset)
    invariant every earlier in 0..offset {
      if @entries.has((:holding, start + earlier)) {
        any slot in slots { slot.offset == earlier }
      }
    }

    entry = @entries.get((:holding, start + offset)) else fail Exception.illegal_address
    if entry.size() > count - offset { fail Exception.illegal_address }
    slots.push(Slot { offset, entry })
    offset += entry.size()
  }

  slots
}
