// Reads a run of registers from one state of the tank.
part of register_map

// Whether the entry's words are all there from `offset` on, and hold its point's value in this
// tank.
spec fn Entry.shows(self, tank: Tank, words: [u16], offset: Int) -> Bool {
  0 <= offset <= words.size - @size()
    and @point.is_in(tank.plant)
    and @encoding.shows(@point.value(tank), words[offset..offset + @size()])
}

// Whether every value that starts in this run of words is shown as it is in this one tank.
pub spec fn RegisterMap.shows(self, tank: Tank, area: Area, start: Int, words: [u16]) -> Bool {
  every offset in 0..words.size {
    if @entries.get((area, start + offset)) is some(entry) { entry.shows(tank, words, offset) }
  }
}

// Every word comes from the one tank that's passed in, which can't change during the call.
pub fn RegisterMap.read(self, tank: Tank, area: Area, start: u16, count: ReadCount) -> List<u16>
    fails Exception {
  require @is_for(tank.plant)
  claim never panics
  claim if @has_whole_values(area, start, count) { succeeds } else { fails :illegal_address }
  claim if succeeds { result.size == count and @shows(tank, area, start, result) }

  slots = @slots(area, start, count)
  var words = List<u16>()
  for at, slot in slots {
    invariant words.size == end_of(slots, at)

    Entry { point, encoding } = slot.entry
    words.append(encoding.encode(point.value(tank)) else never)
  }

  words
}
