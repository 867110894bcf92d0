// Reads a run of registers from one state of the tank.
part of register_map

// Whether there's such a register, and no entry uses it, even for its second word.
spec fn RegisterMap.is_gap(self, area: RegisterArea, address: Int) -> Bool {
  0 <= address <= 65_535 and every (other_area, first), entry in @entries {
    other_area != area or not (first <= address < first + entry.size())
  }
}

// Whether the run is all whole values, and gaps if the map fills them.
pub spec fn RegisterMap.can_read(self, area: RegisterArea, start: Int, count: Int) -> Bool {
  every address in start..start + count {
    @is_in_whole_value(area, address, start, start + count)
      or (@fills_gaps and @is_gap(area, address))
  }
}

// Whether the entry's words are all there from `offset` on, and hold its point's value in this
// tank.
spec fn RegisterEntry.shows(self, tank: Tank, words: [u16], offset: Int) -> Bool {
  0 <= offset <= words.size - @size()
    and @point.exists_in(tank.plant)
    and @encoding.shows_exact_words(@point.value(tank), words[offset..offset + @size()])
}

// Whether every value that starts in this run of words is shown as it is in this one tank, and
// every gap as 0.
pub spec fn RegisterMap.shows(
  self,
  tank: Tank,
  area: RegisterArea,
  start: Int,
  words: [u16],
) -> Bool {
  every offset in 0..words.size {
    match @entries.get((area, start + offset)) {
      some(entry) => entry.shows(tank, words, offset)
      none => if @is_gap(area, start + offset) { words[offset] == 0 }
    }
  }
}

// Every word comes from the one tank that's passed in, which can't change during the call.
pub fn RegisterMap.read(
  self,
  tank: Tank,
  area: RegisterArea,
  start: u16,
  count: RegisterReadCount,
) -> List<u16> fails Exception {
  require @is_for(tank.plant)
  claim never panics
  claim if @can_read(area, start, count) { succeeds } else { fails :illegal_address }
  claim if succeeds { result.size == count and @shows(tank, area, start, result) }

  // Half of a value is refused, even if gaps are filled: a caller who could fetch the halves
  // separately would get them from two instants.
  claim if succeeds {
    every (other_area, first), entry in @entries {
      if other_area == area and entry.size() == 2 {
        (start <= first < start + count) == (start <= first + 1 < start + count)
      }
    }
  }

  var words = List<u16>()
  while words.size < count {
    invariant words.size <= count and @can_read(area, start, words.size)
    invariant @shows(tank, area, start, words)

    address = start + words.size
    if @entries.get((area, address)) is some(entry) {
      if entry.size() > count - words.size { fail Exception.illegal_address }
      words.append(entry.encoding.encode(entry.point.value(tank)) else never)
    } else if @fills_gaps and address <= 0xFFFF and not @is_used(area, address) {
      words.push(0)
    } else {
      fail Exception.illegal_address
    }
  }

  words
}

// A read that succeeds without `fill_gaps` gives the same words with it.
pub proof fn filling_keeps_reads(
  plain: RegisterMap,
  filled: RegisterMap,
  tank: Tank,
  area: RegisterArea,
  start: u16,
  count: RegisterReadCount,
) {
  require filled.has_layout_of(plain), filled.fills_gaps, plain.is_for(tank.plant)
  claim if plain.read(tank, area, start, count) returns words {
    filled.read(tank, area, start, count) returns same and same == words
  }
}
