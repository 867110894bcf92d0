// Reads a run of bits from one state of the tank.
part of bit_map

// Whether the run is all entries, and gaps if the map fills them.
pub spec fn BitMap.can_read(self, area: BitArea, start: Int, count: Int) -> Bool {
  every offset in 0..count {
    @entries.has((area, start + offset)) or (@fills_gaps and start + offset <= 65_535)
  }
}

// Whether each bit of the run shows its own point, in this one tank and these switches, and each
// gap shows 0.
pub spec fn BitMap.shows(
  self,
  tank: Tank,
  switches_on: Set<Switch>,
  area: BitArea,
  start: Int,
  bits: [Bool],
) -> Bool {
  every offset, bit in bits {
    match @entries.get((area, start + offset)) {
      some(entry) => bit == entry.point.reads_one(tank, switches_on)
      none => @fills_gaps and not bit
    }
  }
}

// Every bit comes from the one tank and switches that are passed in, which can't change during the
// call.
pub fn BitMap.read(
  self,
  tank: Tank,
  switches_on: Set<Switch>,
  area: BitArea,
  start: u16,
  count: BitReadCount,
) -> List<Bool> fails Exception {
  require @is_for(tank.plant)
  claim never panics
  claim if @can_read(area, start, count) { succeeds } else { fails :illegal_address }
  claim if succeeds {
    result.size == count and @shows(tank, switches_on, area, start, result)
  }

  // `ready.heater` takes as long as a tick, and any number of entries may show it.
  var bits = List<Bool>(), known = Map<BitPoint, Bool>()
  for offset in 0..count {
    invariant bits.size == offset and @shows(tank, switches_on, area, start, bits)
    invariant @can_read(area, start, offset)
    invariant every point, bit in known { bit == point.reads_one(tank, switches_on) }

    address = start + offset
    if @entries.get((area, address)) is some(entry) {
      bits.push(known.get_or_insert_by(entry.point, () => entry.point.is_set(tank, switches_on)))
    } else if @fills_gaps and address <= 0xFFFF {
      bits.push(false)
    } else {
      fail Exception.illegal_address
    }
  }

  bits
}

// A read that succeeds without `fill_gaps` gives the same bits with it.
pub proof fn filling_keeps_reads(
  plain: BitMap,
  filled: BitMap,
  tank: Tank,
  switches_on: Set<Switch>,
  area: BitArea,
  start: u16,
  count: BitReadCount,
) {
  require filled.has_layout_of(plain), filled.fills_gaps, plain.is_for(tank.plant)
  claim if plain.read(tank, switches_on, area, start, count) returns bits {
    filled.read(tank, switches_on, area, start, count) returns same and same == bits
  }
}
