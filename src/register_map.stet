// Ties register addresses to points, and reads and writes runs of them.
import ./encoding { Encoding }
import ./modbus { Area, Exception }
import ./points { Point }
import ./tank { Command, Control, Tank }
import ./units { Amount }

// One value, in one register or two.
pub data Entry { point: Point, encoding: Encoding }

pub fn Entry.size(self) -> Int { @encoding.format.word_count }

// An entry is listed under its first address only. map_file.stet checks that entries don't overlap,
// that each can show its point's whole range, and that no point is written in two places.
pub data RegisterMap { entries: Map<(Area, Int), Entry> }

// An entry, and where its words start in a run of registers.
data Slot { offset: Size, entry: Entry }

// The slots are the map's own entries, end to end, and cover exactly `count` registers.
spec fn RegisterMap.tiles(self, area: Area, start: Int, slots: [Slot], count: Int) -> Bool {
  end_of(slots, slots.size) == count and every i, slot in slots {
    slot.offset == end_of(slots, i)
      and slot.offset + slot.entry.size() <= count
      and identical(@entries.get((area, start + slot.offset)), some(slot.entry))
  }
}

spec fn end_of(slots: [Slot], count: Int) -> Int {
  if 1 <= count <= slots.size { slots[count - 1].offset + slots[count - 1].entry.size() } else { 0 }
}

// Splits a run of registers into entries. It fails if the run has a gap, or has just half of a
// value: a caller who could fetch the halves separately would get them from two instants.
fn RegisterMap.slots(self, area: Area, start: u16, count: Size) -> List<Slot> fails Exception {
  claim if succeeds { @tiles(area, start, result, count) }

  var slots = List<Slot>(), offset = 0
  while offset < count {
    entry = @entries.get((area, start + offset)) else fail Exception.illegal_address
    if entry.size() > count - offset { fail Exception.illegal_address }
    slots.push(Slot { offset, entry })
    offset += entry.size()
  }

  slots
}

// The slot's words are all there, and encode its point's value in this tank.
spec fn Slot.shows(self, tank: Tank, words: [u16]) -> Bool {
  @offset + @entry.size() <= words.size
    and @entry.encoding.encode(@entry.point.value(tank)) is some(encoded)
    and every i, word in encoded { words[@offset + i] == word }
}

// Every word comes from the one tank that's passed in, which can't change during the call.
pub fn RegisterMap.read(self, tank: Tank, area: Area, start: u16, count: Size) -> List<u16>
    fails Exception {
  claim if succeeds { result.size == count }
  claim if succeeds {
    every slot in @slots(area, start, count) { slot.shows(tank, result) }
  }

  slots = @slots(area, start, count)
  var words = List<u16>()
  for at, slot in slots {
    invariant words.size == end_of(slots, at)

    Entry { point, encoding } = slot.entry
    words.append(encoding.encode(point.value(tank)) else panic("the map can show every value"))
  }

  words
}

fn Slot.decode(self, words: [u16], top: Amount) -> Amount? {
  @entry.encoding.decode(words[@offset..@offset + @entry.size()], top)
}

// All the words are gathered into one command, which the tank obeys or refuses as a whole.
pub fn RegisterMap.write(self, edit tank: Tank, start: u16, words: [u16]) fails Exception {
  claim if fails { identical(tank, old tank) }

  // Every control that the write covers takes the value in its words.
  claim if succeeds {
    every slot in @slots(:holding, start, words.size) {
      if slot.entry.point is :control(control) and tank.controls.has(control) {
        slot.decode(words, 100) == tank.controls.get(control)
      }
    }
  }

  // No other control moves.
  claim if succeeds {
    every control: Control {
      if tank.controls.has(control)
          and tank.controls.get(control) != (old tank).controls.get(control) {
        any slot in @slots(:holding, start, words.size) { slot.entry.point == :control(control) }
      }
    }
  }

  slots = @slots(:holding, start, words.size)
  if not slots.all(slot => slot.entry.point.is_writable()) { fail Exception.illegal_address }

  var command = Command {}
  for at, slot in slots {
    invariant every i in 0..at {
      if slots[i].entry.point is :control(control) {
        command.settings.get(control) is some(setting) and slots[i].decode(words, 100) == setting
      }
    }

    invariant every control, _ in command.settings {
      any i in 0..at { slots[i].entry.point == :control(control) }
    }

    point = slot.entry.point
    value = slot.decode(words, point.top(tank.plant)) else fail Exception.illegal_value
    match point {
      :control(control) => {
        if command.settings.has(control) { panic("a map writes each control in one place") }
        command.settings[control] = value
      }
      :reset => command.resets = points.trips_in(words[slot.offset])
      :reading(_) | :trips => never
    }
  }

  // Modbus has no closer code for a sound request that an interlock refuses.
  tank.obey(command) catch _ { fail Exception.device_failure }
}
