// Ties register addresses to points, and reads and writes runs of them.
import ./encoding { Encoding }
import ./modbus { Area, Exception }
import ./points { Point }
import ./tank { Command, Tank }

// One value, in one register or two.
pub data Entry { point: Point, encoding: Encoding }

pub fn Entry.size(self) -> Int { @encoding.format.word_count }

// An entry is listed under its first address only. map_file.stet checks that entries don't overlap,
// and that each can show its point's whole range.
pub data RegisterMap { entries: Map<(Area, Int), Entry> }

// An entry, and where its words start in a run of registers.
data Slot { offset: Size, entry: Entry }

// Splits a run of registers into entries. It fails if the run has a gap, or has just half of a
// value: a caller who could fetch the halves separately would get them from two instants.
fn RegisterMap.slots(self, area: Area, start: u16, count: Size) -> List<Slot> fails Exception {
  var slots = List<Slot>(), offset = 0
  while offset < count {
    entry = @entries.get((area, start + offset)) else fail Exception.illegal_address
    if entry.size() > count - offset { fail Exception.illegal_address }
    slots.push(Slot { offset, entry })
    offset += entry.size()
  }

  slots
}

// Every word comes from the one tank that's passed in, which can't change during the call.
pub fn RegisterMap.read(self, tank: Tank, area: Area, start: u16, count: Size) -> List<u16>
    fails Exception {
  var words = List<u16>()
  for slot in @slots(area, start, count) {
    Entry { point, encoding } = slot.entry
    words.append(encoding.encode(point.value(tank)) else panic("the map can show every value"))
  }

  words
}

// All the words are gathered into one command, which the tank obeys or refuses as a whole.
pub fn RegisterMap.write(self, edit tank: Tank, start: u16, words: [u16]) fails Exception {
  slots = @slots(:holding, start, words.size)
  if not slots.all(slot => slot.entry.point.is_writable()) { fail Exception.illegal_address }

  var command = Command {}
  for slot in slots {
    Entry { point, encoding } = slot.entry
    own_words = words[slot.offset..slot.offset + slot.entry.size()]
    value = encoding.decode(own_words, point.top(tank.plant)) else fail Exception.illegal_value
    match point {
      :control(control) => command.settings[control] = value
      :reset => command.resets = points.trips_in(value)
      :reading(_) | :trips => never
    }
  }

  // Modbus has no closer code for a sound request that an interlock refuses.
  tank.obey(command) catch _ { fail Exception.device_failure }
}
