// Ties register addresses to points, and reads and writes runs of them.
import ./encoding { Encoding }
import ./modbus { Area, Exception, ReadCount }
import ./plant { Plant }
import ./points { Point }
import ./tank { Command, Control, Tank }
import ./units { Amount }

// One value, in one register or two.
pub data Entry { point: Point, encoding: Encoding }

pub fn Entry.size(self) -> Int { @encoding.format.word_count }

pub table Problem | explanation: Literal {
  unknown_point   | "there's no such point"
  bits_are_scaled | "it holds bits, so it must be a uint16 with no scale or offset"
  cannot_show     | "with this scale and offset, the type can't show the point's whole range"
  past_the_end    | "its second register would be past 65535"
  overlap         | "it shares a register with an earlier entry"
  reset_is_input  | "it has to be a holding register, since it's only for writing"
  written_twice   | "an earlier holding register already writes this point"
}

// Whether the plant has the entry's point, and the encoding can show all of that point's values.
pub spec fn Entry.suits(self, plant: Plant) -> Bool {
  @point.is_in(plant)
    and @encoding.can_show(@point.top(plant))
    and if @point is :trips | :reset { @encoding.is_plain_word() }
}

pub type RegisterMap {
  // The plant that the entries were checked against.
  pub readonly plant: Frozen<Plant>,

  // An entry is listed under its first address only.
  pub readonly entries: Map<(Area, Int), Entry>,

  // The holding address of each point that can be written.
  written_at: Map<Point, Int>,
}
  claim every _, entry in @entries { entry.suits(@plant) }

  // No entry runs past the last register, or into the next entry.
  claim every (area, address), entry in @entries {
    0 <= address <= 0x1_0000 - entry.size()
      and (entry.size() == 1 or not @entries.has((area, address + 1)))
  }

  claim every (area, _), entry in @entries { area is :holding or entry.point is not :reset }

  // A point is written in one place. One write could otherwise give it two values, and then
  // couldn't take effect completely.
  claim every (area, address), entry in @entries {
    if area is :holding and entry.point.is_writable() { @written_at.get(entry.point) == address }
  }

  claim every point, address in @written_at {
    @entries.get((:holding, address)) is some(entry) and entry.point == point
  }

pub fn RegisterMap.new(take plant: Plant) -> RegisterMap {
  claim result.entries.is_empty(), identical(result.plant, Frozen.of(plant))

  RegisterMap { plant: Frozen.of(plant), entries: Map(), written_at: Map() }
}

// Whether the entry can't go at this address, by itself or because of one that's there already.
pub spec fn RegisterMap.refuses(self, area: Area, address: Int, entry: Entry) -> Bool {
  not entry.suits(@plant)
    or address + entry.size() > 0x1_0000
    or (area is :input and entry.point is :reset)
    or any (other_area, other_address), other in @entries {
      other_area == area
        and ((other_address < address + entry.size() and address < other_address + other.size())
          or (area is :holding and entry.point.is_writable() and other.point == entry.point))
    }
}

pub fn RegisterMap.add(edit self, area: Area, address: u16, entry: Entry) fails Problem {
  claim fails == (old self).refuses(area, address, entry)
  claim identical(@plant, old @plant)
  claim if succeeds {
    not (old @entries).has((area, Int(address)))
      and identical(@entries.get((area, Int(address))), some(entry))
  }

  claim every key: (Area, Int) {
    key == (area, Int(address)) or identical(@entries.get(key), (old @entries).get(key))
  }

  Entry { point, encoding } = entry
  if not point.is_in(@plant) { fail Problem.unknown_point }
  if point is :trips | :reset and not encoding.is_plain_word() { fail Problem.bits_are_scaled }
  if not encoding.can_show(point.top(@plant)) { fail Problem.cannot_show }

  first = Int(address)
  last = first + entry.size() - 1
  if @is_used(area, first) or @is_used(area, last) { fail Problem.overlap }
  if last > 0xFFFF { fail Problem.past_the_end }
  if area is :input and point is :reset { fail Problem.reset_is_input }
  if area is :holding and point.is_writable() {
    if @written_at.has(point) { fail Problem.written_twice }
    @written_at[point] = first
  }

  @entries[(area, first)] = entry
}

fn RegisterMap.is_used(self, area: Area, address: Int) -> Bool {
  @entries.has((area, address))
    or (@entries.get((area, address - 1)) is some(before) and before.size() == 2)
}

// Whether the plant has the points and ranges that the entries were checked against.
pub fn RegisterMap.is_for(self, plant: Plant) -> Bool {
  @plant.capacity_litres == plant.capacity_litres and @plant.inlets.size == plant.inlets.size
}

// Whether each register of the run belongs to a value that lies wholly inside the run.
pub spec fn RegisterMap.has_whole_values(self, area: Area, start: Int, count: Int) -> Bool {
  every address in start..start + count {
    (@entries.get((area, address)) is some(entry) and address + entry.size() <= start + count)
      or (address > start
        and @entries.get((area, address - 1)) is some(before)
        and before.size() == 2)
  }
}

// An entry, and where its words start in a run of registers.
data Slot { offset: Size, entry: Entry }

// The slots are the map's own entries, end to end, and cover exactly `count` registers.
spec fn RegisterMap.tiles(self, area: Area, start: Int, slots: [Slot], count: Int) -> Bool {
  end_of(slots, slots.size) == count and every i, slot in slots {
    slot.offset == end_of(slots, i)
      and slot.offset + slot.entry.size() <= count
      and identical(@entries.get((area, start + slot.offset)), some(slot.entry))
  }
}

spec fn end_of(slots: [Slot], count: Int) -> Int {
  if 1 <= count <= slots.size { slots[count - 1].offset + slots[count - 1].entry.size() } else { 0 }
}

// Splits a run of registers into entries. It fails if the run has a gap, or has just half of a
// value: a caller who could fetch the halves separately would get them from two instants.
fn RegisterMap.slots(self, area: Area, start: u16, count: Size) -> List<Slot> fails Exception {
  claim if @has_whole_values(area, start, count) { succeeds } else { fails :illegal_address }
  claim if succeeds { @tiles(area, start, result, count) }
  claim if succeeds {
    every offset in 0..count {
      if @entries.has((area, start + offset)) {
        any slot in result { slot.offset == offset }
      }
    }
  }

  var slots = List<Slot>(), offset = 0
  while offset < count {
    invariant 0 <= offset <= count and @tiles(area, start, slots, offset)
    invariant @has_whole_values(area, start, offset)
    invariant every earlier in 0..offset {
      if @entries.has((area, start + earlier)) {
        any slot in slots { slot.offset == earlier }
      }
    }

    invariant offset == 0
      or not (@entries.get((area, start + offset - 1)) is some(before) and before.size() == 2)

    entry = @entries.get((area, start + offset)) else fail Exception.illegal_address
    if entry.size() > count - offset { fail Exception.illegal_address }
    slots.push(Slot { offset, entry })
    offset += entry.size()
  }

  slots
}

// Whether the entry's words are all there from `offset` on, and hold its point's value in this
// tank.
spec fn Entry.shows(self, tank: Tank, words: [u16], offset: Int) -> Bool {
  0 <= offset <= words.size - @size()
    and @point.is_in(tank.plant)
    and @encoding.shows(@point.value(tank), words[offset..offset + @size()])
}

// Whether every value that starts in this run of words is shown as it is in this one tank.
pub spec fn RegisterMap.shows(self, tank: Tank, area: Area, start: Int, words: [u16]) -> Bool {
  every offset in 0..words.size {
    if @entries.get((area, start + offset)) is some(entry) { entry.shows(tank, words, offset) }
  }
}

// Every word comes from the one tank that's passed in, which can't change during the call.
pub fn RegisterMap.read(self, tank: Tank, area: Area, start: u16, count: ReadCount) -> List<u16>
    fails Exception {
  require @is_for(tank.plant)
  claim never panics
  claim if @has_whole_values(area, start, count) { succeeds } else { fails :illegal_address }
  claim if succeeds { result.size == count and @shows(tank, area, start, result) }

  slots = @slots(area, start, count)
  var words = List<u16>()
  for at, slot in slots {
    invariant words.size == end_of(slots, at)
    invariant every i in 0..at { slots[i].entry.shows(tank, words, slots[i].offset) }

    Entry { point, encoding } = slot.entry
    words.append(encoding.encode(point.value(tank)) else never)
  }

  words
}

fn Slot.decode(self, words: [u16], top: Amount) -> Amount? {
  @entry.encoding.decode(words[@offset..@offset + @entry.size()], top)
}

// All the words are gathered into one command, which the tank obeys or refuses as a whole.
pub fn RegisterMap.write(self, edit tank: Tank, start: u16, words: [u16]) fails Exception {
  claim if fails { identical(tank, old tank) }

  // Every control that the write covers takes the value in its words.
  claim if succeeds {
    every slot in @slots(:holding, start, words.size) {
      if slot.entry.point is :control(control) and tank.controls.has(control) {
        slot.decode(words, 100) == tank.controls.get(control)
      }
    }
  }

  // No other control moves.
  claim if succeeds {
    every control: Control {
      if tank.controls.has(control)
          and tank.controls.get(control) != (old tank).controls.get(control) {
        any slot in @slots(:holding, start, words.size) { slot.entry.point == :control(control) }
      }
    }
  }

  slots = @slots(:holding, start, words.size)
  if not slots.all(slot => slot.entry.point.is_writable()) { fail Exception.illegal_address }

  var command = Command {}
  for at, slot in slots {
    invariant every i in 0..at {
      if slots[i].entry.point is :control(control) {
        command.settings.get(control) is some(setting) and slots[i].decode(words, 100) == setting
      }
    }

    invariant every control, _ in command.settings {
      any i in 0..at { slots[i].entry.point == :control(control) }
    }

    point = slot.entry.point
    value = slot.decode(words, point.top(tank.plant)) else fail Exception.illegal_value
    match point {
      :control(control) => {
        if command.settings.has(control) { panic("a map writes each control in one place") }
        command.settings[control] = value
      }
      :reset => command.resets = points.trips_in(words[slot.offset])
      :reading(_) | :trips => never
    }
  }

  // Modbus has no closer code for a sound request that an interlock refuses.
  tank.obey(command) catch _ { fail Exception.device_failure }
}
