// Ties register addresses to points, and reads and writes runs of them.
import ./encoding { Encoding }
import ./modbus { Area, Exception, ReadCount }
import ./plant { Plant }
import ./points { Point }
import ./tank { Command, Control, Tank, Trip }
import ./units { Amount }

// One value, in one register or two.
pub data Entry { point: Point, encoding: Encoding }

pub fn Entry.size(self) -> Int { @encoding.format.word_count }

pub table Problem | explanation: Literal {
  unknown_point   | "there's no such point"
  bits_are_scaled | "it holds bits, so it must be a uint16 with no scale or offset"
  cannot_show     | "with this scale and offset, the type can't show the point's whole range"
  past_the_end    | "its second register would be past 65535"
  overlap         | "it shares a register with an earlier entry"
  reset_is_input  | "it has to be a holding register, since it's only for writing"
  written_twice   | "an earlier holding register already writes this point"
}

// Whether the plant has the entry's point, and the encoding can show all of that point's values.
pub spec fn Entry.suits(self, plant: Plant) -> Bool {
  @point.is_in(plant)
    and @encoding.can_show(@point.top(plant))
    and if @point is :trips | :reset { @encoding.is_plain_word() }
}

pub type RegisterMap {
  // The plant that the entries were checked against.
  pub readonly plant: Frozen<Plant>,

  // An entry is listed under its first address only.
  pub readonly entries: Map<(Area, Int), Entry>,

  // The holding address of each point that can be written.
  written_at: Map<Point, Int>,
}
  claim every _, entry in @entries { entry.suits(@plant) }

  // No entry runs past the last register, or into the next entry.
  claim every (area, address), entry in @entries {
    0 <= address <= 0x1_0000 - entry.size()
      and (entry.size() == 1 or not @entries.has((area, address + 1)))
  }

  claim every (area, _), entry in @entries { area is :holding or entry.point is not :reset }

  // A point is written in one place. One write could otherwise give it two values, and then
  // couldn't take effect completely.
  claim every (area, address), entry in @entries {
    if area is :holding and entry.point.is_writable() { @written_at.get(entry.point) == address }
  }

  claim every point, address in @written_at {
    @entries.get((:holding, address)) is some(entry) and entry.point == point
  }

pub fn RegisterMap.new(take plant: Plant) -> RegisterMap {
  claim result.entries.is_empty(), identical(result.plant, Frozen.of(plant))

  RegisterMap { plant: Frozen.of(plant), entries: Map(), written_at: Map() }
}

// Whether the entry can't go at this address, by itself or because of one that's there already.
pub spec fn RegisterMap.refuses(self, area: Area, address: Int, entry: Entry) -> Bool {
  not entry.suits(@plant)
    or address + entry.size() > 0x1_0000
    or (area is :input and entry.point is :reset)
    or any (other_area, other_address), other in @entries {
      other_area == area
        and ((other_address < address + entry.size() and address < other_address + other.size())
          or (area is :holding and entry.point.is_writable() and other.point == entry.point))
    }
}

pub fn RegisterMap.add(edit self, area: Area, address: u16, entry: Entry) fails Problem {
  claim fails == (old self).refuses(area, address, entry)
  claim identical(@plant, old @plant)
  claim if succeeds {
    not (old @entries).has((area, Int(address)))
      and identical(@entries.get((area, Int(address))), some(entry))
  }

  claim every key: (Area, Int) {
    key == (area, Int(address)) or identical(@entries.get(key), (old @entries).get(key))
  }

  Entry { point, encoding } = entry
  if not point.is_in(@plant) { fail Problem.unknown_point }
  if point is :trips | :reset and not encoding.is_plain_word() { fail Problem.bits_are_scaled }
  if not encoding.can_show(point.top(@plant)) { fail Problem.cannot_show }

  first = Int(address)
  last = first + entry.size() - 1
  if @is_used(area, first) or @is_used(area, last) { fail Problem.overlap }
  if last > 0xFFFF { fail Problem.past_the_end }
  if area is :input and point is :reset { fail Problem.reset_is_input }
  if area is :holding and point.is_writable() {
    if @written_at.has(point) { fail Problem.written_twice }
    @written_at[point] = first
  }

  @entries[(area, first)] = entry
}

fn RegisterMap.is_used(self, area: Area, address: Int) -> Bool {
  @entries.has((area, address))
    or (@entries.get((area, address - 1)) is some(before) and before.size() == 2)
}

// Whether the plant has the points and ranges that the entries were checked against.
pub fn RegisterMap.is_for(self, plant: Plant) -> Bool {
  @plant.capacity_litres == plant.capacity_litres and @plant.inlets.size == plant.inlets.size
}

// Whether each register of the run belongs to a value that lies wholly inside the run.
pub spec fn RegisterMap.has_whole_values(self, area: Area, start: Int, count: Int) -> Bool {
  every address in start..start + count {
    (@entries.get((area, address)) is some(entry) and address + entry.size() <= start + count)
      or (address > start
        and @entries.get((area, address - 1)) is some(before)
        and before.size() == 2)
  }
}

// An entry, and where its words start in a run of registers.
data Slot { offset: Size, entry: Entry }

// The slots are the map's own entries, end to end, and cover exactly `count` registers.
spec fn RegisterMap.tiles(self, area: Area, start: Int, slots: [Slot], count: Int) -> Bool {
  end_of(slots, slots.size) == count and every i, slot in slots {
    slot.offset == end_of(slots, i)
      and slot.offset + slot.entry.size() <= count
      and identical(@entries.get((area, start + slot.offset)), some(slot.entry))
  }
}

spec fn end_of(slots: [Slot], count: Int) -> Int {
  if 1 <= count <= slots.size { slots[count - 1].offset + slots[count - 1].entry.size() } else { 0 }
}

// Splits a run of registers into entries. It fails if the run has a gap, or has just half of a
// value: a caller who could fetch the halves separately would get them from two instants.
fn RegisterMap.slots(self, area: Area, start: u16, count: Size) -> List<Slot> fails Exception {
  claim if @has_whole_values(area, start, count) { succeeds } else { fails :illegal_address }
  claim if succeeds { @tiles(area, start, result, count) }
  claim if succeeds {
    every offset in 0..count {
      if @entries.has((area, start + offset)) {
        any slot in result { slot.offset == offset }
      }
    }
  }

  var slots = List<Slot>(), offset = 0
  while offset < count {
    invariant 0 <= offset <= count and @tiles(area, start, slots, offset)
    invariant @has_whole_values(area, start, offset)
    invariant every earlier in 0..offset {
      if @entries.has((area, start + earlier)) {
        any slot in slots { slot.offset == earlier }
      }
    }

    invariant offset == 0
      or not (@entries.get((area, start + offset - 1)) is some(before) and before.size() == 2)

    entry = @entries.get((area, start + offset)) else fail Exception.illegal_address
    if entry.size() > count - offset { fail Exception.illegal_address }
    slots.push(Slot { offset, entry })
    offset += entry.size()
  }

  slots
}

// Whether the entry's words are all there from `offset` on, and hold its point's value in this
// tank.
spec fn Entry.shows(self, tank: Tank, words: [u16], offset: Int) -> Bool {
  0 <= offset <= words.size - @size()
    and @point.is_in(tank.plant)
    and @encoding.shows(@point.value(tank), words[offset..offset + @size()])
}

// Whether every value that starts in this run of words is shown as it is in this one tank.
pub spec fn RegisterMap.shows(self, tank: Tank, area: Area, start: Int, words: [u16]) -> Bool {
  every offset in 0..words.size {
    if @entries.get((area, start + offset)) is some(entry) { entry.shows(tank, words, offset) }
  }
}

// Every word comes from the one tank that's passed in, which can't change during the call.
pub fn RegisterMap.read(self, tank: Tank, area: Area, start: u16, count: ReadCount) -> List<u16>
    fails Exception {
  require @is_for(tank.plant)
  claim never panics
  claim if @has_whole_values(area, start, count) { succeeds } else { fails :illegal_address }
  claim if succeeds { result.size == count and @shows(tank, area, start, result) }

  slots = @slots(area, start, count)
  var words = List<u16>()
  for at, slot in slots {
    invariant words.size == end_of(slots, at)
    invariant every i in 0..at { slots[i].entry.shows(tank, words, slots[i].offset) }

    Entry { point, encoding } = slot.entry
    words.append(encoding.encode(point.value(tank)) else never)
  }

  words
}

// Whether the run is whole values, and callers may write them all.
spec fn RegisterMap.can_write(self, start: Int, count: Int) -> Bool {
  @has_whole_values(:holding, start, count) and every offset in 0..count {
    if @entries.get((:holding, start + offset)) is some(entry) { entry.point.is_writable() }
  }
}

proof fn writable_at(map: RegisterMap, start: Int, count: Int, offset: Int) {
  require map.can_write(start, count), 0 <= offset < count
  claim if map.entries.get((:holding, start + offset)) is some(entry) { entry.point.is_writable() }
}

// What a write's words from `offset` on decode to, if a value starts there and they're in range.
spec fn RegisterMap.value_at(self, start: Int, words: [u16], offset: Int) -> Amount? {
  entry = try @entries.get((:holding, start + offset))
  if not (0 <= offset <= words.size - entry.size()) { return none }
  entry.encoding.decode(words[offset..offset + entry.size()], entry.point.top(@plant))
}

spec fn RegisterMap.are_in_range(self, start: Int, words: [u16]) -> Bool {
  every offset in 0..words.size {
    if @entries.has((:holding, start + offset)) { @value_at(start, words, offset) is not none }
  }
}

// Where the point's value starts in a write of `count` words, if the write covers it.
spec fn RegisterMap.offset_of(self, point: Point, start: Int, count: Int) -> Int? {
  address = try @written_at.get(point)
  if start <= address < start + count { address - start } else { none }
}

// Whether the write covers `reset`, and has the trip's bit there.
spec fn RegisterMap.resets(self, trip: Trip, start: Int, words: [u16]) -> Bool {
  @offset_of(:reset, start, words.size) is some(offset) and points.names_trip(words[offset], trip)
}

// Gathers all of a write's words into one command.
fn RegisterMap.command(self, start: u16, words: [u16]) -> Command fails Exception {
  claim never panics
  claim terminates
  claim if not @can_write(start, words.size) {
    fails :illegal_address
  } else if not @are_in_range(start, words) {
    fails :illegal_value
  } else {
    succeeds
  }

  // It asks for all that the words do, and for nothing else.
  claim if succeeds {
    every control: Control {
      match @offset_of(:control(control), start, words.size) {
        some(offset) => result.settings.get(control) is some(setting)
          and @value_at(start, words, offset) == setting
        none => not result.settings.has(control)
      }
    }
  }

  claim if succeeds {
    every trip: Trip { result.resets.has(trip) == @resets(trip, start, words) }
  }

  slots = @slots(:holding, start, words.size)
  prove every slot in slots {
    if @can_write(start, words.size) { slot.entry.point.is_writable() }
  } by {
    writable_at(self, start, words.size, slot.offset)
  }

  if slots.any(slot => not slot.entry.point.is_writable()) { fail Exception.illegal_address }

  prove @can_write(start, words.size)
  var command = Command {}
  for at, slot in slots {
    spec done = end_of(slots, at)

    invariant every i in 0..at { @value_at(start, words, slots[i].offset) is not none }
    invariant every control: Control {
      match @offset_of(:control(control), start, done) {
        some(offset) => command.settings.get(control) is some(setting)
          and @value_at(start, words, offset) == setting
        none => not command.settings.has(control)
      }
    }

    invariant every trip: Trip {
      command.resets.has(trip)
        == (@offset_of(:reset, start, done) is some(offset)
          and offset < words.size
          and points.names_trip(words[offset], trip))
    }

    Entry { point, encoding } = slot.entry
    own_words = words[slot.offset..slot.offset + slot.entry.size()]
    value = encoding.decode(own_words, point.top(@plant)) else fail Exception.illegal_value
    match point {
      :control(control) => command.settings[control] = value
      :reset => command.resets = points.trips_in(own_words[0])
      :reading(_) | :trips => never
    }
  }

  command
}

// Why a write has to be refused: for its addresses, then its values, and then the interlocks.
pub spec fn RegisterMap.refusal(self, tank: Tank, start: u16, words: [u16]) -> Exception? {
  if not @can_write(start, words.size) { return :illegal_address }
  if not @are_in_range(start, words) { return :illegal_value }
  if @command(start, words) returns command and tank.forbids(command) {
    :device_failure
  } else {
    none
  }
}

// Whether the tank has changed by all of this write, and by nothing else.
pub spec fn RegisterMap.has_written(
  self,
  before: Tank,
  after: Tank,
  start: Int,
  words: [u16],
) -> Bool {
  controls_follow = every control: Control {
    if before.controls.has(control) and after.controls.has(control) {
      match @offset_of(:control(control), start, words.size) {
        some(offset) => @value_at(start, words, offset) == after.controls.get(control)
        none => after.controls.get(control) == before.controls.get(control)
      }
    }
  }

  trips_follow = every trip: Trip {
    after.trips.has(trip) == (before.trips.has(trip) and not @resets(trip, start, words))
  }

  controls_follow
    and trips_follow
    and identical(after.plant, before.plant)
    and after.liquid == before.liquid
    and after.probe == before.probe
}

// The tank obeys or refuses the write's command as a whole.
pub fn RegisterMap.write(self, edit tank: Tank, start: u16, words: [u16]) fails Exception {
  require @is_for(tank.plant)
  claim never panics
  claim if @refusal(old tank, start, words) is some(exception) {
    fails e and e == exception
  } else {
    succeeds
  }

  claim if fails { identical(tank, old tank) }
  claim if succeeds { @has_written(old tank, tank, start, words) }

  command = @command(start, words)

  // Modbus has no closer code for a sound request that an interlock refuses.
  tank.obey(command) catch _ { fail Exception.device_failure }
}
