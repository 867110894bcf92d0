// Ties register addresses to points, and reads and writes runs of them.
part register_map/reads, register_map/slots, register_map/writes

import ./commands { Command }
import ./controls { Control }
import ./encoding { Encoding }
import ./modbus { RegisterArea, Exception, RegisterReadCount }
import ./plant { Plant }
import ./points { Point }
import ./problems { Problem }
import ./tank { Tank }
import ./trips { Trip }
import ./units { Amount }

// One value, in one register or two.
pub data RegisterEntry { point: Point, encoding: Encoding }

pub fn RegisterEntry.size(self) -> Int { @encoding.format.word_count }

// Whether the plant has the entry's point, and the encoding can show all of that point's values.
pub spec fn RegisterEntry.suits(self, plant: Plant) -> Bool {
  @point.exists_in(plant)
    and @encoding.can_show(@point.top(plant))
    and if @point is :trips | :reset { @encoding.is_plain_word() }
}

pub type RegisterMap {
  // The plant that the entries were checked against.
  pub readonly plant: Frozen<Plant>,

  // An entry is listed under its first address only.
  pub readonly entries: Map<(RegisterArea, Int), RegisterEntry>,

  // Whether a read takes an address that no entry uses as 0. A write never does.
  pub readonly fills_gaps: Bool,

  // The holding address of each point that can be written.
  written_at: Map<Point, Int>,
}
  claim every _, entry in @entries { entry.suits(@plant) }

  // No entry runs past the last register, or into the next entry.
  claim every (area, address), entry in @entries {
    0 <= address <= 0x1_0000 - entry.size()
      and (entry.size() == 1 or not @entries.has((area, address + 1)))
  }

  claim every (area, _), entry in @entries { area is :holding or entry.point is not :reset }

  // A point is written in one place. One write could otherwise give it two values, and then
  // couldn't take effect completely.
  claim every (area, address), entry in @entries {
    if area is :holding and entry.point.is_writable() { @written_at.get(entry.point) == address }
  }

  claim every point, address in @written_at {
    @entries.get((:holding, address)) is some(entry) and entry.point == point
  }

pub fn RegisterMap.new(take plant: Plant, fills_gaps: Bool = false) -> RegisterMap {
  claim result.entries.is_empty(), identical(result.plant, Frozen.of(plant))
  claim result.fills_gaps == fills_gaps

  RegisterMap { plant: Frozen.of(plant), entries: Map(), fills_gaps, written_at: Map() }
}

// Whether the entry can't go at this address, by itself or because of one that's there already.
pub spec fn RegisterMap.refuses(
  self,
  area: RegisterArea,
  address: Int,
  entry: RegisterEntry,
) -> Bool {
  not entry.suits(@plant)
    or address + entry.size() > 0x1_0000
    or (area is :input and entry.point is :reset)
    or any (other_area, other_address), other in @entries {
      other_area == area
        and ((other_address < address + entry.size() and address < other_address + other.size())
          or (area is :holding and entry.point.is_writable() and other.point == entry.point))
    }
}

pub fn RegisterMap.add(edit self, area: RegisterArea, address: u16, entry: RegisterEntry)
    fails Problem {
  claim fails == (old self).refuses(area, address, entry)
  claim identical(@plant, old @plant), @fills_gaps == old @fills_gaps
  claim if succeeds {
    not (old @entries).has((area, Int(address)))
      and identical(@entries.get((area, Int(address))), some(entry))
  }

  claim every key: (RegisterArea, Int) {
    key == (area, Int(address)) or identical(@entries.get(key), (old @entries).get(key))
  }

  RegisterEntry { point, encoding } = entry
  if not point.exists_in(@plant) { fail Problem.unknown_register_point }
  if point is :trips | :reset and not encoding.is_plain_word() { fail Problem.bits_are_scaled }
  if not encoding.can_show(point.top(@plant)) { fail Problem.cannot_show }

  first = Int(address)
  last = first + entry.size() - 1
  if @is_used(area, first) or @is_used(area, last) { fail Problem.overlap }
  if last > 0xFFFF { fail Problem.past_the_end }
  if area is :input and point is :reset { fail Problem.reset_is_input }
  if area is :holding and point.is_writable() {
    if @written_at.has(point) { fail Problem.second_holding_entry }
    @written_at[point] = first
  }

  @entries[(area, first)] = entry
}

fn RegisterMap.is_used(self, area: RegisterArea, address: Int) -> Bool {
  @entries.has((area, address))
    or (@entries.get((area, address - 1)) is some(before) and before.size() == 2)
}

// Whether the register belongs to a value that lies wholly between `start` and `end`.
spec fn RegisterMap.is_in_whole_value(
  self,
  area: RegisterArea,
  address: Int,
  start: Int,
  end: Int,
) -> Bool {
  (@entries.get((area, address)) is some(entry) and address + entry.size() <= end)
    or (address > start
      and @entries.get((area, address - 1)) is some(before)
      and before.size() == 2)
}

// Whether the plant has the points and ranges that the entries were checked against.
pub fn RegisterMap.is_for(self, plant: Plant) -> Bool {
  @plant.capacity_litres == plant.capacity_litres and @plant.inlets.size == plant.inlets.size
}

// Whether the maps differ in nothing but `fills_gaps`.
pub spec fn RegisterMap.has_layout_of(self, other: RegisterMap) -> Bool {
  identical(@plant, other.plant)
    and identical(@entries, other.entries)
    and identical(@written_at, other.written_at)
}
