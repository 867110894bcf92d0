// Ties the addresses of coils and discrete inputs to points, and reads and writes runs of them.
part bit_map/reads, bit_map/writes

import ./bit_points { BitPoint }
import ./commands { Command }
import ./controls { Control }
import ./modbus { BitArea, BitReadCount, Exception }
import ./plant { Plant }
import ./problems { Problem }
import ./switches { Switch }
import ./tank { Tank }
import ./trips { Trip }
import ./units { Percent }

// Every tick visits every switch.
const max_switches = 1000

pub type OnPercent = Percent where it > 0

// `on` is what writing 1 sets a control to, if it's off.
pub data BitEntry { point: BitPoint, on: OnPercent = 100 }

pub type BitMap {
  // The plant that the entries were checked against.
  pub readonly plant: Frozen<Plant>,
  pub readonly entries: Map<(BitArea, Int), BitEntry>,

  // Whether a read takes an address that no entry uses as 0. A write never does.
  pub readonly fills_gaps: Bool,

  // The switch of each entry that has one.
  pub readonly switches: List<Switch>,

  // The coil of each point that can be written.
  written_at: Map<BitPoint, Int>,
}
  claim every _, entry in @entries { entry.point.exists_in(@plant) }
  claim every (area, _), entry in @entries { area is :coils or entry.point is not :reset(_) }

  // Every entry's switch is listed, so that it's judged.
  claim every _, entry in @entries {
    if entry.point is :switch(switch) { @switches.has(switch) }
  }

  claim @switches.size == @entries.count((_, entry) => entry.point is :switch(_))
  claim @switches.size <= 1000

  // A point is written by one coil. One write could otherwise give it two values, and then
  // couldn't take effect completely.
  claim every (area, address), entry in @entries {
    if area is :coils and entry.point.is_writable() { @written_at.get(entry.point) == address }
  }

  claim every point, address in @written_at {
    @entries.get((:coils, address)) is some(entry) and entry.point == point
  }

pub fn BitMap.new(take plant: Plant, fills_gaps: Bool = false) -> BitMap {
  claim result.entries.is_empty(), identical(result.plant, Frozen.of(plant))
  claim result.fills_gaps == fills_gaps

  BitMap { plant: Frozen.of(plant), entries: Map(), fills_gaps, switches: [], written_at: Map() }
}

// Whether the entry can't go at this address, by itself or because of those that are there already.
spec fn BitMap.refuses(self, area: BitArea, address: Int, point: BitPoint) -> Bool {
  not point.exists_in(@plant)
    or @entries.has((area, address))
    or (area is :discrete and point is :reset(_))
    or (point is :switch(_) and @switches.size == 1000)
    or (area is :coils
      and point.is_writable()
      and any (other_area, _), other in @entries { other_area is :coils and other.point == point })
}

pub fn BitMap.add(edit self, area: BitArea, address: u16, entry: BitEntry) fails Problem {
  claim fails == (old self).refuses(area, address, entry.point)
  claim identical(@plant, old @plant), @fills_gaps == old @fills_gaps
  claim if succeeds {
    not (old @entries).has((area, Int(address))) and @entries.get((area, Int(address))) == entry
  }

  claim every key: (BitArea, Int) {
    key == (area, Int(address)) or @entries.get(key) == (old @entries).get(key)
  }

  point = entry.point
  if not point.exists_in(@plant) { fail Problem.unknown_bit_point }
  if @entries.has((area, Int(address))) { fail Problem.shared_address }
  if area is :discrete and point is :reset(_) { fail Problem.reset_is_discrete }
  if area is :coils and point.is_writable() {
    if @written_at.has(point) { fail Problem.second_coil }
    @written_at[point] = address
  }

  if point is :switch(switch) {
    if @switches.size >= max_switches { fail Problem.too_many_switches }
    @switches.push(switch)
  }

  @entries[(area, Int(address))] = entry
}

// Whether the plant has the points that the entries were checked against.
pub fn BitMap.is_for(self, plant: Plant) -> Bool { @plant.inlets.size == plant.inlets.size }

// Whether the maps differ in nothing but `fills_gaps`.
pub spec fn BitMap.has_layout_of(self, other: BitMap) -> Bool {
  identical(@plant, other.plant)
    and identical(@entries, other.entries)
    and identical(@switches, other.switches)
    and identical(@written_at, other.written_at)
}
