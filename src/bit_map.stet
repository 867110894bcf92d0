// Ties the addresses of coils and discrete inputs to points, and reads and writes runs of them.
import ./bit_points { BitPoint }
import ./modbus { BitArea }
import ./plant { Plant }
import ./units { Percent }

pub type OnPercent = Percent where it > 0

// `on` is what writing 1 sets a control to, if it's off.
pub data BitEntry { point: BitPoint, on: OnPercent = 100 }

pub table BitProblem | explanation: Literal {
  unknown_point      | "there's no such point for a coil or a discrete input"
  on_is_unused       | "`on` is only for a control's coil"
  on_out_of_range    | "`on` must be above 0, and at most 100"
  shared_address     | "it shares its address with an earlier entry"
  reset_is_discrete  | "it has to be a coil, since it's only for writing"
  written_twice      | "an earlier coil already writes this point"
}

pub type BitMap {
  // The plant that the entries were checked against.
  pub readonly plant: Frozen<Plant>,
  pub readonly entries: Map<(BitArea, Int), BitEntry>,

  // The coil of each point that can be written.
  written_at: Map<BitPoint, Int>,
}

pub fn BitMap.new(take plant: Plant) -> BitMap {
  BitMap { plant: Frozen.of(plant), entries: Map(), written_at: Map() }
}

pub fn BitMap.add(edit self, area: BitArea, address: u16, entry: BitEntry) fails BitProblem {
  point = entry.point
  if not point.is_in(@plant) { fail BitProblem.unknown_point }
  if @entries.has((area, Int(address))) { fail BitProblem.shared_address }
  if area is :discrete and point is :reset(_) { fail BitProblem.reset_is_discrete }
  if area is :coils and point.is_writable() {
    if @written_at.has(point) { fail BitProblem.written_twice }
    @written_at[point] = address
  }

  @entries[(area, Int(address))] = entry
}
