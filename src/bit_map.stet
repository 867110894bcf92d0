// Ties the addresses of coils and discrete inputs to points, and reads and writes runs of them.
import ./bit_points { BitPoint }
import ./modbus { BitArea, BitReadCount, Exception }
import ./plant { Plant }
import ./switches { Switch }
import ./tank { Command, Tank }
import ./units { Percent }

// Every tick visits every switch.
const max_switches = 1000

pub type OnPercent = Percent where it > 0

// `on` is what writing 1 sets a control to, if it's off.
pub data BitEntry { point: BitPoint, on: OnPercent = 100 }

pub table BitProblem | explanation: Literal {
  unknown_point      | "there's no such point for a coil or a discrete input"
  on_is_unused       | "`on` is only for a control's coil"
  on_out_of_range    | "`on` must be above 0, and at most 100"
  mark_is_unused     | "`on_at` and `off_at` are only for a reading"
  mark_is_missing    | "a switch needs both `on_at` and `off_at`"
  mark_out_of_range  | "`on_at` and `off_at` must be within the reading's range"
  marks_are_equal    | "`on_at` and `off_at` must be different"
  too_many_switches  | "there can be at most 1,000 switches"
  shared_address     | "it shares its address with an earlier entry"
  reset_is_discrete  | "it has to be a coil, since it's only for writing"
  written_twice      | "an earlier coil already writes this point"
}

pub type BitMap {
  // The plant that the entries were checked against.
  pub readonly plant: Frozen<Plant>,
  pub readonly entries: Map<(BitArea, Int), BitEntry>,

  // The switch of each entry that has one.
  pub readonly switches: List<Switch>,

  // The coil of each point that can be written.
  written_at: Map<BitPoint, Int>,
}

pub fn BitMap.new(take plant: Plant) -> BitMap {
  BitMap { plant: Frozen.of(plant), entries: Map(), switches: [], written_at: Map() }
}

pub fn BitMap.add(edit self, area: BitArea, address: u16, entry: BitEntry) fails BitProblem {
  point = entry.point
  if not point.is_in(@plant) { fail BitProblem.unknown_point }
  if @entries.has((area, Int(address))) { fail BitProblem.shared_address }
  if area is :discrete and point is :reset(_) { fail BitProblem.reset_is_discrete }
  if area is :coils and point.is_writable() {
    if @written_at.has(point) { fail BitProblem.written_twice }
    @written_at[point] = address
  }

  if point is :switch(switch) {
    if @switches.size >= max_switches { fail BitProblem.too_many_switches }
    @switches.push(switch)
  }

  @entries[(area, Int(address))] = entry
}

// Whether the plant has the points that the entries were checked against.
pub fn BitMap.is_for(self, plant: Plant) -> Bool { @plant.inlets.size == plant.inlets.size }

// Every bit comes from the one tank and switches that are passed in, which can't change during the
// call.
pub fn BitMap.read(
  self,
  tank: Tank,
  switches_on: Set<Switch>,
  area: BitArea,
  start: u16,
  count: BitReadCount,
) -> List<Bool> fails Exception {
  require @is_for(tank.plant)

  // `ready.heater` takes as long as a tick, and any number of entries may show it.
  var bits = List<Bool>(), known = Map<BitPoint, Bool>()
  for offset in 0..count {
    entry = @entries.get((area, start + offset)) else fail Exception.illegal_address
    bits.push(known.get_or_insert_by(entry.point, () => entry.point.is_set(tank, switches_on)))
  }

  bits
}

// Gathers all of a write's bits into one command.
fn BitMap.command(self, tank: Tank, start: u16, bits: [Bool]) -> Command fails Exception {
  require @is_for(tank.plant)

  var command = Command {}
  for offset, bit in bits {
    entry = @entries.get((:coils, start + offset)) else fail Exception.illegal_address
    match entry.point {
      :control(control) =>
        command.settings[control] = entry.setting(bit, tank.controls.get(control))
      :reset(trip) => if bit { command.resets.add(trip) }
      else => fail Exception.illegal_address
    }
  }

  command
}

// A control that's already on keeps its setting, so writing back what was read changes nothing.
fn BitEntry.setting(self, bit: Bool, current: Percent) -> Percent {
  if not bit { 0 } else if current > 0 { current } else { @on }
}

// The tank obeys or refuses the write's command as a whole, just as it does one from registers.
pub fn BitMap.write(self, edit tank: Tank, start: u16, bits: [Bool]) fails Exception {
  require @is_for(tank.plant)

  command = @command(tank, start, bits)
  tank.obey(command) catch _ { fail Exception.device_failure }
}
