// Writes a run of coils, as a whole or not at all.
part of bit_map

// Whether the run is all coils that callers may write.
spec fn BitMap.can_write(self, start: Int, count: Int) -> Bool {
  every offset in 0..count {
    @entries.get((:coils, start + offset)) is some(entry) and entry.point.is_writable()
  }
}

// The bit that the first `count` of a write's bits give the point, if they cover it.
spec fn BitMap.bit_for(self, point: BitPoint, start: Int, bits: [Bool], count: Int) -> Bool? {
  address = try @written_at.get(point)
  if start <= address < start + count { bits.get(address - start) } else { none }
}

// What those bits set the control to, if they cover it.
spec fn BitMap.setting_for(
  self,
  tank: Tank,
  control: Control,
  start: Int,
  bits: [Bool],
  count: Int,
) -> Percent? {
  bit = try @bit_for(:control(control), start, bits, count)
  entry = try @entries.get((:coils, try @written_at.get(:control(control))))
  if not tank.controls.has(control) { return none }
  match (bit, tank.controls.get(control) == 0) {
    (false, _) => Percent(0)
    (true, true) => Percent(entry.on)
    (true, false) => tank.controls.get(control)
  }
}

// Whether the command asks for all that those bits do, and for nothing else.
spec fn BitMap.asks_for(
  self,
  command: Command,
  tank: Tank,
  start: Int,
  bits: [Bool],
  count: Int,
) -> Bool {
  settings_follow = every control: Control {
    command.settings.get(control) == @setting_for(tank, control, start, bits, count)
  }

  settings_follow and every trip: Trip {
    command.resets.has(trip) == (@bit_for(:reset(trip), start, bits, count) == true)
  }
}

// Gathers all of a write's bits into one command.
fn BitMap.command(self, tank: Tank, start: u16, bits: [Bool]) -> Command fails Exception {
  require @is_for(tank.plant)
  claim never panics
  claim terminates
  claim if @can_write(start, bits.size) { succeeds } else { fails :illegal_address }
  claim if succeeds { @asks_for(result, tank, start, bits, bits.size) }

  var command = Command {}
  for offset, bit in bits {
    invariant @can_write(start, offset) and @asks_for(command, tank, start, bits, offset)

    entry = @entries.get((:coils, start + offset)) else fail Exception.illegal_address
    match entry.point {
      :control(control) =>
        command.settings[control] = entry.setting(bit, tank.controls.get(control))
      :reset(trip) => if bit { command.resets.add(trip) }
      else => fail Exception.illegal_address
    }
  }

  command
}

// A control that's already on keeps its setting, so writing back what was read changes nothing.
fn BitEntry.setting(self, bit: Bool, current: Percent) -> Percent {
  if not bit { 0 } else if current > 0 { current } else { @on }
}

// Why a write has to be refused: for its addresses, and then for the same interlocks as registers.
pub spec fn BitMap.refusal(self, tank: Tank, start: u16, bits: [Bool]) -> Exception? {
  if not @can_write(start, bits.size) { return :illegal_address }
  if @is_for(tank.plant) and @command(tank, start, bits) returns command and tank.forbids(command) {
    :device_failure
  } else {
    none
  }
}

// Whether the tank has changed by all of this write, and by nothing else.
pub spec fn BitMap.has_written(self, before: Tank, after: Tank, start: Int, bits: [Bool]) -> Bool {
  controls_follow = every control: Control {
    if before.controls.has(control) and after.controls.has(control) {
      after.controls.get(control)
        == (@setting_for(before, control, start, bits, bits.size) else before.controls.get(control))
    }
  }

  trips_follow = every trip: Trip {
    after.trips.has(trip)
      == (before.trips.has(trip) and @bit_for(:reset(trip), start, bits, bits.size) != true)
  }

  controls_follow
    and trips_follow
    and identical(after.plant, before.plant)
    and after.liquid == before.liquid
    and after.probe == before.probe
}

// The tank obeys or refuses the write's command as a whole, just as it does one from registers.
pub fn BitMap.write(self, edit tank: Tank, start: u16, bits: [Bool]) fails Exception {
  require @is_for(tank.plant)
  claim never panics
  claim if @refusal(old tank, start, bits) is some(exception) {
    fails e and e == exception
  } else {
    succeeds
  }

  claim if fails { identical(tank, old tank) }
  claim if succeeds { @has_written(old tank, tank, start, bits) }

  // Writing back what was read is accepted, and changes nothing.
  claim if @can_write(start, bits.size) and @shows(old tank, Set(), :coils, start, bits) {
    succeeds and tank.controls == old tank.controls and tank.trips == old tank.trips
  }

  command = @command(tank, start, bits)
  tank.obey(command) catch _ { fail Exception.device_failure }
}

// With or without `fill_gaps`, a write is refused for the same reason, or makes the same change.
pub proof fn filling_keeps_writes(
  plain: BitMap,
  filled: BitMap,
  before: Tank,
  after: Tank,
  start: u16,
  bits: [Bool],
) {
  require filled.has_layout_of(plain)
  claim filled.refusal(before, start, bits) == plain.refusal(before, start, bits)
  claim filled.has_written(before, after, start, bits)
    == plain.has_written(before, after, start, bits)
}
