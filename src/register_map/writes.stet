// Writes a run of registers, as a whole or not at all.
part of register_map

// The entry that starts at `offset` in a write, and its words, if they're all there.
spec fn RegisterMap.piece_at(
  self,
  start: Int,
  words: [u16],
  offset: Int,
) -> (RegisterEntry, [u16])? {
  entry = try @entries.get((:holding, start + offset))
  if not (0 <= offset <= words.size - entry.size()) { return none }
  (entry, words[offset..offset + entry.size()])
}

// What that piece of a write decodes to, if it's in range.
spec fn RegisterMap.value_at(self, tank: Tank, start: Int, words: [u16], offset: Int) -> Amount? {
  (entry, own_words) = try @piece_at(start, words, offset)
  if not @is_for(tank.plant) { return none }
  entry.encoding.decode(own_words, entry.point.top(@plant), entry.point.value(tank))
}

spec fn RegisterMap.are_in_range(self, tank: Tank, start: Int, words: [u16]) -> Bool {
  every offset in 0..words.size {
    if @entries.has((:holding, start + offset)) {
      @value_at(tank, start, words, offset) is not none
    }
  }
}

// Where the point's value starts in a write of `count` words, if the write covers it.
spec fn RegisterMap.offset_of(self, point: Point, start: Int, count: Int) -> Int? {
  address = try @written_at.get(point)
  if start <= address < start + count { address - start } else { none }
}

// Whether the first `count` of a write's words cover `reset`, and have the trip's bit there.
spec fn RegisterMap.resets(self, trip: Trip, start: Int, words: [u16], count: Int) -> Bool {
  @offset_of(:reset, start, count) is some(offset)
    and words.get(offset) is some(bits)
    and points.names_trip(bits, trip)
}

// Whether the command asks for all that those words do, and for nothing else.
spec fn RegisterMap.asks_for(
  self,
  command: Command,
  tank: Tank,
  start: Int,
  words: [u16],
  count: Int,
) -> Bool {
  settings_follow = every control: Control {
    match @offset_of(:control(control), start, count) {
      some(offset) => command.settings.get(control) is some(setting)
        and @value_at(tank, start, words, offset) == setting
      none => not command.settings.has(control)
    }
  }

  settings_follow and every trip: Trip {
    command.resets.has(trip) == @resets(trip, start, words, count)
  }
}

// Gathers all of a write's words into one command.
fn RegisterMap.command(self, tank: Tank, start: u16, words: [u16]) -> Command fails Exception {
  require @is_for(tank.plant)
  claim never panics
  claim terminates
  claim if not @can_write(start, words.size) {
    fails :illegal_address
  } else if not @are_in_range(tank, start, words) {
    fails :illegal_value
  } else {
    succeeds
  }

  claim if succeeds { @asks_for(result, tank, start, words, words.size) }

  // Every address is judged before any value is.
  slots = @slots(start, words.size)
  var command = Command {}
  for at, slot in slots {
    invariant every i in 0..at { @value_at(tank, start, words, slots[i].offset) is not none }
    invariant @asks_for(command, tank, start, words, end_of(slots, at))

    RegisterEntry { point, encoding } = slot.entry
    own_words = words[slot.offset..slot.offset + slot.entry.size()]
    value = encoding.decode(own_words, point.top(@plant), point.value(tank))
      else fail Exception.illegal_value
    match point {
      :control(control) => command.settings[control] = value
      :reset => command.resets = points.trips_in(own_words[0])
      :reading(_) | :trips => never
    }
  }

  command
}

// Why a write has to be refused: for its addresses, then its values, and then the interlocks.
pub spec fn RegisterMap.refusal(self, tank: Tank, start: u16, words: [u16]) -> Exception? {
  if not @can_write(start, words.size) { return :illegal_address }
  if not @are_in_range(tank, start, words) { return :illegal_value }
  if @is_for(tank.plant)
      and @command(tank, start, words) returns command
      and tank.forbids(command) {
    :device_failure
  } else {
    none
  }
}

// Whether the tank has changed by all of this write, and by nothing else.
pub spec fn RegisterMap.has_written(
  self,
  before: Tank,
  after: Tank,
  start: Int,
  words: [u16],
) -> Bool {
  controls_follow = every control: Control {
    if before.controls.has(control) and after.controls.has(control) {
      match @offset_of(:control(control), start, words.size) {
        some(offset) => @value_at(before, start, words, offset) == after.controls.get(control)
        none => after.controls.get(control) == before.controls.get(control)
      }
    }
  }

  trips_follow = every trip: Trip {
    after.trips.has(trip)
      == (before.trips.has(trip) and not @resets(trip, start, words, words.size))
  }

  controls_follow
    and trips_follow
    and identical(after.plant, before.plant)
    and after.liquid == before.liquid
    and after.probe == before.probe
}

// The piece of a write that's for this control, if there is one.
spec fn RegisterMap.piece_for(
  self,
  control: Control,
  start: Int,
  words: [u16],
) -> (RegisterEntry, [u16])? {
  @piece_at(start, words, try @offset_of(:control(control), start, words.size))
}

// Whether the write gives the control the number that `value` reads as in its registers.
spec fn RegisterMap.sends(self, control: Control, value: Amount, start: Int, words: [u16]) -> Bool {
  @piece_for(control, start, words) is some((entry, own_words))
    and entry.encoding.shows_same_number(value, own_words)
}

// Whether the write gives the control what a read would show now, and that isn't 0 or 100% unless
// the control is exactly there.
spec fn RegisterMap.writes_back(
  self,
  tank: Tank,
  control: Control,
  start: Int,
  words: [u16],
) -> Bool {
  tank.controls.has(control)
    and @piece_for(control, start, words) is some((entry, own_words))
    and entry.encoding.shows_exact_words(tank.controls.get(control), own_words)
    and (tank.controls.get(control) == 0 or not @sends(control, 0, start, words))
    and (tank.controls.get(control) == 100 or not @sends(control, 100, start, words))
}

// The tank obeys or refuses the write's command as a whole.
pub fn RegisterMap.write(self, edit tank: Tank, start: u16, words: [u16]) fails Exception {
  require @is_for(tank.plant)
  claim never panics
  claim if @refusal(old tank, start, words) is some(exception) {
    fails e and e == exception
  } else {
    succeeds
  }

  claim if fails { identical(tank, old tank) }
  claim if succeeds { @has_written(old tank, tank, start, words) }

  // An acknowledged write puts a control at 0 just if it sends the number that 0% reads as.
  claim if succeeds {
    every control: Control {
      if tank.controls.has(control)
          and @offset_of(:control(control), start, words.size) is not none {
        (tank.controls.get(control) == 0) == @sends(control, 0, start, words)
      }
    }
  }

  // A control that's written back stays exactly as it is, whatever else the write does.
  claim every control: Control {
    if @writes_back(old tank, control, start, words) {
      tank.controls.get(control) == (old tank).controls.get(control)
    }
  }

  // Writing back the heater isn't turning it up, so only a trip can then stand in the way.
  claim if @writes_back(old tank, :heater, start, words) and (old tank).trips.is_empty() {
    never fails :device_failure
  }

  command = @command(tank, start, words)

  // Modbus has no closer code for a sound request that an interlock refuses.
  tank.obey(command) catch _ { fail Exception.device_failure }
}

// With or without `fill_gaps`, a write is refused for the same reason, or makes the same change.
pub proof fn filling_keeps_writes(
  plain: RegisterMap,
  filled: RegisterMap,
  before: Tank,
  after: Tank,
  start: u16,
  words: [u16],
) {
  require filled.has_layout_of(plain)
  claim filled.refusal(before, start, words) == plain.refusal(before, start, words)
  claim filled.has_written(before, after, start, words)
    == plain.has_written(before, after, start, words)
}
