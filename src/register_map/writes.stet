// Writes a run of registers, as a whole or not at all.
part of register_map

// Whether the run is whole values, and callers may write them all.
spec fn RegisterMap.can_write(self, start: Int, count: Int) -> Bool {
  @has_whole_values(:holding, start, count) and every offset in 0..count {
    if @entries.get((:holding, start + offset)) is some(entry) { entry.point.is_writable() }
  }
}

proof fn writable_at(map: RegisterMap, start: Int, count: Int, offset: Int) {
  require map.can_write(start, count), 0 <= offset < count
  claim if map.entries.get((:holding, start + offset)) is some(entry) { entry.point.is_writable() }
}

// What a write's words from `offset` on decode to, if a value starts there and they're in range.
spec fn RegisterMap.value_at(self, tank: Tank, start: Int, words: [u16], offset: Int) -> Amount? {
  entry = try @entries.get((:holding, start + offset))
  if not (0 <= offset <= words.size - entry.size() and @is_for(tank.plant)) { return none }
  own_words = words[offset..offset + entry.size()]
  entry.encoding.decode(own_words, entry.point.top(@plant), entry.point.value(tank))
}

spec fn RegisterMap.are_in_range(self, tank: Tank, start: Int, words: [u16]) -> Bool {
  every offset in 0..words.size {
    if @entries.has((:holding, start + offset)) {
      @value_at(tank, start, words, offset) is not none
    }
  }
}

// Where the point's value starts in a write of `count` words, if the write covers it.
spec fn RegisterMap.offset_of(self, point: Point, start: Int, count: Int) -> Int? {
  address = try @written_at.get(point)
  if start <= address < start + count { address - start } else { none }
}

// Whether the write covers `reset`, and has the trip's bit there.
spec fn RegisterMap.resets(self, trip: Trip, start: Int, words: [u16]) -> Bool {
  @offset_of(:reset, start, words.size) is some(offset) and points.names_trip(words[offset], trip)
}

// Gathers all of a write's words into one command.
fn RegisterMap.command(self, tank: Tank, start: u16, words: [u16]) -> Command fails Exception {
  require @is_for(tank.plant)
  claim never panics
  claim terminates
  claim if not @can_write(start, words.size) {
    fails :illegal_address
  } else if not @are_in_range(tank, start, words) {
    fails :illegal_value
  } else {
    succeeds
  }

  // It asks for all that the words do, and for nothing else.
  claim if succeeds {
    every control: Control {
      match @offset_of(:control(control), start, words.size) {
        some(offset) => result.settings.get(control) is some(setting)
          and @value_at(tank, start, words, offset) == setting
        none => not result.settings.has(control)
      }
    }
  }

  claim if succeeds {
    every trip: Trip { result.resets.has(trip) == @resets(trip, start, words) }
  }

  slots = @slots(start, words.size)
  prove every slot in slots {
    if @can_write(start, words.size) { slot.entry.point.is_writable() }
  } by {
    writable_at(self, start, words.size, slot.offset)
  }

  if slots.any(slot => not slot.entry.point.is_writable()) { fail Exception.illegal_address }

  prove @can_write(start, words.size)
  var command = Command {}
  for at, slot in slots {
    spec done = end_of(slots, at)

    invariant every i in 0..at { @value_at(tank, start, words, slots[i].offset) is not none }
    invariant every control: Control {
      match @offset_of(:control(control), start, done) {
        some(offset) => command.settings.get(control) is some(setting)
          and @value_at(tank, start, words, offset) == setting
        none => not command.settings.has(control)
      }
    }

    invariant every trip: Trip {
      command.resets.has(trip)
        == (@offset_of(:reset, start, done) is some(offset)
          and offset < words.size
          and points.names_trip(words[offset], trip))
    }

    Entry { point, encoding } = slot.entry
    own_words = words[slot.offset..slot.offset + slot.entry.size()]
    value = encoding.decode(own_words, point.top(@plant), point.value(tank))
      else fail Exception.illegal_value
    match point {
      :control(control) => command.settings[control] = value
      :reset => command.resets = points.trips_in(own_words[0])
      :reading(_) | :trips => never
    }
  }

  command
}

// Why a write has to be refused: for its addresses, then its values, and then the interlocks.
pub spec fn RegisterMap.refusal(self, tank: Tank, start: u16, words: [u16]) -> Exception? {
  if not @can_write(start, words.size) { return :illegal_address }
  if not @are_in_range(tank, start, words) { return :illegal_value }
  if @is_for(tank.plant)
      and @command(tank, start, words) returns command
      and tank.forbids(command) {
    :device_failure
  } else {
    none
  }
}

// Whether the tank has changed by all of this write, and by nothing else.
pub spec fn RegisterMap.has_written(
  self,
  before: Tank,
  after: Tank,
  start: Int,
  words: [u16],
) -> Bool {
  controls_follow = every control: Control {
    if before.controls.has(control) and after.controls.has(control) {
      match @offset_of(:control(control), start, words.size) {
        some(offset) => @value_at(before, start, words, offset) == after.controls.get(control)
        none => after.controls.get(control) == before.controls.get(control)
      }
    }
  }

  trips_follow = every trip: Trip {
    after.trips.has(trip) == (before.trips.has(trip) and not @resets(trip, start, words))
  }

  controls_follow
    and trips_follow
    and identical(after.plant, before.plant)
    and after.liquid == before.liquid
    and after.probe == before.probe
}

// Whether the write gives the control the number that `value` reads as in its registers.
spec fn RegisterMap.sends(self, control: Control, value: Amount, start: Int, words: [u16]) -> Bool {
  @offset_of(:control(control), start, words.size) is some(offset)
    and @entries.get((:holding, start + offset)) is some(entry)
    and offset + entry.size() <= words.size
    and entry.encoding.reads_as(value, words[offset..offset + entry.size()])
}

// Whether the write gives the control what a read would show now, and that isn't 0 or 100% unless
// the control is exactly there.
spec fn RegisterMap.writes_back(
  self,
  tank: Tank,
  control: Control,
  start: Int,
  words: [u16],
) -> Bool {
  tank.controls.has(control)
    and @offset_of(:control(control), start, words.size) is some(offset)
    and @entries.get((:holding, start + offset)) is some(entry)
    and entry.shows(tank, words, offset)
    and (tank.controls.get(control) == 0 or not @sends(control, 0, start, words))
    and (tank.controls.get(control) == 100 or not @sends(control, 100, start, words))
}

// The tank obeys or refuses the write's command as a whole.
pub fn RegisterMap.write(self, edit tank: Tank, start: u16, words: [u16]) fails Exception {
  require @is_for(tank.plant)
  claim never panics
  claim if @refusal(old tank, start, words) is some(exception) {
    fails e and e == exception
  } else {
    succeeds
  }

  claim if fails { identical(tank, old tank) }
  claim if succeeds { @has_written(old tank, tank, start, words) }

  // An acknowledged write puts a control at 0 just if it sends the number that 0% reads as.
  claim if succeeds {
    every control: Control {
      if tank.controls.has(control)
          and @offset_of(:control(control), start, words.size) is not none {
        (tank.controls.get(control) == 0) == @sends(control, 0, start, words)
      }
    }
  }

  // A control that's written back stays exactly as it is, whatever else the write does.
  claim every control: Control {
    if @writes_back(old tank, control, start, words) {
      tank.controls.get(control) == (old tank).controls.get(control)
    }
  }

  // Writing back the heater isn't turning it up, so only a trip can then stand in the way.
  claim if @writes_back(old tank, :heater, start, words) and (old tank).trips.is_empty() {
    never fails :device_failure
  }

  command = @command(tank, start, words)

  // Modbus has no closer code for a sound request that an interlock refuses.
  tank.obey(command) catch _ { fail Exception.device_failure }
}

// With or without `fill_gaps`, a write is refused for the same reason, or makes the same change.
pub proof fn filling_keeps_writes(
  plain: RegisterMap,
  filled: RegisterMap,
  before: Tank,
  after: Tank,
  start: u16,
  words: [u16],
) {
  require filled.has_layout_of(plain)
  claim filled.refusal(before, start, words) == plain.refusal(before, start, words)
  claim filled.has_written(before, after, start, words)
    == plain.has_written(before, after, start, words)
}
