// The map file: its shape, and how its rows become a DeviceMap.
import json { Json }
import ./bit_map { BitEntry, BitMap, OnPercent }
import ./bit_points { BitPoint }
import ./device_map { DeviceMap }
import ./encoding { Encoding, Format, WordOrder }
import ./modbus { RegisterArea, BitArea }
import ./plant { Plant }
import ./points { Point, Reading }
import ./problems { Problem }
import ./register_map { RegisterEntry, RegisterMap }
import ./switches { Switch }
import ./units { Amount }

pub data RegisterRow {
  address: u16,
  point: Text,
  format: Format,
  scale: F64 = 1,
  offset: F64 = 0,
  word_order: WordOrder = :high_first,
}

RegisterRow is Json { format as "type" }

pub data BitRow is Json {
  address: u16,
  point: Text,
  on: Amount? = none,
  on_at: Amount? = none,
  off_at: Amount? = none,
}

pub data MapFile is Json {
  plant: Plant,
  fill_gaps: Bool = false,
  holding: List<RegisterRow> = [],
  input: List<RegisterRow> = [],
  coils: List<BitRow> = [],
  discrete: List<BitRow> = [],
}

// A row of any list that's refused. `kind` is what that list holds, such as "coil".
pub data BadRow { kind: Literal, address: u16, point: Text, problem: Problem }

pub BadRow is Shown {
  fn text(self) -> LogLine { "{@kind} {@address}, {@point}: {@problem.explanation}" }
}

// It fails with the first bad row.
pub fn MapFile.device_map(self) -> DeviceMap fails BadRow {
  claim never panics
  claim if succeeds {
    identical(result.registers.plant, Frozen.of(@plant))
      and identical(result.bits.plant, Frozen.of(@plant))
      and result.registers.fills_gaps == @fill_gaps
      and result.bits.fills_gaps == @fill_gaps
  }

  // Every row is in the map, and nothing else is.
  claim if succeeds {
    has_just_registers(result.registers, @holding, @input)
      and has_just_bits(result.bits, @coils, @discrete)
  }

  var registers = RegisterMap(@plant, @fill_gaps)
  for at, row in @holding {
    invariant has_just_registers(registers, @holding[..at], [])

    row.add_to(edit registers, :holding)
  }

  for at, row in @input {
    invariant has_just_registers(registers, @holding, @input[..at])

    row.add_to(edit registers, :input)
  }

  var bits = BitMap(@plant, @fill_gaps)
  for at, row in @coils {
    invariant has_just_bits(bits, @coils[..at], [])

    row.add_to(edit bits, :coils)
  }

  for at, row in @discrete {
    invariant has_just_bits(bits, @coils, @discrete[..at])

    row.add_to(edit bits, :discrete)
  }

  DeviceMap { registers, bits }
}

spec fn has_just_registers(map: RegisterMap, holding: [RegisterRow], input: [RegisterRow]) -> Bool {
  (every row in holding { row.is_held_by(map, :holding) })
    and (every row in input { row.is_held_by(map, :input) })
    and every (area, address), _ in map.entries {
      match area {
        :holding => any row in holding { row.address == address }
        :input => any row in input { row.address == address }
      }
    }
}

spec fn has_just_bits(map: BitMap, coils: [BitRow], discrete: [BitRow]) -> Bool {
  (every row in coils { row.is_held_by(map, :coils) })
    and (every row in discrete { row.is_held_by(map, :discrete) })
    and every (area, address), _ in map.entries {
      match area {
        :coils => any row in coils { row.address == address }
        :discrete => any row in discrete { row.address == address }
      }
    }
}

// Whether the map has an entry at the row's address that's just what the row says.
spec fn RegisterRow.is_held_by(self, map: RegisterMap, area: RegisterArea) -> Bool {
  map.entries.get((area, Int(@address))) is some(entry)
    and entry.point.is_called(@point, map.plant)
    and entry.encoding.format == @format
    and entry.encoding.word_order == @word_order
    and identical(entry.encoding.scale, @scale)
    and identical(entry.encoding.offset, @offset)
}

fn RegisterRow.add_to(self, edit map: RegisterMap, area: RegisterArea) fails BadRow {
  map.add(area, @address, @entry(map.plant)) catch problem {
    fail BadRow { kind: area.noun, address: @address, point: @point, problem }
  }
}

fn RegisterRow.entry(self, plant: Plant) -> RegisterEntry fails Problem {
  RegisterEntry {
    point: Point.named(@point, plant) else fail Problem.unknown_register_point,
    encoding: Encoding { format: @format, scale: @scale, offset: @offset, word_order: @word_order },
  }
}

// Whether the entry is just what the row says.
spec fn BitRow.describes(self, entry: BitEntry, plant: Plant) -> Bool {
  entry.point.is_called(@point, plant) and entry.on == (@on else 100) and match entry.point {
    :switch(switch) => @on_at == switch.on_at and @off_at == switch.off_at
    else => @on_at is none and @off_at is none
  }
}

// Whether the row's `on` and marks have a use on this point, and are in range.
spec fn BitRow.suits(self, point: BitPoint, area: BitArea, plant: Plant) -> Bool {
  on_suits = if @on is some(on) { area is :coils and point is :control(_) and 0 < on <= 100 }
  on_suits
    and if point is :switch(switch) {
      top = Point.reading(switch.reading).top(plant)
      0 <= switch.on_at <= top and 0 <= switch.off_at <= top
    }
}

spec fn BitRow.is_held_by(self, map: BitMap, area: BitArea) -> Bool {
  map.entries.get((area, Int(@address))) is some(entry)
    and @describes(entry, map.plant)
    and @suits(entry.point, area, map.plant)
}

fn BitRow.add_to(self, edit map: BitMap, area: BitArea) fails BadRow {
  map.add(area, @address, @entry(area, map.plant)) catch problem {
    fail BadRow { kind: area.noun, address: @address, point: @point, problem }
  }
}

fn BitRow.entry(self, area: BitArea, plant: Plant) -> BitEntry fails Problem {
  claim if succeeds {
    @describes(result, plant) and @suits(result.point, area, plant)
  }

  claim if fails {
    every entry: BitEntry {
      not (@describes(entry, plant) and @suits(entry.point, area, plant))
    }
  }

  point = @bit_point(plant)
  on = @on else return BitEntry { point }
  if area is not :coils or point is not :control(_) { fail Problem.on_is_unused }
  BitEntry { point, on: OnPercent.of(on) else fail Problem.on_out_of_range }
}

fn BitRow.bit_point(self, plant: Plant) -> BitPoint fails Problem {
  if Reading.from_name(@point) is some(reading) { return :switch(@switch(reading, plant)) }
  point = BitPoint.named(@point, plant) else fail Problem.unknown_bit_point
  if @on_at is not none or @off_at is not none { fail Problem.mark_is_unused }
  point
}

fn BitRow.switch(self, reading: Reading, plant: Plant) -> Switch fails Problem {
  on_at = @on_at else fail Problem.mark_is_missing
  off_at = @off_at else fail Problem.mark_is_missing
  top = Point.reading(reading).top(plant)
  if not (0 <= on_at <= top and 0 <= off_at <= top) { fail Problem.mark_out_of_range }
  if on_at == off_at { fail Problem.marks_are_equal }
  Switch { reading, on_at, off_at }
}
