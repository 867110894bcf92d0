// The map file: its shape, and how its rows become a register map and a bit map.
import json { Json }
import ./bit_map { BitEntry, BitMap, BitProblem, OnPercent }
import ./bit_points { BitPoint }
import ./device_map { DeviceMap }
import ./encoding { Encoding, Format, WordOrder }
import ./modbus { RegisterArea, BitArea }
import ./plant { Plant }
import ./points { Point, Reading }
import ./register_map { RegisterEntry, Problem, RegisterMap }
import ./switches { Switch }
import ./units { Amount }

pub data RegisterRow {
  address: u16,
  point: Text,
  format: Format,
  scale: F64 = 1,
  offset: F64 = 0,
  word_order: WordOrder = :high_first,
}

RegisterRow is Json { format as "type" }

pub data BitRow is Json {
  address: u16,
  point: Text,
  on: Amount? = none,
  on_at: Amount? = none,
  off_at: Amount? = none,
}

pub data MapFile is Json {
  plant: Plant,
  fill_gaps: Bool = false,
  holding: List<RegisterRow> = [],
  input: List<RegisterRow> = [],
  coils: List<BitRow> = [],
  discrete: List<BitRow> = [],
}

pub fn MapFile.device_map(self) -> DeviceMap fails BadRow | BadBitRow {
  claim never panics

  DeviceMap { registers: @register_map(), bits: @bit_map() }
}

pub data BadRow { area: RegisterArea, address: u16, point: Text, problem: Problem }

pub BadRow is Shown {
  fn text(self) -> LogLine {
    "{@area} register {@address}, {@point}: {@problem.explanation}"
  }
}

// Whether the map has an entry at the row's address that's just what the row says.
spec fn RegisterRow.is_held_by(self, map: RegisterMap, area: RegisterArea) -> Bool {
  map.entries.get((area, Int(@address))) is some(entry)
    and entry.point.is_called(@point, map.plant)
    and entry.encoding.format == @format
    and entry.encoding.word_order == @word_order
    and identical(entry.encoding.scale, @scale)
    and identical(entry.encoding.offset, @offset)
}

fn MapFile.register_map(self) -> RegisterMap fails BadRow {
  claim never panics
  claim if succeeds { identical(result.plant, Frozen.of(@plant)) }
  claim if succeeds { result.fills_gaps == @fill_gaps }

  // Every row is in the map, and nothing else is.
  claim if succeeds {
    (every row in @holding { row.is_held_by(result, :holding) })
      and (every row in @input { row.is_held_by(result, :input) })
  }

  claim if succeeds {
    every (area, address), _ in result.entries {
      if area is :holding {
        any row in @holding { row.address == address }
      } else {
        any row in @input { row.address == address }
      }
    }
  }

  var map = RegisterMap(@plant, @fill_gaps)
  add_rows(edit map, :holding, @holding)
  add_rows(edit map, :input, @input)
  map
}

fn add_rows(edit map: RegisterMap, area: RegisterArea, rows: [RegisterRow]) fails BadRow {
  claim identical(map.plant, old map.plant), map.fills_gaps == old map.fills_gaps
  claim if succeeds {
    every row in rows { row.is_held_by(map, area) }
  }

  claim every key, entry in old map.entries { identical(map.entries.get(key), some(entry)) }
  claim every key, _ in map.entries {
    (old map.entries).has(key) or any row in rows { key == (area, Int(row.address)) }
  }

  for row in rows {
    invariant every key, entry in old map.entries { identical(map.entries.get(key), some(entry)) }

    map.add(area, row.address, row.entry(map.plant)) catch problem {
      fail BadRow { area, address: row.address, point: row.point, problem }
    }
  }
}

fn RegisterRow.entry(self, plant: Plant) -> RegisterEntry fails Problem {
  RegisterEntry {
    point: Point.named(@point, plant) else fail Problem.unknown_point,
    encoding: Encoding { format: @format, scale: @scale, offset: @offset, word_order: @word_order },
  }
}

pub data BadBitRow { area: BitArea, address: u16, point: Text, problem: BitProblem }

pub BadBitRow is Shown {
  fn text(self) -> LogLine {
    kind: Literal = if @area is :coils { "coil" } else { "discrete input" }
    "{kind} {@address}, {@point}: {@problem.explanation}"
  }
}

// Whether the entry is just what the row says.
spec fn BitRow.describes(self, entry: BitEntry, plant: Plant) -> Bool {
  entry.point.is_called(@point, plant) and entry.on == (@on else 100) and match entry.point {
    :switch(switch) => @on_at == switch.on_at and @off_at == switch.off_at
    else => @on_at is none and @off_at is none
  }
}

// Whether the row's `on` and marks have a use on this point, and are in range.
spec fn BitRow.suits(self, point: BitPoint, area: BitArea, plant: Plant) -> Bool {
  on_suits = if @on is some(on) { area is :coils and point is :control(_) and 0 < on <= 100 }
  on_suits
    and if point is :switch(switch) {
      top = Point.reading(switch.reading).top(plant)
      0 <= switch.on_at <= top and 0 <= switch.off_at <= top
    }
}

spec fn BitRow.is_held_by(self, map: BitMap, area: BitArea) -> Bool {
  map.entries.get((area, Int(@address))) is some(entry)
    and @describes(entry, map.plant)
    and @suits(entry.point, area, map.plant)
}

fn MapFile.bit_map(self) -> BitMap fails BadBitRow {
  claim never panics
  claim if succeeds { identical(result.plant, Frozen.of(@plant)) }
  claim if succeeds { result.fills_gaps == @fill_gaps }

  // Every row is in the map, and nothing else is.
  claim if succeeds {
    (every row in @coils { row.is_held_by(result, :coils) })
      and (every row in @discrete { row.is_held_by(result, :discrete) })
  }

  claim if succeeds {
    every (area, address), _ in result.entries {
      if area is :coils {
        any row in @coils { row.address == address }
      } else {
        any row in @discrete { row.address == address }
      }
    }
  }

  var map = BitMap(@plant, @fill_gaps)
  add_bit_rows(edit map, :coils, @coils)
  add_bit_rows(edit map, :discrete, @discrete)
  map
}

fn add_bit_rows(edit map: BitMap, area: BitArea, rows: [BitRow]) fails BadBitRow {
  claim identical(map.plant, old map.plant), map.fills_gaps == old map.fills_gaps
  claim if succeeds {
    every row in rows { row.is_held_by(map, area) }
  }

  claim every key, entry in old map.entries { map.entries.get(key) == entry }
  claim every key, _ in map.entries {
    (old map.entries).has(key) or any row in rows { key == (area, Int(row.address)) }
  }

  for row in rows {
    map.add(area, row.address, row.entry(area, map.plant)) catch problem {
      fail BadBitRow { area, address: row.address, point: row.point, problem }
    }
  }
}

fn BitRow.entry(self, area: BitArea, plant: Plant) -> BitEntry fails BitProblem {
  claim if succeeds {
    @describes(result, plant) and @suits(result.point, area, plant)
  }

  claim if fails {
    every entry: BitEntry {
      not (@describes(entry, plant) and @suits(entry.point, area, plant))
    }
  }

  point = @bit_point(plant)
  on = @on else return BitEntry { point }
  if area is not :coils or point is not :control(_) { fail BitProblem.on_is_unused }
  BitEntry { point, on: OnPercent.of(on) else fail BitProblem.on_out_of_range }
}

fn BitRow.bit_point(self, plant: Plant) -> BitPoint fails BitProblem {
  if Reading.from_name(@point) is some(reading) { return :switch(@switch(reading, plant)) }
  point = BitPoint.named(@point, plant) else fail BitProblem.unknown_point
  if @on_at is not none or @off_at is not none { fail BitProblem.mark_is_unused }
  point
}

fn BitRow.switch(self, reading: Reading, plant: Plant) -> Switch fails BitProblem {
  on_at = @on_at else fail BitProblem.mark_is_missing
  off_at = @off_at else fail BitProblem.mark_is_missing
  top = Point.reading(reading).top(plant)
  if not (0 <= on_at <= top and 0 <= off_at <= top) { fail BitProblem.mark_out_of_range }
  if on_at == off_at { fail BitProblem.marks_are_equal }
  Switch { reading, on_at, off_at }
}
