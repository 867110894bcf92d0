// The map file: its shape, and the checks that turn it into a register map.
import json { Json }
import ./encoding { Encoding, Format, WordOrder }
import ./modbus { Area }
import ./plant { Plant }
import ./points { Point }
import ./register_map { Entry, RegisterMap }

pub data Row {
  address: u16,
  point: Text,
  format: Format,
  scale: F64 = 1,
  offset: F64 = 0,
  word_order: WordOrder = :high_first,
}

Row is Json { format as "type" }

pub data MapFile is Json { plant: Plant, holding: List<Row> = [], input: List<Row> = [] }

pub table Problem | explanation: Literal {
  unknown_point   | "there's no such point"
  bits_are_scaled | "it holds bits, so it must be a uint16 with no scale or offset"
  cannot_show     | "with this scale and offset, the type can't show the point's whole range"
  past_the_end    | "its second register would be past 65535"
  overlap         | "it shares a register with an earlier entry"
  reset_is_input  | "it has to be a holding register, since it's only for writing"
  written_twice   | "an earlier holding register already writes this point"
}

pub data BadRow { area: Area, address: u16, point: Text, problem: Problem }

pub BadRow is Shown {
  fn text(self) -> LogLine {
    "{@area} register {@address}, {@point}: {@problem.explanation}"
  }
}

pub fn MapFile.register_map(self) -> RegisterMap fails BadRow {
  var builder = Builder {}
  for (area, rows) in [(Area.holding, @holding[..]), (Area.input, @input[..])] {
    for row in rows {
      builder.add(@plant, area, row) catch problem {
        fail BadRow { area, address: row.address, point: row.point, problem }
      }
    }
  }

  RegisterMap { entries: take builder.entries }
}

type Builder {
  entries: Map<(Area, Int), Entry> = Map(),
  used_registers: Set<(Area, Int)> = Set(),
  written_points: Set<Point> = Set(),
}

fn Builder.add(edit self, plant: Plant, area: Area, row: Row) fails Problem {
  entry = row.entry(plant)
  for address in Int(row.address)..row.address + entry.size() {
    if address > 0xFFFF { fail Problem.past_the_end }
    if not @used_registers.add((area, address)) { fail Problem.overlap }
  }

  if area is :input and entry.point is :reset { fail Problem.reset_is_input }

  // One write could give such a point two values, and then couldn't take effect completely.
  if area is :holding and entry.point.is_writable() and not @written_points.add(entry.point) {
    fail Problem.written_twice
  }

  @entries[(area, Int(row.address))] = entry
}

fn Row.entry(self, plant: Plant) -> Entry fails Problem {
  point = Point.named(@point, plant) else fail Problem.unknown_point
  is_plain_word = @format is :uint16 and @scale == 1 and @offset == 0
  if point is :trips | :reset and not is_plain_word { fail Problem.bits_are_scaled }

  encoding = Encoding { format: @format, scale: @scale, offset: @offset, word_order: @word_order }
  if not encoding.can_show(point.top(plant)) { fail Problem.cannot_show }
  Entry { point, encoding }
}
