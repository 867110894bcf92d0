// The map file: its shape, and how its rows become a register map.
import json { Json }
import ./encoding { Encoding, Format, WordOrder }
import ./modbus { Area }
import ./plant { Plant }
import ./points { Point }
import ./register_map { Entry, Problem, RegisterMap }

pub data Row {
  address: u16,
  point: Text,
  format: Format,
  scale: F64 = 1,
  offset: F64 = 0,
  word_order: WordOrder = :high_first,
}

Row is Json { format as "type" }

pub data MapFile is Json { plant: Plant, holding: List<Row> = [], input: List<Row> = [] }

pub data BadRow { area: Area, address: u16, point: Text, problem: Problem }

pub BadRow is Shown {
  fn text(self) -> LogLine {
    "{@area} register {@address}, {@point}: {@problem.explanation}"
  }
}

pub fn MapFile.register_map(self) -> RegisterMap fails BadRow {
  var map = RegisterMap(@plant)
  for (area, rows) in [(Area.holding, @holding[..]), (Area.input, @input[..])] {
    for row in rows {
      map.add(area, row.address, row.entry(@plant)) catch problem {
        fail BadRow { area, address: row.address, point: row.point, problem }
      }
    }
  }

  map
}

fn Row.entry(self, plant: Plant) -> Entry fails Problem {
  Entry {
    point: Point.named(@point, plant) else fail Problem.unknown_point,
    encoding: Encoding { format: @format, scale: @scale, offset: @offset, word_order: @word_order },
  }
}
