import ./units { Percent }
import ./wire { float_words }

fn words(list: [u16]) -> List<u16>? { copy list }

test "known values have known registers, both ways" {
  cases: List<(Encoding, Amount, List<u16>)> = [
    (Encoding { format: :uint16, scale: 10 }, 12.3, [123]),
    (Encoding { format: :uint16, scale: 160, offset: 4000 }, 50, [12_000]),
    (Encoding { format: :uint16, scale: -1, offset: 100 }, 30, [70]),
    (Encoding { format: :int16, offset: -50, word_order: :low_first }, 48, [0xFFFE]),
    (Encoding { format: :uint32, scale: 1000 }, 74.565, [0x0001, 0x2345]),
    (Encoding { format: :uint32, scale: 1000, word_order: :low_first }, 74.565, [0x2345, 0x0001]),
    (Encoding { format: :int32, scale: -1000 }, 65.538, [0xFFFE, 0xFFFE]),
    (Encoding { format: :float32 }, 32.0078125, [0x4200, 0x0800]),
    (Encoding { format: :float32, word_order: :low_first }, 1.5, [0x0000, 0x3FC0]),
  ]
  for (encoding, value, registers) in cases {
    expect encoding.encode(value) == registers
    expect encoding.decode(registers, 100, current: 0) == value
  }
}

test "a reading is rounded to the nearest count" {
  expect Encoding { format: :uint16 }.encode(2.499) == words([2])
  expect Encoding { format: :uint16 }.encode(2.5) == words([3])
}

test "each integer type holds its lowest and highest count, and nothing past them" {
  cases: List<(Format, F64, F64, List<u16>, List<u16>)> = [
    (:uint16, 0, 65_535, [0], [0xFFFF]),
    (:int16, -32_768, 32_767, [0x8000], [0x7FFF]),
    (:uint32, 0, 4_294_967_295, [0, 0], [0xFFFF, 0xFFFF]),
    (:int32, -2_147_483_648, 2_147_483_647, [0x8000, 0], [0x7FFF, 0xFFFF]),
  ]
  for (format, lowest, highest, low_words, high_words) in cases {
    expect Encoding { format, offset: lowest - 0.49 }.encode(0) == low_words
    expect Encoding { format, offset: lowest - 0.5 }.encode(0) is none
    expect Encoding { format, offset: highest + 0.49 }.encode(0) == high_words
    expect Encoding { format, offset: highest + 0.5 }.encode(0) is none
  }
}

test "what's out of range or not a number doesn't decode" {
  expect Encoding { format: :uint16, scale: 10 }.decode([1001], 100, current: 0) is none
  expect Encoding { format: :int16 }.decode([0xFFFF], 100, current: 0) is none

  // These are NaN, infinity, a huge float, -1 and 101.
  high: u16 = each(0x7FC0, 0x7F80, 0x7F7F, 0xBF80, 0x42CA)
  expect Encoding { format: :float32 }.decode([high, 0], 100, current: 0) is none
}

test "a float that would be kept as 0 has to be the number that 0 reads as" {
  plain = Encoding { format: :float32 }
  shifted = Encoding { format: :float32, scale: 10_000, offset: 4 }
  cases: List<(Encoding, F32, Amount?)> = [
    (plain, 0.0, 0),
    (plain, -0.0, 0),
    (plain, 4e-10, none),
    (plain, -4e-10, none),
    (plain, 6e-10, 0.000_000_001),
    (Encoding { format: :float32, scale: -1, offset: -0.0 }, 0.0, 0),  // Here 0 reads as -0.
    (shifted, 4.0, 0),
    (shifted, 4.000_001, none),
    (shifted, 3.999_999, none),
    (shifted, 4.000_01, 0.000_000_001),
    (Encoding { format: :float32, offset: -50 }, 1e-40, 50),
  ]
  for (encoding, number, value) in cases {
    expect encoding.decode(float_words(number), 100, current: 100) == value
  }
}

test "even the finest integer's first count is above 0" {
  encoding = Encoding { format: :uint32, scale: 42_949_672.95, offset: 0.49 }
  expect encoding.can_show(100) and encoding.decode([0, 1], 100, current: 0) == 0.000_000_012
}

test "the ends of the range write back exactly, even when they're rounded" {
  encoding = Encoding { format: each(Format.all), scale: 2.5551, offset: each(0.4, 0.6) }
  end: Amount = each(0, 100)
  expect encoding.decode(encoding.encode(end) else panic("it fits"), 100, current: 0) == end
}

test "a value that reads as -0 reads as 0, so writing it back means off" {
  encoding = Encoding { format: :float32, scale: -1e-40 }
  expect encoding.encode(0) == words([0, 0]) and encoding.encode(0.000_001) == words([0x8000, 0])
  expect encoding.decode([0x8000, 0], 100, current: 0.000_001) == 0
}

test "an encoding can show a range only if both ends fit and differ" {
  expect Encoding { format: :uint16, scale: 655.35 }.can_show(100)
  expect not Encoding { format: :uint16, scale: 655.36 }.can_show(100)
  expect not Encoding { format: :int16, scale: 327.68 }.can_show(100)
  expect not Encoding { format: :uint32, offset: -1 }.can_show(100)
  expect not Encoding { format: :float32, scale: 1e38 }.can_show(100)
  expect not Encoding { format: each(Format.all), scale: each(0.0, -0.0), offset: -0.0 }.can_show(
    100
  )
}

test "a float that only runs from 0 to -0 can't show a range" {
  expect not Encoding { format: :float32, scale: -1e-60 }.can_show(100)
  expect not Encoding { format: :float32, scale: 1e-60, offset: -1e-59 }.can_show(100)
}

test "what fits at its ends fits between them" (encoding: Encoding, value: Percent) {
  if encoding.can_show(100) { expect encoding.encode(value) is not none }
}

test "whatever is read can be written back, and then reads the same" (
  format: Format,
  word_order: WordOrder,
  scale: i16,
  offset: i16,
  value: Percent,
) {
  encoding = Encoding { format, word_order, scale: F64(scale) / 100, offset: F64(offset) / 10 }
  if not encoding.can_show(100) { return }
  shown = encoding.encode(value) else panic("it fits")
  expect encoding.encode(encoding.decode(shown, 100, current: 0) else panic("it was refused"))
    == shown
}

test "so can floats whose steps are near the last decimal place" {
  encoding = Encoding { format: :float32, scale: each(0.07, 3.0, 276.48) }
  for billionths in 1..40_000_000 by 1013 {
    shown = encoding.encode(Amount.units(billionths)) else panic("it fits")
    expect encoding.encode(encoding.decode(shown, 100, current: 0) else panic("it was refused"))
      == shown
  }
}
