// How a number is held in one or two registers: its type, its scaling and its word order.
import ./units { Amount }

pub table Format | word_count: Int {
  uint16         | 1
  int16          | 1
  uint32         | 2
  int32          | 2
  float32        | 2
}

// Which half of a 32-bit value has the lower address.
pub type WordOrder = high_first | low_first

// The registers hold `value * scale + offset`.
pub data Encoding {
  format: Format,
  scale: F64 = 1,
  offset: F64 = 0,
  word_order: WordOrder = :high_first,
}

// Returns none if the scaled value doesn't fit the format.
pub fn Encoding.encode(self, value: Amount) -> List<u16>? {
  claim if result is some(words) { words.size == @format.word_count }

  bits = try @format.to_bits(units.float(value) * @scale + @offset)
  high = u16(bits >> 16)
  low = u16.wrap(bits)
  if @format.word_count == 1 { return [low] }
  match @word_order {
    :high_first => [high, low]
    :low_first => [low, high]
  }
}

// Whether every value from 0 to `top` fits, and the two ends can be told apart. Scaling keeps
// numbers in order, so only the ends need trying.
pub fn Encoding.can_show(self, top: Amount) -> Bool {
  @encode(0) is some(low) and @encode(top) is some(high) and low != high
}

// Returns none unless the words stand for a value from 0 to `top`.
pub fn Encoding.decode(self, words: [u16], top: Amount) -> Amount? {
  require words.size == @format.word_count, top >= 0
  claim if result is some(value) { 0 <= value <= top }

  // An end of the range may be rounded in its registers. Writing back what "off" reads as still has
  // to mean off, and not slightly on or out of range.
  for end in [0, top] {
    if @encode(end) is some(shown) and shown == words { return end }
  }

  bits = match (words, @word_order) {
    ([high, low], :high_first) | ([low, high], :low_first) => (u32(high) << 16) | u32(low)
    else => u32(words[0])
  }

  value = try Amount.from_float((@format.from_bits(bits) - @offset) / @scale, :half_even)
  if 0 <= value <= top { value } else { none }
}

fn Format.to_bits(self, number: F64) -> u32? {
  match self {
    :uint16 => u32(try number.round().to_int(0, 0xFFFF))
    :int16 => u32(u16.wrap(try number.round().to_int(-0x8000, 0x7FFF)))
    :uint32 => u32(try number.round().to_int(0, 0xFFFF_FFFF))
    :int32 => u32.wrap(try number.round().to_int(-0x8000_0000, 0x7FFF_FFFF))
    :float32 => if F32(number).is_finite() { F32(number).bits() } else { none }
  }
}

fn Format.from_bits(self, bits: u32) -> F64 {
  match self {
    :uint16 | :uint32 => F64(bits)
    :int16 => F64(i16.wrap(bits))
    :int32 => F64(i32.wrap(bits))
    :float32 => F64(F32.from_bits(bits))
  }
}
