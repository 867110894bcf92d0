// How a number is held in one or two registers: its type, its scaling and its word order.
//
// This file does the work. Its claims are worded in the terms of encoding/rules.stet.
part encoding/lemmas, encoding/rules

import ./units { Amount }

pub table Format | word_count: Int {
  uint16         | 1
  int16          | 1
  uint32         | 2
  int32          | 2
  float32        | 2
}

// Which half of a 32-bit value has the lower address.
pub type WordOrder = high_first | low_first

// The registers hold `value * scale + offset`.
pub data Encoding {
  format: Format,
  scale: F64 = 1,
  offset: F64 = 0,
  word_order: WordOrder = :high_first,
}

pub fn Encoding.is_plain_word(self) -> Bool { @format is :uint16 and @scale == 1 and @offset == 0 }

// Returns none if the scaled value doesn't fit the format.
pub fn Encoding.encode(self, value: Amount) -> List<u16>? {
  claim if result is some(words) { words.size == @format.word_count }
  claim if result is some(words) { @shows_exact_words(value, words) }
  claim (result is not none) == @can_hold(value)
  claim never panics

  if not @can_hold(value) { return none }
  bits = @format.to_bits(@scaled(value))
  high = u16(bits >> 16)
  low = u16.wrap(bits)
  if @format.word_count == 1 { return [low] }
  match @word_order {
    :high_first => [high, low]
    :low_first => [low, high]
  }
}

pub fn Encoding.can_hold(self, value: Amount) -> Bool { @format.can_hold(@scaled(value)) }

// Whether every value from 0 to `top` fits, and the two ends can be told apart. Scaling keeps
// numbers in order, so only the ends need trying.
pub fn Encoding.can_show(self, top: Amount) -> Bool {
  require 0 <= top <= 1_000_000
  claim if result { @encode(0) != @encode(top) }
  claim if @format is not :float32 and @encode(0) is some(low) and @encode(top) is some(high) {
    result == (low != high)
  }

  claim if result {
    every value: Amount {
      if 0 <= value <= top { @can_hold(value) }
    }
  }

  prove every value: Amount {
    if 0 <= value <= top and @can_hold(0) and @can_hold(top) { @can_hold(value) }
  } by {
    holds_all_between(self, top, value)
  }

  @can_hold(0) and @can_hold(top) and @value_to_number(0) != @value_to_number(top)
}

// What writing the words asks of a point that's now at `current`. That's a value from 0 to `top`,
// or none if they're out of range.
pub fn Encoding.decode(self, words: [u16], top: Amount, current: Amount) -> Amount? {
  require words.size == @format.word_count, 0 <= current <= top
  claim if result is some(value) { 0 <= value <= top }
  claim never panics
  claim if @shows_same_number(0, words) { result == 0 }
  claim if @shows_same_number(top, words) and not @shows_same_number(0, words) { result == top }

  spec is_end = @shows_same_number(0, words) or @shows_same_number(top, words)
  claim if @shows_same_number(current, words) and not is_end { result == current }

  // Any other number is scaled back to the nearest billionth, which must be in range and not 0.
  claim if not @shows_same_number(current, words) and not is_end {
    number = @format.from_bits(u32(@joined_bits(words)))
    match ((number - @offset) / @scale * 1e9).round_half_even().to_int() {
      some(billionths) if 0 < billionths <= top.units => result == Amount.units(billionths)
      else => result is none
    }
  }

  // A value may be rounded in its registers, and writing it back mustn't move it. The ends come
  // first, so that what "off" reads as always means off, and not slightly on or out of range.
  for known in [0, top, current] {
    if @numbers_match(known, words) { return known }
  }

  billionths = (@words_to_number(words) - @offset) / @scale * 1e9
  value = Amount.units(try billionths.round_half_even().to_int())

  // No other number may round to 0. A round float does when its words are swapped.
  if 0 < value <= top { value } else { none }
}

// It compares numbers and not words, so that a float's 0 matches its -0.
fn Encoding.numbers_match(self, value: Amount, words: [u16]) -> Bool {
  require words.size == @format.word_count
  claim result == @shows_same_number(value, words)

  @can_hold(value) and @value_to_number(value) == @words_to_number(words)
}

fn Encoding.scaled(self, value: Amount) -> F64 { units.float(value) * @scale + @offset }

// The number that a caller would read for the value, once it's scaled and rounded.
fn Encoding.value_to_number(self, value: Amount) -> F64 {
  @format.from_bits(@format.to_bits(@scaled(value)))
}

// The number that a caller sent, still scaled.
fn Encoding.words_to_number(self, words: [u16]) -> F64 {
  require words.size == @format.word_count
  claim identical(result, @format.from_bits(u32(@joined_bits(words))))

  @format.from_bits(match (words, @word_order) {
    ([high, low], :high_first) | ([low, high], :low_first) => (u32(high) << 16) | u32(low)
    else => u32(words[0])
  })
}

// Whether the number is in the format's range once it's rounded. Halves round away from 0.
fn Format.can_hold(self, number: F64) -> Bool {
  match self {
    :uint16 => -0.5 < number < 65_535.5
    :int16 => -32_768.5 < number < 32_767.5
    :uint32 => -0.5 < number < 4_294_967_295.5
    :int32 => -2_147_483_648.5 < number < 2_147_483_647.5
    :float32 => F32(number).is_finite()
  }
}

fn Format.to_bits(self, number: F64) -> u32 {
  require @can_hold(number)
  claim @is_nearest(result, number), @word_count == 2 or result <= 0xFFFF

  if self is :float32 { return F32(number).bits() }
  count = number.round().to_int() else never
  prove if self is :uint16 { 0 <= count <= 0xFFFF }
  prove if self is :int16 { -0x8000 <= count <= 0x7FFF }
  prove if self is :uint32 { 0 <= count <= 0xFFFF_FFFF }
  prove if self is :int32 { -0x8000_0000 <= count <= 0x7FFF_FFFF }
  if @word_count == 1 { u32(u16.wrap(count)) } else { u32.wrap(count) }
}

fn Format.from_bits(self, bits: u32) -> F64 {
  require @word_count == 2 or bits <= 0xFFFF
  claim identical(
    result,
    if self is :float32 { F64(F32.from_bits(bits)) } else { F64(@integer_value(bits)) },
  )

  match self {
    :uint16 | :uint32 => F64(bits)
    :int16 => F64(i16.wrap(bits))
    :int32 => F64(i32.wrap(bits))
    :float32 => F64(F32.from_bits(bits))
  }
}
