// What an entry's words have to hold. Only claims use these, so none of it runs.
part of encoding

// The rule for a read: these are the very words for the value, as README.md's table of an entry's
// fields describes them.
pub spec fn Encoding.shows_exact_words(self, value: Amount, words: [u16]) -> Bool {
  wanted = F64(value.units) / 1e9 * @scale + @offset
  words.size == @format.word_count and @format.is_nearest(@joined_bits(words), wanted)
}

// The rule for a write: the words are the number that the value reads as. That's looser than
// `shows_exact_words` only for a float, whose 0 and -0 are different words but one number.
pub spec fn Encoding.shows_same_number(self, value: Amount, words: [u16]) -> Bool {
  claim if @can_hold(value) and @shows_exact_words(value, words) { result }

  @can_hold(value)
    and if @format is :float32 {
      F64(F32.from_bits(u32(@joined_bits(words)))) == F64(F32(@scaled(value)))
    } else {
      @format.is_nearest(@joined_bits(words), @scaled(value))
    }
}

// The words as one unsigned number, in the entry's word order.
spec fn Encoding.joined_bits(self, words: [u16]) -> Int {
  match (words, @word_order) {
    ([high, low], :high_first) | ([low, high], :low_first) => 65_536 * high + low
    else => words.first() else 0
  }
}

// The whole number that an integer format's bits hold. The signed ones are in two's complement.
spec fn Format.integer_value(self, bits: Int) -> Int {
  if self is :int16 and bits >= 0x8000 { return bits - 0x1_0000 }
  if self is :int32 and bits >= 0x8000_0000 { return bits - 0x1_0000_0000 }
  bits
}

// Whether the bits are the nearest that the format has to the number.
spec fn Format.is_nearest(self, bits: Int, number: F64) -> Bool {
  if self is :float32 {
    return F32(number).is_finite() and bits == F32(number).bits()
  }

  number.round().to_int() is some(nearest) and nearest == @integer_value(bits)
}
