// How tests turn numbers into registers or hex, and back. None of it uses the code under test.
import codec

pub fn join_words(high: u16, low: u16) -> u32 { (u32(high) << 16) | u32(low) }

pub fn float_of(high: u16, low: u16) -> F64 { F64(F32.from_bits(join_words(high, low))) }

// The high word comes first.
pub fn float_words(number: F32) -> List<u16> { [u16(number.bits() >> 16), u16.wrap(number.bits())] }

pub fn word_bytes(words: [u16]) -> List<u8> {
  var bytes = List<u8>()
  for word in words { bytes.put_be16(word) }
  bytes
}

// The registers in the body of a reply to a read.
pub fn reply_words(reply: [u8]) -> List<u16> {
  expect reply[1] == reply.size - 2
  reply[2..].chunks(2).map(pair => pair.be16(0) else panic("half of a register"))
}

// Spaces are ignored.
pub fn from_hex(digits: Str) -> List<u8> {
  codec.from_hex(digits.replace(" ", "")) else panic("{digits} isn't hex")
}

pub fn words_hex(words: [u16]) -> Text { codec.hex(word_bytes(words)) }
