// Modbus TCP as bytes: the header of a frame, and the requests and replies inside it. Nothing here
// knows about the tank.

pub const header_size = 7

// These limits are the protocol's own.
const max_body_size = 253
const max_register_read_count = 125
const max_register_write_count = 123
const max_bit_read_count = 2000
const max_bit_write_count = 1968

// The two areas of registers, each numbered from 0. Callers can only read the input registers.
pub table RegisterArea | noun: Literal {
  holding              | "holding register"
  input                | "input register"
}

// The two areas of bits, each numbered from 0 too. Callers can only read the discrete inputs.
pub table BitArea | noun: Literal {
  coils           | "coil"
  discrete        | "discrete input"
}

pub table Exception | code: u8 {
  illegal_function  | 1
  illegal_address   | 2
  illegal_value     | 3
  device_failure    | 4
}

// A body is a function code and its data.
pub type BodySize = Int where 1 <= it <= max_body_size

pub data Header { transaction: u16, unit: u8, body_size: BodySize }

// The 16-bit number at this position, which has its high byte first.
pub spec fn word_at(bytes: [u8], at: Int) -> Int {
  256 * (bytes.get(at) else 0) + (bytes.get(at + 1) else 0)
}

// Whether the bytes from `at` to the end are just these words.
pub spec fn ends_in_words(bytes: [u8], at: Int, words: [u16]) -> Bool {
  bytes.size == at + 2 * words.size
    and every i, word in words { word == word_at(bytes, at + 2 * i) }
}

// One of the bits that are packed from `at` on, eight to a byte and lowest first.
pub spec fn bit_at(bytes: [u8], at: Int, index: Int) -> Bool {
  has_bit(bytes.get(at + index / 8) else 0, index.floor_mod(8))
}

spec fn has_bit(byte: u8, place: Int) -> Bool { 0 <= place < 8 and ((byte >> place) & 1) == 1 }

// Returns none if the bytes aren't Modbus, and then there's no telling where the next frame starts.
pub fn parse_header(bytes: [u8]) -> Header? {
  claim never panics
  claim (result is not none)
    == (bytes.size >= 7 and word_at(bytes, 2) == 0 and 2 <= word_at(bytes, 4) <= 254)
  claim if result is some(header) {
    header.transaction == word_at(bytes, 0)
      and header.body_size == word_at(bytes, 4) - 1
      and header.unit == bytes[6]
  }

  if bytes.be16(2) != 0 { return none }
  length = try bytes.be16(4)  // This counts the unit too.
  Header {
    transaction: try bytes.be16(0),
    unit: try bytes.get(6),
    body_size: try BodySize.of(Int(length) - 1),
  }
}

pub fn Header.frame_reply(self, body: [u8]) -> List<u8> {
  require body.size <= max_body_size
  claim result.size == 7 + body.size, result[7..] == body, result[6] == @unit
  claim word_at(result, 0) == @transaction,
    word_at(result, 2) == 0,
    word_at(result, 4) == body.size + 1

  var frame = List<u8>()
  frame.put_be16(@transaction)
  frame.put_be16(0)
  frame.put_be16(u16(body.size + 1))
  frame.push(@unit)
  frame.extend(body)
  frame
}

pub type RegisterReadCount = Int where 1 <= it <= max_register_read_count
pub type BitReadCount = Int where 1 <= it <= max_bit_read_count

pub type Request =
  | read_registers(area: RegisterArea, start: u16, count: RegisterReadCount)
  | write_registers(start: u16, words: List<u16>)
  | read_bits(area: BitArea, start: u16, count: BitReadCount)
  | write_bits(start: u16, bits: List<Bool>)

// Whether the body is a request for function 1 to 6, 15 or 16, in the form that Modbus gives it.
spec fn is_well_formed(body: [u8]) -> Bool {
  count = word_at(body, 3)
  match body.first() {
    some(1 | 2) => body.size == 5 and 1 <= count <= 2000
    some(3 | 4) => body.size == 5 and 1 <= count <= 125
    some(5) => body.size == 5 and word_at(body, 3) is 0xFF00 | 0
    some(6) => body.size == 5
    some(15) => 1 <= count <= 1968 and body.size == 6 + (count + 7) / 8 and body[5] == body.size - 6
    some(16) => 1 <= count <= 123 and body.size == 6 + 2 * count and body[5] == 2 * count
    else => false
  }
}

pub fn parse_request(body: [u8]) -> Request fails Exception {
  claim never panics
  claim terminates
  claim if is_well_formed(body) {
    succeeds
  } else if body.first() is some(1..=6 | 15 | 16) {
    fails :illegal_value
  } else {
    fails :illegal_function
  }

  claim if succeeds {
    match result {
      :read_registers(area, start, count) => body[0] == (if area is :holding { 3 } else { 4 })
        and start == word_at(body, 1)
        and count == word_at(body, 3)
      :write_registers(start, words) => body[0] is 6 | 16
        and start == word_at(body, 1)
        and ends_in_words(body, if body[0] == 6 { 3 } else { 6 }, words)
      :read_bits(area, start, count) => body[0] == (if area is :coils { 1 } else { 2 })
        and start == word_at(body, 1)
        and count == word_at(body, 3)
      :write_bits(start, bits) => start == word_at(body, 1)
        and if body[0] == 5 {
          bits.size == 1 and bits[0] == (word_at(body, 3) == 0xFF00)
        } else {
          body[0] == 15
            and bits.size == word_at(body, 3)
            and every i, bit in bits { bit == bit_at(body, 6, i) }
        }
    }
  }

  request = match body.first() {
    some(1) => parse_read_bits(:coils, body)
    some(2) => parse_read_bits(:discrete, body)
    some(3) => parse_read_registers(:holding, body)
    some(4) => parse_read_registers(:input, body)
    some(5) => parse_write_one_bit(body)
    some(6) => parse_write_one_register(body)
    some(15) => parse_write_many_bits(body)
    some(16) => parse_write_many_registers(body)
    else => fail Exception.illegal_function
  }

  request else fail Exception.illegal_value
}

fn parse_read_registers(area: RegisterArea, body: [u8]) -> Request? {
  if body.size != 5 { return none }
  :read_registers(area, try body.be16(1), try RegisterReadCount.of(try body.be16(3)))
}

fn parse_read_bits(area: BitArea, body: [u8]) -> Request? {
  if body.size != 5 { return none }
  :read_bits(area, try body.be16(1), try BitReadCount.of(try body.be16(3)))
}

fn parse_write_one_register(body: [u8]) -> Request? {
  if body.size != 5 { return none }
  :write_registers(try body.be16(1), [try body.be16(3)])
}

fn parse_write_many_registers(body: [u8]) -> Request? {
  count = Int(try body.be16(3))
  byte_count = try body.get(5)
  if not (1 <= count <= max_register_write_count) { return none }
  if byte_count != 2 * count or body.size != 6 + 2 * count { return none }
  :write_registers(try body.be16(1), List.filled_by(count, i => body.be16(6 + 2 * i) else never))
}

fn parse_write_one_bit(body: [u8]) -> Request? {
  value = try body.be16(3)
  if body.size != 5 or value is not 0xFF00 | 0 { return none }
  :write_bits(try body.be16(1), [value == 0xFF00])
}

fn parse_write_many_bits(body: [u8]) -> Request? {
  count = Int(try body.be16(3))
  byte_count = try body.get(5)
  if not (1 <= count <= max_bit_write_count) { return none }
  if byte_count != count.ceil_div(8) or body.size != 6 + count.ceil_div(8) { return none }
  bits = List.filled_by(count, i => ((body[6 + i / 8] >> (i % 8)) & 1) == 1)
  :write_bits(try body.be16(1), bits)
}

// Every kind of write echoes its function, its address, and then its value or count.
pub fn write_reply(request_body: [u8]) -> List<u8> {
  require request_body.size >= 5

  request_body[..5]
}

pub fn read_registers_reply(function: u8, words: [u16]) -> List<u8> {
  require words.size <= max_register_read_count
  claim ends_in_words(result, 2, words), result[0] == function, result[1] == 2 * words.size

  var body: List<u8> = [function, u8(2 * words.size)]
  for word in words { body.put_be16(word) }
  body
}

// Whether the reply has just these bits, and 0 in the spare ones of its last byte.
pub spec fn is_bits_reply(reply: [u8], function: u8, bits: [Bool]) -> Bool {
  byte_count = (bits.size + 7) / 8
  reply.size == 2 + byte_count
    and reply[0] == function
    and reply[1] == byte_count
    and every i in 0..8 * byte_count { bit_at(reply, 2, i) == (i < bits.size and bits[i]) }
}

pub fn read_bits_reply(function: u8, bits: [Bool]) -> List<u8> {
  require bits.size <= max_bit_read_count
  claim is_bits_reply(result, function, bits)

  byte_count = bits.size.ceil_div(8)
  concat([[function, u8(byte_count)], List.filled_by(byte_count, i => pack_byte(bits, 8 * i))])
}

fn pack_byte(bits: [Bool], first: Size) -> u8 {
  claim every place in 0..8 {
    has_bit(result, place) == (first + place < bits.size and bits[first + place])
  }

  var byte: u8 = 0
  for place in 0..8 {
    if bits.get(first + place) == true { byte |= 1 << place }
  }

  byte
}

pub spec fn is_exception(reply: [u8], function: u8, exception: Exception) -> Bool {
  code = match exception {
    :illegal_function => 1
    :illegal_address => 2
    :illegal_value => 3
    :device_failure => 4
  }

  reply.size == 2 and reply[0] == (function | 0x80) and reply[1] == code
}

pub fn exception_reply(function: u8, exception: Exception) -> List<u8> {
  claim is_exception(result, function, exception)

  [function | 0x80, exception.code]
}
