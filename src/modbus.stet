// Modbus TCP as bytes: the header of a frame, and the requests and replies inside it. Nothing here
// knows about the tank.

pub const header_size = 7

// These limits are the protocol's own.
const max_body_size = 253
const max_read_count = 125
const max_write_count = 123

// The two areas of registers, each numbered from 0. Callers can only read the input registers.
pub type Area = holding | input

pub table Exception | code: u8 {
  illegal_function  | 1
  illegal_address   | 2
  illegal_value     | 3
  device_failure    | 4
}

// A body is a function code and its data.
pub type BodySize = Int where 1 <= it <= max_body_size

pub data Header { transaction: u16, unit: u8, body_size: BodySize }

// Returns none if the bytes aren't Modbus, and then there's no telling where the next frame starts.
pub fn parse_header(bytes: [u8]) -> Header? {
  if bytes.be16(2) != 0 { return none }
  length = try bytes.be16(4)  // This counts the unit too.
  Header {
    transaction: try bytes.be16(0),
    unit: try bytes.get(6),
    body_size: try BodySize.of(Int(length) - 1),
  }
}

pub fn Header.frame_reply(self, body: [u8]) -> List<u8> {
  require body.size <= max_body_size

  var frame = List<u8>()
  frame.put_be16(@transaction)
  frame.put_be16(0)
  frame.put_be16(u16(body.size + 1))
  frame.push(@unit)
  frame.extend(body)
  frame
}

pub type ReadCount = Int where 1 <= it <= max_read_count

pub type Request =
  | read(area: Area, start: u16, count: ReadCount)
  | write(start: u16, words: List<u16>)

pub fn parse_request(body: [u8]) -> Request fails Exception {
  request = match body.first() {
    some(3) => parse_read(:holding, body)
    some(4) => parse_read(:input, body)
    some(6) => parse_write_one(body)
    some(16) => parse_write_many(body)
    else => fail Exception.illegal_function
  }

  request else fail Exception.illegal_value
}

fn parse_read(area: Area, body: [u8]) -> Request? {
  if body.size != 5 { return none }
  :read(area, try body.be16(1), try ReadCount.of(try body.be16(3)))
}

fn parse_write_one(body: [u8]) -> Request? {
  if body.size != 5 { return none }
  :write(try body.be16(1), [try body.be16(3)])
}

fn parse_write_many(body: [u8]) -> Request? {
  count = Int(try body.be16(3))
  byte_count = try body.get(5)
  if not (1 <= count <= max_write_count) { return none }
  if byte_count != 2 * count or body.size != 6 + 2 * count { return none }
  :write(try body.be16(1), List.filled_by(count, i => body.be16(6 + 2 * i) else never))
}

// Both kinds of write echo their function, their address, and then their value or count.
pub fn write_reply(request_body: [u8]) -> List<u8> {
  require request_body.size >= 5

  request_body[..5]
}

pub fn read_reply(function: u8, words: [u16]) -> List<u8> {
  require words.size <= max_read_count

  var body: List<u8> = [function, u8(2 * words.size)]
  for word in words { body.put_be16(word) }
  body
}

pub fn exception_reply(function: u8, exception: Exception) -> List<u8> {
  [function | 0x80, exception.code]
}
