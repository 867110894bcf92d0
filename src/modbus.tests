test "a reply carries its request's transaction and unit" {
  header = parse_header([0x12, 0x34, 0, 0, 0, 6, 17]) else panic("that's a header")
  expect header.body_size == 5
  expect header.frame_reply([0x83, 2]) == [0x12, 0x34, 0, 0, 0, 3, 17, 0x83, 2]
}

test "a header needs protocol 0 and a length from 2 to 254" {
  expect parse_header([0, 1, 0, 0, 0, each(2, 254), 1]) is not none
  expect parse_header([0, 1, 0, 0, 0, each(0, 1, 255), 1]) is none
  expect parse_header([0, 1, 0, 0, 1, 6, 1]) is none
  expect parse_header([0, 1, 0, 1, 0, 6, 1]) is none
}

test "a read asks for 1 to 125 registers" {
  expect parse_request([3, 0, 0x6B, 0, 3]) == :read_registers(:holding, 107, 3)
  expect parse_request([4, 0xFF, 0xFF, 0, 125]) == :read_registers(:input, 65_535, 125)
  expect parse_request([3, 0, 0, 0, each(0, 126)]) fails :illegal_value
  expect parse_request([3, 0, 0, 0]) fails :illegal_value
  expect parse_request([3, 0, 0, 0, 1, 0]) fails :illegal_value
}

expect parse_request([7, 0, 0, 0, 1]) fails :illegal_function
expect read_registers_reply(3, [0x022B, 0, 0x64]) == [3, 6, 0x02, 0x2B, 0, 0, 0, 0x64]

test "a write's count, byte count and size have to agree" {
  expect parse_request([6, 0, 1, 0x12, 0x34]) == :write_registers(1, [0x1234])
  expect parse_request([16, 0, 1, 0, 2, 4, 0, 10, 1, 2]) == :write_registers(1, [10, 0x0102])
  expect parse_request(concat([[16, 0, 1, 0, 123, 246], [0; 246]])) is :write_registers(_, _)

  bad: List<List<u8>> = [
    [6, 0, 1, 0],
    [6, 0, 1, 0, 0, 0],
    [16, 0, 1, 0, 1],
    [16, 0, 1, 0, 0, 0],
    [16, 0, 1, 0, 1, 4, 0, 10],
    [16, 0, 1, 0, 2, 4, 0, 10],
    [16, 0, 1, 0, 1, 2, 0, 10, 0],
  ]
  for body in bad { expect parse_request(body) fails :illegal_value }
}

test "a read asks for 1 to 2,000 bits" {
  expect parse_request([1, 0, 0x13, 0, 1]) == :read_bits(:coils, 19, 1)
  expect parse_request([2, 0xFF, 0xFF, 0x07, 0xD0]) == :read_bits(:discrete, 65_535, 2000)
  function = u8(each(1, 2))
  expect parse_request([function, 0, 0, 0, 0]) fails :illegal_value
  expect parse_request([function, 0, 0, 0x07, 0xD1]) fails :illegal_value
  expect parse_request([function, 0, 0, 0]) fails :illegal_value
  expect parse_request([function, 0, 0, 0, 1, 0]) fails :illegal_value
}

fn bits_of(digits: Str) -> List<Bool> { digits.bytes.map(digit => digit == '1') }

test "a reply's bits start at each byte's lowest, and its spare bits are 0" {
  // This is the example in the Modbus specification.
  expect read_bits_reply(1, bits_of("1011001111010110101")) == [1, 3, 0xCD, 0x6B, 0x05]
  expect read_bits_reply(2, [true; 8]) == [2, 1, 0xFF]
  expect read_bits_reply(2, [true; 9]) == [2, 2, 0xFF, 1]
  expect read_bits_reply(2, [true; 2000]) == concat([[2, 250], [0xFF; 250]])
}

test "one coil is written by FF00 or 0000, and nothing else" {
  expect parse_request([5, 0, 0xAC, 0xFF, 0]) == :write_bits(172, [true])
  expect parse_request([5, 0, 0xAC, 0, 0]) == :write_bits(172, [false])
  value = u16(each(1, 0x00FF, 0x0100, 0xFF01, 0xFFFF))
  expect parse_request(concat([[5, 0, 0], value.be_bytes()])) fails :illegal_value
  expect parse_request([5, 0, 0, 0xFF]) fails :illegal_value
  expect parse_request([5, 0, 0, 0xFF, 0, 0]) fails :illegal_value
}

test "a write has 1 to 1,968 bits in just enough bytes, whose spare bits are ignored" {
  last = u8(each(0x01, 0xFD))
  expect parse_request([15, 0, 19, 0, 10, 2, 0xCD, last]) == :write_bits(19, bits_of("1011001110"))
  expect parse_request(concat([[15, 0, 0, 0x07, 0xB0, 246], [0xFF; 246]]))
    == :write_bits(0, List.filled(1968, true))

  bad: List<List<u8>> = [
    [15, 0, 0, 0, 1],
    [15, 0, 0, 0, 0, 0],
    [15, 0, 0, 0, 8, 2, 0, 0],
    [15, 0, 0, 0, 8, 2, 0],
    [15, 0, 0, 0, 8, 1, 0, 0],
    [15, 0, 0, 0, 9, 1, 0],
    [15, 0, 0, 0, 9, 2, 0],
    concat([[15, 0, 0, 0x07, 0xB1, 247], [0; 247]]),
  ]
  for body in bad { expect parse_request(body) fails :illegal_value }
}
