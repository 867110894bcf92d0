import ./samples { plant_holding }

fn row(address: u16, point: Str, format: Format = :uint16, scale: F64 = 1) -> RegisterRow {
  RegisterRow { address, point, format, scale }
}

fn bit(address: u16, point: Str, on: Amount? = none) -> BitRow { BitRow { address, point, on } }

fn switch(address: u16, point: Str, on_at: Amount?, off_at: Amount?) -> BitRow {
  BitRow { address, point, on_at, off_at }
}

fn problem_in(file: MapFile) -> Problem? {
  _ = file.device_map() catch bad { return bad.problem }
  none
}

fn problem_with(holding: [RegisterRow] = [], input: [RegisterRow] = []) -> Problem? {
  problem_in(MapFile { plant: plant_holding(0), holding, input })
}

fn bit_problem_with(coils: [BitRow] = [], discrete: [BitRow] = []) -> Problem? {
  problem_in(MapFile { plant: plant_holding(0), coils, discrete })
}

test "a row's fields reach its entry" {
  text =
    `{"address":7,"point":"drain","type":"int32","scale":2,"offset":3,"word_order":"low_first"}`
  map = MapFile { plant: plant_holding(0), holding: [json.decode<RegisterRow>(text)] }.device_map()

  encoding = Encoding { format: :int32, scale: 2, offset: 3, word_order: :low_first }
  expect map.registers.entries.keys() == [(:holding, 7)]
  expect map.registers.entries.values() == [RegisterEntry { point: :control(:drain), encoding }]
}

test "entries can't overlap, in either order, or run past the last register" {
  wide = row(4, "volume", :uint32)
  expect problem_with([wide, row(each(4, 5), "level")]) == :overlap
  expect problem_with([row(each(4, 5), "level"), wide]) == :overlap
  expect problem_with([wide, row(6, "level"), row(3, "level")], input: [wide]) is none
  expect problem_with([row(65_535, "level", :float32)]) == :past_the_end
  expect problem_with([row(65_535, "level")]) is none
}

test "a register has to show its point's whole range" {
  expect problem_with([row(0, "volume", scale: 65)]) is none
  expect problem_with([row(0, "volume", scale: 66)]) == :cannot_show
  expect problem_with([row(0, each("trips", "reset"), scale: 2)]) == :bits_are_scaled
  expect problem_with([row(0, "trips", :float32)]) == :bits_are_scaled
}

test "a control is written in one place, and may be shown in others" {
  expect problem_with([row(0, "drain"), row(9, "drain", :float32)]) == :second_holding_entry
  expect problem_with([row(0, "reset"), row(1, "reset")]) == :second_holding_entry
  expect problem_with([row(0, "drain")], input: [row(0, "drain"), row(1, "drain")]) is none
  expect problem_with(input: [row(0, "reset")]) == :reset_is_input
}

expect problem_with([row(0, "inlet.oil")]) == :unknown_register_point

test "each list of bits has its own addresses, and an address has one entry" {
  address = u16(each(0, 65_535))
  rows = [bit(address, "drain"), bit(address, "trip.overheat")]
  expect bit_problem_with(rows) == :shared_address
  expect bit_problem_with(discrete: rows) == :shared_address
  expect bit_problem_with(rows[..1], rows[1..]) is none
}

test "a point is written by one coil, and may be shown by other bits" {
  point = each("drain", "inlet.brine", "reset.overheat")
  expect bit_problem_with([bit(0, point), bit(9, point)]) == :second_coil
  expect bit_problem_with([bit(0, "drain", 10), bit(1, "drain", 20)]) == :second_coil
  expect bit_problem_with([bit(0, "trip.overheat"), bit(1, "trip.overheat")]) is none
  expect bit_problem_with([bit(0, "drain")], [bit(0, "drain"), bit(1, "drain")]) is none
  expect bit_problem_with(discrete: [bit(0, "reset.overheat")]) == :reset_is_discrete
}

test "`on` is a percent above 0, and only for a control's coil" {
  expect bit_problem_with([bit(0, "drain", each(Amount(0.000_000_001), 100))]) is none
  too_far = each(Amount(-1), 0, 100.000_000_001)
  expect bit_problem_with([bit(0, "drain", too_far)]) == :on_out_of_range
  expect bit_problem_with([bit(0, each("reset.overheat", "trip.overheat"), 100)]) == :on_is_unused
  expect bit_problem_with(discrete: [bit(0, "drain", 100)]) == :on_is_unused
}

test "bits and registers each have points that the other lacks" {
  expect bit_problem_with([bit(0, each("trips", "reset"))]) == :unknown_bit_point
  point = each("reset.overheat", "trip.overheat", "cause.overheat", "ready.heater")
  expect problem_with([row(0, point)]) == :unknown_register_point
}

test "a switch has two different marks, within its reading's range" {
  (reading, top) = each(
    ("level", Amount(100)),
    ("volume", Amount(1000)),
    ("temperature", Amount(100)),
    ("concentration", Amount(100)),
  )
  past = each(top + 0.000_000_001, -0.000_000_001)
  expect bit_problem_with([switch(0, reading, 0, top)], [switch(0, reading, top, 0)]) is none
  expect bit_problem_with([switch(0, reading, past, 1)]) == :mark_out_of_range
  expect bit_problem_with([switch(0, reading, 1, past)]) == :mark_out_of_range
  expect bit_problem_with([switch(0, reading, 1, 1)]) == :marks_are_equal
  expect bit_problem_with([switch(0, reading, 1, none)]) == :mark_is_missing
  expect bit_problem_with([switch(0, reading, none, 1)]) == :mark_is_missing
  expect bit_problem_with([BitRow { ..switch(0, reading, 1, 2), on: 100 }]) == :on_is_unused
}

test "only a reading has marks" {
  point = each("drain", "reset.overheat", "trip.overheat", "cause.overheat", "ready.drain")
  expect bit_problem_with([switch(0, point, 1, none)]) == :mark_is_unused
  expect bit_problem_with([switch(0, point, none, 1)]) == :mark_is_unused
}

test "the two lists can have 1,000 switches between them, alike or not" {
  rows = List.filled_by(501, i => switch(u16(i), "level", 80, 75))
  expect bit_problem_with(rows[..500], rows[..500]) is none
  expect bit_problem_with(rows[..500], rows) == :too_many_switches
}
