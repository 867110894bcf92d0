import ./samples { plant_holding }

fn row(address: u16, point: Str, format: Format = :uint16, scale: F64 = 1) -> Row {
  Row { address, point, format, scale }
}

fn problem_with(holding: [Row] = [], input: [Row] = []) -> Problem? {
  _ = MapFile { plant: plant_holding(0), holding, input }.register_map() catch bad {
    return bad.problem
  }

  none
}

test "a row's fields reach its entry" {
  text =
    `{"address":7,"point":"drain","type":"int32","scale":2,"offset":3,"word_order":"low_first"}`
  map = MapFile { plant: plant_holding(0), holding: [json.decode<Row>(text)] }.register_map()
  encoding = Encoding { format: :int32, scale: 2, offset: 3, word_order: :low_first }
  expect map.entries.keys() == [(:holding, 7)]
  expect map.entries.values() == [Entry { point: :control(:drain), encoding }]
}

test "entries can't overlap, in either order, or run past the last register" {
  wide = row(4, "volume", :uint32)
  expect problem_with([wide, row(each(4, 5), "level")]) == :overlap
  expect problem_with([row(each(4, 5), "level"), wide]) == :overlap
  expect problem_with([wide, row(6, "level"), row(3, "level")], input: [wide]) is none
  expect problem_with([row(65_535, "level", :float32)]) == :past_the_end
  expect problem_with([row(65_535, "level")]) is none
}

test "a register has to show its point's whole range" {
  expect problem_with([row(0, "volume", scale: 65)]) is none
  expect problem_with([row(0, "volume", scale: 66)]) == :cannot_show
  expect problem_with([row(0, each("trips", "reset"), scale: 2)]) == :bits_are_scaled
  expect problem_with([row(0, "trips", :float32)]) == :bits_are_scaled
}

test "a control is written in one place, and may be shown in others" {
  expect problem_with([row(0, "drain"), row(9, "drain", :float32)]) == :written_twice
  expect problem_with([row(0, "reset"), row(1, "reset")]) == :written_twice
  expect problem_with([row(0, "drain")], input: [row(0, "drain"), row(1, "drain")]) is none
  expect problem_with(input: [row(0, "reset")]) == :reset_is_input
}

expect problem_with([row(0, "inlet.oil")]) == :unknown_point
