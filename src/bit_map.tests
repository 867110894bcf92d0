import ./samples { plant_holding, sample_bit_map }

test "a read gives each bit's own point" {
  tank = Tank(plant_holding(900))
  expect sample_bit_map().read(tank, :discrete, 0, 4) == [true, false, false, true]
  expect sample_bit_map().read(tank, :coils, 7, 2) == [false, true]
}

test "a read of bits has no gaps, and doesn't wrap around" {
  tank = Tank(plant_holding(0))
  expect sample_bit_map().read(tank, :coils, 0, 9).size == 9
  expect sample_bit_map().read(tank, :coils, 0, 10) fails :illegal_address
  expect sample_bit_map().read(tank, :coils, 65_535, 1) == [true]
  expect sample_bit_map().read(tank, :coils, 65_535, 2) fails :illegal_address
  expect sample_bit_map().read(tank, :discrete, 65_535, 1) fails :illegal_address
}

test "a bit can't name an inlet that the plant doesn't have" {
  var map = sample_bit_map()
  expect map.add(:coils, 100, BitEntry { point: :control(:inlet(2)) }) fails :unknown_point
}
