import ./samples { plant_holding, sample_map }

test "a read gives each point in its own encoding" {
  tank = Tank(plant_holding(925.5))
  expect sample_map().read(tank, :input, 0, 6) == [9255, 0x000E, 0x1F3C, 0x41A0, 0, 0]
  expect sample_map().read(tank, :holding, 4, 3) == [0, 0, 1]
}

test "a read has to cover whole values, with no gaps" {
  start = u16(each(0..9))
  count = each(1..9)
  edges = [0, 1, 3, 5, 6, 7]
  tank = Tank(plant_holding(0))
  if edges.has(start) and edges.has(start + count) {
    expect sample_map().read(tank, :input, start, count).size == count
  } else {
    expect sample_map().read(tank, :input, start, count) fails :illegal_address
  }
}

test "addresses don't wrap around" {
  tank = Tank(plant_holding(0))
  expect sample_map().read(tank, :holding, 65_534, 2) == [0, 0]
  expect sample_map().read(tank, :holding, 65_534, 3) fails :illegal_address
}
