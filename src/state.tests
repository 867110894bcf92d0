import ./samples { sample_map }
import ./units { Litres }

test "the tank does the same however often it's asked" (gaps_ms: List<u8>) {
  start = Clock.monotonic()
  var often = State(sample_map(), start)
  _ = often.answer([16, 0, 0, 0, 2, 4, 0, 1, 0, 10], start)  // That's 0.02 litres a tick.
  var once = copy often, now = start
  for gap in gaps_ms {
    now += Duration.from_ms(gap)
    often.catch_up(now)
  }

  once.catch_up(now)
  expect often == once
  expect once.tank.liquid.litres == Litres(0.02) * ((now - start) / 100ms)
}

test "a tick is due every 100 ms, and runs before a request that comes then" {
  (ms, millilitres) =
    each((99, u8(0)), (100, u8(20)), (199, u8(20)), (200, u8(40)), (1000, u8(200)))
  start = Clock.monotonic()
  var state = State(sample_map(), start)
  _ = state.answer([16, 0, 0, 0, 2, 4, 0, 1, 0, 10], start)
  expect state.answer([4, 0, 1, 0, 2], start + Duration.from_ms(ms)) == [4, 4, 0, 0, 0, millilitres]
}

// A request would run the ticks that are due by itself, so this looks at the state directly.
test "the tank keeps within a second of the clock when nobody asks"
    with Shared = new(sample_map()) {
  expect answer([6, 0, 0, 0, 1]) == [6, 0, 0, 0, 1]  // That's 0.1 litres a second.
  tasks.cancel_when(() => {
    _ = tasks.sleep(500ms)
    for seconds in 1..=90 {
      _ = tasks.sleep(1s)
      expect shared_state.read(Shared, state => state.tank.liquid.litres) == Litres(0.1) * seconds
    }
  }, keep_time)
}

// The water runs to a peak, and then the drain takes the tank back between the switch's marks.
test "a switch shows the same however often it's read" (gaps_ms: List<u8>) {
  (peak_litres, shown) = each((109, u8(0)), (110, u8(1)))
  start = Clock.monotonic()
  var often = State(sample_map(), start)
  _ = often.answer([5, 0, 0, 0xFF, 0], start)
  var once = copy often, now = start
  for (request, ticks) in [
    ([u8(15), 0, 0, 0, 3, 1, 4], peak_litres),
    ([15, 0, 0, 0, 3, 1, 0], 30),
  ] {
    end = now + 100ms * ticks
    for gap in gaps_ms {
      now = min(now + Duration.from_ms(gap), end)
      _ = often.answer([2, 0, 8, 0, 2], now)
    }

    now = end
    expect often.answer(request, now) == once.answer(request, now)
  }

  expect often == once
  expect once.answer([2, 0, 8, 0, 1], now) == [2, 1, shown]
}

test "a switch is judged at the start, before any tick" {
  start = Clock.monotonic()
  var state = State(sample_map(), start)
  expect state.answer([2, 0, 8, 0, 2], start) == [2, 1, 0b10]
}
