import ./samples { sample_map }
import ./units { Litres }

test "the tank does the same however often it's asked" (gaps_ms: List<u8>) {
  start = Clock.monotonic()
  var often = State(sample_map(), start)
  _ = often.answer([16, 0, 0, 0, 2, 4, 0, 1, 0, 10], start)  // That's 0.02 litres a tick.
  var once = copy often, now = start
  for gap in gaps_ms {
    now += Duration.from_ms(gap)
    often.catch_up(now)
  }

  once.catch_up(now)
  expect often == once
  expect once.tank.liquid.litres == Litres(0.02) * ((now - start) / 100ms)
}
