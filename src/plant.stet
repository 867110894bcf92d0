// The equipment, as the map file describes it. None of this changes while the server runs.
import json { Json }
import ./liquid { Liquid }
import ./units { Celsius, Litres, LitresPerMinute, Percent, ticks_per_minute }

// A flow is what a valve passes when it's fully open.
pub data Inlet { name: Text, flow: LitresPerMinute, celsius: Celsius, concentration: Percent }

pub data Plant is Json {
  capacity_litres: Litres,
  start: Liquid,
  inlets: List<Inlet>,
  drain_flow: LitresPerMinute,
}
  where capacity_litres > 0, "capacity_litres must be more than 0",
    start.litres <= capacity_litres, "start.litres can't be more than capacity_litres"

// What a valve passes in one tick.
pub fn litres_per_tick(flow: LitresPerMinute, opening: Percent) -> Litres {
  claim if opening == 0 { result == 0 }

  fully_open: Percent = 100
  Litres.units(
    flow.units.mul_div(opening.units, fully_open.units * ticks_per_minute, :half_even) else never
  )
}
