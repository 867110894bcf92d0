// What the instruments see. The tank as a whole blends at once, but the blend takes time to reach
// the probe, and that's what the stirrer speeds up.
import ./liquid { Liquid, is_between, is_part_way, move_toward }
import ./units { Celsius, Concentration, Percent, ticks_per_minute }

// The probe's time constant is a minute in still liquid, and 3 seconds at the stirrer's full speed.
const still_ticks = ticks_per_minute
const full_speedup = 20

pub data Probe { celsius: Celsius, concentration: Concentration }

pub fn Probe.new(liquid: Liquid) -> Probe {
  Probe { celsius: liquid.celsius, concentration: liquid.concentration }
}

// In a tick the probe closes 1/600 of its gap in still liquid, and 20/600 at full speed. Each
// percent of the stirrer's speed adds as much as any other.
pub spec fn Probe.has_followed(self, before: Probe, liquid: Liquid, stirrer: Percent) -> Bool {
  part = 100_000_000_000 + 19 * stirrer.units
  whole = 600 * 100_000_000_000
  is_part_way(@celsius, before.celsius, liquid.celsius, part, whole)
    and is_part_way(@concentration, before.concentration, liquid.concentration, part, whole)
}

// Catches up with the liquid for one tick.
pub fn Probe.follow(edit self, liquid: Liquid, stirrer: Percent) {
  claim is_between(@celsius, old @celsius, liquid.celsius)
  claim is_between(@concentration, old @concentration, liquid.concentration)
  claim @has_followed(old self, liquid, stirrer)

  full_speed: Percent = 100
  part = full_speed.units + (full_speedup - 1) * stirrer.units
  whole = full_speed.units * still_ticks
  @celsius = move_toward(@celsius, liquid.celsius, part, whole)
  @concentration = move_toward(@concentration, liquid.concentration, part, whole)
}
