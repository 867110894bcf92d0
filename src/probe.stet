// What the instruments see. The tank as a whole blends at once, but the blend takes time to reach
// the probe, and that's what the stirrer speeds up. With no liquid, only the room reaches it.
import ./liquid { Liquid, is_part_way, move_toward }
import ./plant { Plant }
import ./units { Celsius, Concentration, Percent, ticks_per_minute }

// The probe's time constant is a minute in still liquid, and 3 seconds at the stirrer's full speed.
const still_ticks = ticks_per_minute
const full_speedup = 20

pub data Probe { celsius: Celsius, concentration: Concentration }

pub fn Probe.new(liquid: Liquid) -> Probe {
  Probe { celsius: liquid.celsius, concentration: liquid.concentration }
}

// Whether the probe has moved from `before` as it should in one tick.
pub spec fn Probe.has_followed(
  self,
  before: Probe,
  plant: Plant,
  liquid: Liquid,
  stirrer: Percent,
) -> Bool {
  // In an empty tank it keeps its concentration, and only the room moves its temperature.
  if liquid.litres == 0 {
    return @concentration == before.concentration
      and is_part_way(@celsius, before.celsius, plant.room_celsius, 1, 36_000)
  }

  // It closes 1/600 of its gap in still liquid, and 20/600 at full speed. Each percent of the
  // stirrer's speed adds as much as any other.
  part = 100_000_000_000 + 19 * stirrer.units
  whole = 600 * 100_000_000_000
  is_part_way(@celsius, before.celsius, liquid.celsius, part, whole)
    and is_part_way(@concentration, before.concentration, liquid.concentration, part, whole)
}

// Catches up for one tick with the liquid, or with the room if there's none.
pub fn Probe.follow(edit self, plant: Plant, liquid: Liquid, stirrer: Percent) {
  claim @has_followed(old self, plant, liquid, stirrer)

  if liquid.litres == 0 {
    @celsius = plant.toward_room(@celsius)
    return
  }

  full_speed: Percent = 100
  part = full_speed.units + (full_speedup - 1) * stirrer.units
  whole = full_speed.units * still_ticks
  @celsius = move_toward(@celsius, liquid.celsius, part, whole)
  @concentration = move_toward(@concentration, liquid.concentration, part, whole)
}
