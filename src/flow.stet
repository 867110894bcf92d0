// What the valves do to the liquid in one tick.
import ./controls { Controls }
import ./liquid { Liquid, Quality }
import ./plant { Plant, litres_per_tick }
import ./units { Fine }

// What a tick should leave in the tank, in billionths of a litre.
pub spec fn expected_volume(plant: Plant, controls: Controls, before: Liquid) -> Int {
  volume_after(plant, controls, before, plant.inlets.size)
}

// What's in the tank once the drain and the first `count` inlets have run.
spec fn volume_after(plant: Plant, controls: Controls, before: Liquid, count: Int) -> Int {
  left = max(before.litres.units - litres_per_tick(plant.drain_flow, controls.drain).units, 0)
  min(left + inflow(plant, controls, count), plant.capacity_litres.units)
}

// The heat or solute that the drain leaves, and that the first `count` inlets bring.
spec fn content_after(
  plant: Plant,
  controls: Controls,
  before: Liquid,
  quality: Quality,
  count: Int,
) -> Int {
  if not (1 <= count <= plant.inlets.size) {
    return volume_after(plant, controls, before, 0) * before.get(quality).units
  }

  delivered =
    volume_after(plant, controls, before, count) - volume_after(plant, controls, before, count - 1)
  content_after(plant, controls, before, quality, count - 1)
    + delivered * plant.inlets[count - 1].get(quality).units
}

// Whether the liquid that was in the tank and that of each open inlet are all from `low` to `high`.
spec fn sources_lie_in(
  plant: Plant,
  controls: Controls,
  before: Liquid,
  quality: Quality,
  low: Fine,
  high: Fine,
) -> Bool {
  low <= before.get(quality) <= high and every i, inlet in plant.inlets {
    if i < controls.inlets.size and controls.inlets[i] > 0 { low <= inlet.get(quality) <= high }
  }
}

// What the first `count` inlets pass in a tick.
spec fn inflow(plant: Plant, controls: Controls, count: Int) -> Int {
  claim result >= 0

  if not (1 <= count <= min(plant.inlets.size, controls.inlets.size)) { return 0 }
  last = litres_per_tick(plant.inlets[count - 1].flow, controls.inlets[count - 1])
  inflow(plant, controls, count - 1) + last.units
}

// The liquid after the valves have run for one tick. The drain goes first, to make room.
pub fn after_flow(plant: Plant, controls: Controls, before: Liquid) -> Liquid {
  require controls.inlets.size == plant.inlets.size, before.litres <= plant.capacity_litres
  claim result.litres.units == expected_volume(plant, controls, before)

  // Each inlet brings its own liquid, and rounds the blend by at most a Fine's last place.
  claim every quality: Quality {
    (
      result.content(quality) - content_after(plant, controls, before, quality, plant.inlets.size)
    ).abs() <= plant.inlets.size * result.litres.units
  }

  // The blend is never stronger, weaker, hotter or colder than all that went into it.
  claim every quality: Quality, low: Fine, high: Fine {
    if sources_lie_in(plant, controls, before, quality, low, high) {
      low <= result.get(quality) <= high
    }
  }

  drained = min(litres_per_tick(plant.drain_flow, controls.drain), before.litres)
  var liquid = Liquid { ..before, litres: before.litres - drained }
  for index, inlet in plant.inlets {
    invariant liquid.litres.units == volume_after(plant, controls, before, index)
    invariant every quality: Quality {
      (liquid.content(quality) - content_after(plant, controls, before, quality, index)).abs()
        <= index * liquid.litres.units
    }

    invariant every quality: Quality, low: Fine, high: Fine {
      if sources_lie_in(plant, controls, before, quality, low, high) {
        low <= liquid.get(quality) <= high
      }
    }

    room = plant.capacity_litres - liquid.litres
    liquid = liquid.blended_with(Liquid {
      litres: min(litres_per_tick(inlet.flow, controls.inlets[index]), room),
      celsius: inlet.celsius,
      concentration: inlet.concentration,
    })
  }

  liquid
}
