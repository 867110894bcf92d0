// The tank: what's in it, how its controls are set, and what a tick of time does.
import ./liquid { Liquid }
import ./plant { Plant, litres_per_tick }
import ./units { Percent }

// An inlet is known by its position in the plant's list.
pub type Control = inlet(Size) | drain

pub data Controls { inlets: List<Percent>, drain: Percent = 0 }

pub fn Controls.get(self, control: Control) -> Percent {
  match control {
    :inlet(index) => @inlets[index]
    :drain => @drain
  }
}

// All that one write asks for. It has no order, so its parts can only be judged together.
pub data Command { settings: Map<Control, Percent> = Map() }

fn Controls.after(self, command: Command) -> Controls {
  Controls {
    inlets: List.filled_by(@inlets.size, i => command.settings.get(:inlet(i)) else @inlets[i]),
    drain: command.settings.get(:drain) else @drain,
  }
}

pub type Tank {
  pub readonly plant: Plant,
  pub readonly liquid: Liquid,
  pub readonly controls: Controls,
}
  claim @controls.inlets.size == @plant.inlets.size

  // The tank never overflows.
  claim @liquid.litres <= @plant.capacity_litres

pub fn Tank.new(take plant: Plant) -> Tank {
  controls = Controls { inlets: List.filled(plant.inlets.size, Percent(0)) }
  Tank { liquid: plant.start, controls, plant }
}

pub fn Tank.obey(edit self, command: Command) { @controls = @controls.after(command) }

pub fn Tank.tick(edit self) { @liquid = after_flow(@plant, @controls, @liquid) }

// The liquid after the valves have run for one tick. The drain goes first, to make room.
fn after_flow(plant: Plant, controls: Controls, before: Liquid) -> Liquid {
  require controls.inlets.size == plant.inlets.size, before.litres <= plant.capacity_litres
  claim result.litres <= plant.capacity_litres

  drained = min(litres_per_tick(plant.drain_flow, controls.drain), before.litres)
  var liquid = Liquid { ..before, litres: before.litres - drained }
  for index, inlet in plant.inlets {
    room = plant.capacity_litres - liquid.litres
    liquid = liquid.blended_with(Liquid {
      litres: min(litres_per_tick(inlet.flow, controls.inlets[index]), room),
      celsius: inlet.celsius,
      concentration: inlet.concentration,
    })
  }

  liquid
}
