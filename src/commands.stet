// What a write asks of the tank, whether it came by registers or by coils.
import ./controls { Control, Controls }
import ./trips { Trip }
import ./units { Percent }

// All that one write asks for. It has no order, so its parts can only be judged together.
pub data Command { settings: Map<Control, Percent> = Map(), resets: Set<Trip> = Set() }

// Whether it asks for 100% of this control, and for nothing else.
pub spec fn Command.is_full_on(self, control: Control) -> Bool {
  @resets.is_empty()
    and @settings.get(control) == 100
    and every other, _ in @settings { other == control }
}

// The controls as they'd be if the command were obeyed.
pub fn Command.applied_to(self, controls: Controls) -> Controls {
  Controls {
    inlets: List.filled_by(
      controls.inlets.size,
      i => @settings.get(:inlet(i)) else controls.inlets[i],
    ),
    drain: @settings.get(:drain) else controls.drain,
    stirrer: @settings.get(:stirrer) else controls.stirrer,
    heater: @settings.get(:heater) else controls.heater,
  }
}
