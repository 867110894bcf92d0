// What callers can set: the valves, the stirrer and the heater.
import ./units { Percent }

// An inlet is known by its position in the plant's list.
pub type Control = inlet(Size) | drain | stirrer | heater

pub data Controls {
  inlets: List<Percent>,
  drain: Percent = 0,
  stirrer: Percent = 0,
  heater: Percent = 0,
}

pub fn Controls.has(self, control: Control) -> Bool {
  if control is :inlet(index) { index < @inlets.size } else { true }
}

pub fn Controls.get(self, control: Control) -> Percent {
  require @has(control)
  claim never panics

  match control {
    :inlet(index) => @inlets[index]
    :drain => @drain
    :stirrer => @stirrer
    :heater => @heater
  }
}
