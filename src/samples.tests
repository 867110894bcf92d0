// What several modules' tests share.
import ./liquid { Liquid }
import ./plant { Heater, Inlet, Plant }
import ./units { Litres }

// Each valve passes a litre a tick when it's fully open, and the heater warms 100 litres by a
// degree a second.
pub fn plant_holding(litres: Litres) -> Plant {
  Plant {
    capacity_litres: 1000,
    high_level_litres: 900,
    room_celsius: 20,
    start: Liquid { litres, celsius: 20, concentration: 0 },
    inlets: [
      Inlet { name: "water", flow: 600, celsius: 20, concentration: 0 },
      Inlet { name: "brine", flow: 600, celsius: 60, concentration: 20 },
    ],
    drain_flow: 600,
    heater: Heater { kilowatts: 418.6, covered_litres: 100, trip_celsius: 80 },
  }
}
