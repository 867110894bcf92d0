// What several modules' tests share.
import ./liquid { Liquid }
import ./plant { Inlet, Plant }
import ./units { Amount, Litres }

// Each valve passes a litre a tick when it's fully open.
pub fn plant_holding(litres: Litres) -> Plant {
  Plant {
    capacity_litres: 1000,
    start: Liquid { litres, celsius: 20, concentration: 0 },
    inlets: [
      Inlet { name: "water", flow: 600, celsius: 20, concentration: 0 },
      Inlet { name: "brine", flow: 600, celsius: 60, concentration: 20 },
    ],
    drain_flow: 600,
  }
}

pub fn float(amount: Amount) -> F64 { F64(amount.units) / 1e9 }
