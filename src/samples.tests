// What several modules' tests share.
import ./bit_map { BitEntry, BitMap, OnPercent }
import ./bit_points { BitPoint }
import ./commands { Command }
import ./controls { Control }
import ./device_map { DeviceMap }
import ./encoding { Encoding }
import ./liquid { Liquid }
import ./modbus { RegisterArea, BitArea }
import ./plant { Heater, Inlet, Plant }
import ./points { Point }
import ./register_map { RegisterEntry, RegisterMap }
import ./switches { Switch }
import ./tank { Tank }
import ./trips { Trip }
import ./units { Litres, Percent }

// Each valve passes a litre a tick when it's fully open, and the heater warms 100 litres by a
// degree a second.
pub fn plant_holding(litres: Litres) -> Plant {
  Plant {
    capacity_litres: 1000,
    high_level_litres: 900,
    room_celsius: 20,
    start: Liquid { litres, celsius: 20, concentration: 0 },
    inlets: [
      Inlet { name: "water", flow: 600, celsius: 20, concentration: 0 },
      Inlet { name: "brine", flow: 600, celsius: 60, concentration: 20 },
    ],
    drain_flow: 600,
    heater: Heater { kilowatts: 418.6, covered_litres: 100, trip_celsius: 80 },
  }
}

pub fn tank_holding(litres: Litres) -> Tank { Tank(plant_holding(litres)) }

// Gives the tank one command.
pub fn operate(edit tank: Tank, settings: [(Control, Percent)] = [], resets: [Trip] = []) {
  tank.obey(Command { settings: Map.of_pairs(settings), resets: Set.of(resets) })
}

pub fn sample_map(fills_gaps: Bool = false) -> DeviceMap {
  DeviceMap { registers: sample_register_map(fills_gaps), bits: sample_bit_map(fills_gaps) }
}

pub fn sample_register_map(fills_gaps: Bool = false) -> RegisterMap {
  whole = Encoding { format: :uint16 }
  float = Encoding { format: :float32 }
  rows: List<(RegisterArea, u16, Point, Encoding)> = [
    (:holding, 0, :control(:inlet(0)), whole),
    (:holding, 1, :control(:inlet(1)), Encoding { format: :uint16, scale: 10 }),
    (
      :holding,
      2,
      :control(:drain),
      Encoding { format: :uint32, scale: 1000, word_order: :low_first },
    ),
    (:holding, 4, :control(:heater), whole),
    (:holding, 5, :reset, whole),
    (:holding, 6, :trips, whole),
    (:holding, 65_534, :control(:stirrer), float),
    (:input, 0, :reading(:level), Encoding { format: :uint16, scale: 100 }),
    (:input, 1, :reading(:volume), Encoding { format: :uint32, scale: 1000 }),
    (:input, 3, :reading(:temperature), float),
    (:input, 5, :reading(:concentration), whole),
    (:input, 6, :control(:heater), whole),
  ]
  var map = RegisterMap(plant_holding(0), fills_gaps)
  for (area, address, point, encoding) in rows {
    map.add(area, address, RegisterEntry { point, encoding }) catch problem { panic("{problem}") }
  }

  map
}

pub fn sample_bit_map(fills_gaps: Bool = false) -> BitMap {
  rows: List<(BitArea, u16, BitPoint, OnPercent)> = [
    (:coils, 0, :control(:inlet(0)), 100),
    (:coils, 1, :control(:inlet(1)), 50),
    (:coils, 2, :control(:drain), 100),
    (:coils, 3, :control(:stirrer), 100),
    (:coils, 4, :control(:heater), 50),
    (:coils, 5, :reset(:high_level), 100),
    (:coils, 6, :reset(:dry_heater), 100),
    (:coils, 7, :reset(:overheat), 100),
    (:coils, 8, :trip(:high_level), 100),
    (:coils, 65_535, :cause(:dry_heater), 100),
    (:discrete, 0, :trip(:high_level), 100),
    (:discrete, 1, :trip(:dry_heater), 100),
    (:discrete, 2, :trip(:overheat), 100),
    (:discrete, 3, :cause(:high_level), 100),
    (:discrete, 4, :cause(:dry_heater), 100),
    (:discrete, 5, :cause(:overheat), 100),
    (:discrete, 6, :ready(:heater), 100),
    (:discrete, 7, :ready(:inlet(1)), 100),
    (:discrete, 8, :switch(Switch { reading: :volume, on_at: 110, off_at: 50 }), 100),
    (:discrete, 9, :switch(Switch { reading: :level, on_at: 0.1, off_at: 15 }), 100),
  ]
  var map = BitMap(plant_holding(0), fills_gaps)
  for (area, address, point, on) in rows {
    map.add(area, address, BitEntry { point, on }) catch problem { panic("{problem}") }
  }

  map
}
