// All that a map file says: a plant, and the registers and bits that are tied to it.
import ./bit_map { BitMap }
import ./plant { Plant }
import ./register_map { RegisterMap }

pub data DeviceMap { registers: RegisterMap, bits: BitMap } where bits.is_for(registers.plant)

pub fn DeviceMap.plant(self) -> read Plant { @registers.plant }

// Whether the map can show whatever a tank of this plant holds.
pub fn DeviceMap.is_for(self, plant: Plant) -> Bool {
  claim result == (@registers.is_for(plant) and @bits.is_for(plant))

  @registers.is_for(plant)
}
