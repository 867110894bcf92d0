// A body of liquid, and how two of them blend.
import json { Json }
import ./units { Celsius, Concentration, Fine, Litres }

// The concentration is of one solute, by volume.
pub data Liquid is Json { litres: Litres, celsius: Celsius, concentration: Concentration }

// The two things about a liquid that blend.
pub type Quality = celsius | concentration

pub spec fn Liquid.get(self, quality: Quality) -> Fine {
  if quality is :celsius { @celsius } else { @concentration }
}

// How much heat or solute it holds, as the litres' units times the quality's.
pub spec fn Liquid.content(self, quality: Quality) -> Int { @litres.units * @get(quality).units }

pub fn Liquid.blended_with(self, added: Liquid) -> Liquid {
  require @litres + added.litres <= 1_000_000
  claim result.litres == @litres + added.litres
  claim is_between(result.celsius, @celsius, added.celsius)
  claim is_between(result.concentration, @concentration, added.concentration)

  // Each liquid counts by its volume, to within the last place of a Fine.
  claim every quality: Quality {
    (result.content(quality) - @content(quality) - added.content(quality)).abs()
      <= max(result.litres.units - 1, 0)
  }

  if added.litres == 0 { return self }
  litres = @litres + added.litres
  Liquid {
    litres,
    celsius: move_toward(@celsius, added.celsius, added.litres.units, litres.units),
    concentration: move_toward(
      @concentration, added.concentration, added.litres.units, litres.units,
    ),
  }
}

spec fn is_between(value: Fine, a: Fine, b: Fine) -> Bool { a <= value <= b or b <= value <= a }

// Whether `value` is `part / whole` of the way from `from` to `to`, or under one unit further.
pub spec fn is_part_way(value: Fine, from: Fine, to: Fine, part: Int, whole: Int) -> Bool {
  gone = (value.units - from.units).abs()
  distance = (to.units - from.units).abs()
  is_between(value, from, to) and 0 <= gone * whole - distance * part < whole
}

// Goes `part / whole` of the way from one temperature or concentration to another. It rounds toward
// the target, so that a slow approach gets there and doesn't stall just short.
pub fn move_toward(from: Fine, to: Fine, part: Int, whole: Int) -> Fine {
  require 0 <= from <= 100, 0 <= to <= 100
  require 0 <= part <= whole, whole >= 1
  claim is_part_way(result, from, to, part, whole)

  step = (to - from).abs().units.mul_div(part, whole, :up) else never
  if from <= to { from + Fine.units(step) } else { from - Fine.units(step) }
}
