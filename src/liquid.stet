// A body of liquid, and how two of them blend.
import json { Json }
import ./units { Amount, Celsius, Litres, Percent }

// The concentration is of one solute, by volume.
pub data Liquid is Json { litres: Litres, celsius: Celsius, concentration: Percent }

// The two things about a liquid that blend.
pub type Quality = celsius | concentration

pub spec fn Liquid.get(self, quality: Quality) -> Amount {
  if quality is :celsius { @celsius } else { @concentration }
}

// How much heat or solute it holds, as billionths of a litre times billionths of the quality.
pub spec fn Liquid.content(self, quality: Quality) -> Int { @litres.units * @get(quality).units }

pub fn Liquid.blended_with(self, added: Liquid) -> Liquid {
  require @litres + added.litres <= 1_000_000
  claim result.litres == @litres + added.litres
  claim is_between(result.celsius, @celsius, added.celsius)
  claim is_between(result.concentration, @concentration, added.concentration)

  // Each liquid counts by its volume, to within a billionth of a degree or of a percent.
  claim every quality: Quality {
    (result.content(quality) - @content(quality) - added.content(quality)).abs()
      <= max(result.litres.units - 1, 0)
  }

  if added.litres == 0 { return self }
  litres = @litres + added.litres
  Liquid {
    litres,
    celsius: move_toward(@celsius, added.celsius, added.litres.units, litres.units),
    concentration: move_toward(
      @concentration, added.concentration, added.litres.units, litres.units,
    ),
  }
}

pub spec fn is_between(value: Amount, a: Amount, b: Amount) -> Bool {
  a <= value <= b or b <= value <= a
}

// Whether `value` is `part / whole` of the way from `from` to `to`, or under a billionth further.
pub spec fn is_part_way(value: Amount, from: Amount, to: Amount, part: Int, whole: Int) -> Bool {
  gone = (value.units - from.units).abs()
  distance = (to.units - from.units).abs()
  is_between(value, from, to) and 0 <= gone * whole - distance * part < whole
}

// Goes `part / whole` of the way from one temperature or concentration to another. It rounds toward
// the target, so that a slow approach gets there and doesn't stall just short.
pub fn move_toward(from: Percent, to: Percent, part: Int, whole: Int) -> Percent {
  require 0 <= part <= whole, whole >= 1
  claim is_between(result, from, to)
  claim is_part_way(result, from, to, part, whole)

  step = (to - from).abs().units.mul_div(part, whole, :up) else never
  if from <= to { from + Amount.units(step) } else { from - Amount.units(step) }
}
