import ./units { float }

test "a blend is weighted by volume" {
  water = Liquid { litres: 300, celsius: 10, concentration: 0 }
  brine = Liquid { litres: 100, celsius: 50, concentration: 20 }
  expect water.blended_with(brine) == Liquid { litres: 400, celsius: 20, concentration: 5 }
  expect brine.blended_with(water) == water.blended_with(brine)
}

test "no liquid has no effect on a blend" {
  nothing = Liquid { litres: 0, celsius: 90, concentration: 90 }
  brine = Liquid { litres: 0.001, celsius: 50, concentration: 20 }
  expect nothing.blended_with(brine) == brine
  expect brine.blended_with(nothing) == brine
  expect nothing.blended_with(nothing) == nothing
}

test "a blend keeps its solute and its heat, as closely as floats can tell" (a: Liquid, b: Liquid) {
  if a.litres + b.litres > 1_000_000 { return }
  blend = a.blended_with(b)
  tolerance = float(blend.litres) * 1e-12
  expect solute(blend).is_near(solute(a) + solute(b), tolerance)
  expect heat(blend).is_near(heat(a) + heat(b), tolerance)
}

fn solute(liquid: Liquid) -> F64 { float(liquid.litres) * F64(liquid.concentration) }
fn heat(liquid: Liquid) -> F64 { float(liquid.litres) * F64(liquid.celsius) }
