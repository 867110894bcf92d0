// The proof that a range fits its registers if both of its ends do, for `can_show`.
part of encoding

proof fn holds_all_between(encoding: Encoding, top: Amount, value: Amount) {
  require 0 <= value <= top <= 1_000_000, encoding.can_hold(0), encoding.can_hold(top)
  claim encoding.can_hold(value)

  prove encoding.scaled(0).is_finite() and encoding.scaled(top).is_finite()

  scaling_keeps_order(units.float(value), units.float(top), encoding.scale, encoding.offset)
}

proof fn scaling_keeps_order(value: F64, top: F64, scale: F64, offset: F64) {
  require 0.0 <= value <= top <= 2e6
  require (0.0 * scale + offset).is_finite(), (top * scale + offset).is_finite()
  claim 0.0 * scale + offset <= value * scale + offset <= top * scale + offset
    or top * scale + offset <= value * scale + offset <= 0.0 * scale + offset
}
