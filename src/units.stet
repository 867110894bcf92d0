// The quantities that the tank is measured in. They're exact decimals and not floats, so that the
// volume never drifts and a comparison with a mark means what it says.

pub type Amount = Decimal(9)

pub type Percent = Amount where 0 <= it <= 100
pub type Litres = Amount where 0 <= it <= 1_000_000
pub type LitresPerMinute = Amount where 0 <= it <= 1_000_000
pub type Kilowatts = Amount where 0 <= it <= 100_000

// The liquids are mostly water, so they stay between freezing and boiling.
pub type Celsius = Amount where 0 <= it <= 100

// The tank moves in ticks, and stands still between them.
pub const tick = 100ms
pub const ticks_per_minute = 600

pub fn float(amount: Amount) -> F64 { F64(amount.units) / 1e9 }
