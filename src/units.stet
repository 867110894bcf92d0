// The quantities that the tank is measured in. They're exact decimals and not floats, so that the
// volume never drifts and a comparison with a mark means what it says.

pub type Amount = Decimal(9)

pub type Percent = Amount where 0 <= it <= 100
pub type Litres = Amount where 0 <= it <= 1_000_000
pub type LitresPerMinute = Amount where 0 <= it <= 1_000_000
pub type Kilowatts = Amount where 0 <= it <= 100_000

// A temperature or a concentration is rounded in every tick, and a dose into a large tank moves it
// by less than a billionth. So these have seven more places than a register shows.
pub type Fine = Decimal(16)

pub type Concentration = Fine where 0 <= it <= 100  // in percent

// The liquids are mostly water, so they stay between freezing and boiling.
pub type Celsius = Fine where 0 <= it <= 100

// How many of a Fine's units make one of an Amount's.
pub const fine_per_billionth = 10_000_000

pub fn to_amount(fine: Fine) -> Amount {
  Amount.units(fine.div(fine_per_billionth, :half_even).units)
}

// The tank moves in ticks, and stands still between them.
pub const tick = 100ms
pub const ticks_per_minute = 600

pub fn float(amount: Amount) -> F64 { F64(amount.units) / 1e9 }
