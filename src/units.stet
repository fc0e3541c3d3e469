// Exact quantities. The upper limits are far above any household's, and keep sums from overflowing.

// In gallons, to a tenth, as a truck's meter prints them. A difference may be negative.
pub type Volume = Decimal(1)
pub const max_gallons: Volume = 1_000_000
pub type Gallons = Volume where 0 < it <= max_gallons

// How full a tank's gauge says that it is.
pub type Percent = Decimal(1) where 0 <= it <= 100

pub type UsdPerGallon = Decimal(4)
pub type Price = UsdPerGallon where 0 < it <= 1_000

pub type Usd = Decimal(2)

// Rounds to the nearest cent, and half a cent up.
pub fn cost(gallons: Gallons, price: Price) -> Usd {
  // A tenth of a gallon at a ten-thousandth of a dollar is a thousandth of a cent.
  claim -500 < result.units * 1000 - gallons.units * price.units <= 500

  Usd.units((gallons.units * price.units + 500) / 1000)
}

expect cost(150.3, 3.499) == 525.90
expect cost(0.1, 0.05) == 0.01
expect cost(0.1, 0.0499) == 0
expect cost(1_000_000, 1_000) == 1_000_000_000
