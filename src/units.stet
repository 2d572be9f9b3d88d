// Quantities of energy and money. All of them are exact.

pub module

pub type Kwh = Decimal(3)
pub type YenPerKwh = Decimal(2)
pub type Yen = Decimal(0)

// Enough places to hold a Kwh times a YenPerKwh. A rooftop's half hour is worth only a few yen, so
// amounts stay in this form until the month ends.
pub type ExactYen = Decimal(5)

internal const exact_units_per_yen = 100_000

internal fn value_of(energy: Kwh, price: YenPerKwh) -> ExactYen {
  claim result.units == energy.units * price.units

  ExactYen.units(energy.units * price.units)
}

// Whether `yen` is the whole number of yen at or just below `exact`, which is in ExactYen's units.
pub spec fn is_rounded_down(yen: Int, exact: Int) -> Bool {
  yen * 100_000 <= exact < (yen + 1) * 100_000
}

internal fn round_down(amount: ExactYen) -> Yen {
  claim is_rounded_down(result.units, amount.units)

  Yen.units(amount.units.floor_div(exact_units_per_yen))
}

expect value_of(1.5, 12.34) == 18.51
expect value_of(0.001, 0.01) == 0.00001
expect round_down(18.99999) == 18
expect round_down(-0.00001) == -1
