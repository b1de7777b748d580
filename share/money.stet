// What payable miles come to in dollars.
import ./miles { Payable }

pub type Usd = Decimal(2)
pub type UsdPerMile = Decimal(3)  // The federal rate often ends in half a cent.
pub type Rate = UsdPerMile where 0 < it < 10, "Enter dollars per mile, such as 0.725."

// This is for a claim's total, so that it's rounded only once.
pub fn amount_for(miles: Payable, rate: Rate) -> Usd {
  // It's the nearest cent, and half a cent goes to the traveler.
  claim -50 < result.units * 100 - miles.units * rate.units <= 50

  hundredths_of_a_cent = miles.units * rate.units
  Usd.units((hundredths_of_a_cent + 50) / 100)
}

expect amount_for(20.8, 0.725) == 15.08
expect amount_for(0.2, 0.725) == 0.15
expect amount_for(0.1, 0.725) == 0.07
