// What several claims come to. Each amount was rounded on its own, so they're added as they are.
import ./miles { Payable }
import ./money { Usd }

// `amount` leaves out the claims that have none, which `without_rate` counts.
pub data Totals { claim_count: Int, miles: Payable, amount: Usd, without_rate: Int }

// It takes each claim's miles and amount.
pub fn totals_of(claims: [(Payable, Usd?)]) -> Totals {
  claim result.claim_count == claims.size
  claim result.miles.units == claims.sum(it => it.0.units)
  claim result.amount.units == claims.sum(it => it.1?.units else 0)
  claim result.without_rate == claims.count(it => it.1 is none)

  Totals {
    claim_count: claims.size,
    miles: claims.sum(it => it.0),
    amount: claims.sum(it => it.1 else 0),
    without_rate: claims.count(it => it.1 is none),
  }
}

// At 0.725 a mile, 28.0 miles in one claim would be $20.30.
expect totals_of([(22.2, 16.10), (8.2, none), (5.8, 4.21)])
  == Totals { claim_count: 3, miles: 36.2, amount: 20.31, without_rate: 1 }
