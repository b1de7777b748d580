// Miles are exact tenths, as on an odometer, so adding them up never rounds.

pub type Miles = Decimal(1)

// One way, between two places.
pub type Distance = Miles where 0 <= it <= 999.9, "Enter miles from 0 to 999.9."

pub type Payable = Miles where 0 <= it
