// Times and loads are exact decimals, so that no delay or total is ever off by a rounding.

pub type Seconds = Decimal(6)
pub type Kilowatts = Decimal(3)

// A timestamp on the recorder's clock. The range, of some 31,000 years each way, keeps sums and
// differences of times inside 64 bits.
pub type Time = Seconds where -1_000_000_000_000 <= it <= 1_000_000_000_000

pub type Delay = Seconds where 0 <= it <= 1_000_000_000_000

// The time from one of a recorder's samples to the next.
pub type Interval = Seconds where 0 < it <= 1_000_000_000_000

pub type Load = Kilowatts where it > 0
