// The amounts that are asked for, approved and billed. All of them are exact, and nothing rounds.

pub type Cash = Decimal(2)
pub type Money = Cash where 0 <= it <= 100_000_000
