// The amounts that are asked for, approved and billed. All of them are exact, and nothing rounds.
import json { Json }

pub type Time = Decimal(2)
pub type Cash = Decimal(2)

pub type Hours = Time where 0 <= it <= 10_000
pub type Parts = Int where 0 <= it <= 100_000
pub type Money = Cash where 0 <= it <= 100_000_000

// No field has a default, so that an adjuster who forgets one doesn't approve none of it.
pub data Amounts is Json { hours: Hours, parts: Parts, money: Money }

pub const nothing = Amounts { hours: 0, parts: 0, money: 0 }

pub type SomeAmounts = Amounts where it != nothing, "can't all be zero"
