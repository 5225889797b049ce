// The amounts that are asked for, approved and billed. All of them are exact, and nothing rounds.
import json { Json }

pub type LaborHours = Decimal(2)
pub type Cash = Decimal(2)

pub type Hours = LaborHours where 0 <= it <= 10_000
pub type Parts = Int where 0 <= it <= 100_000
pub type Money = Cash where 0 <= it <= 100_000_000

// No field has a default, so that an adjuster who forgets one doesn't approve none of it.
pub data Amounts is Json { hours: Hours, parts: Parts, money: Money }

pub const nothing = Amounts { hours: 0, parts: 0, money: 0 }

pub type SomeAmounts = Amounts where it != nothing, "can't all be zero"

// Each of these is limited by itself, so spare hours never make up for missing money.
pub type Measure = hours | parts | money

// Hours and money are counted in hundredths, and parts in ones.
pub fn Amounts.units(self, measure: Measure) -> Int {
  claim result >= 0

  match measure {
    :hours => @hours.units
    :parts => @parts
    :money => @money.units
  }
}

pub fn Amounts.from_units(units: fn(Measure) -> Int) -> Amounts {
  Amounts {
    hours: LaborHours.units(units(:hours)),
    parts: units(:parts),
    money: Cash.units(units(:money)),
  }
}

pub fn Amounts.fits_in(self, limit: Amounts) -> Bool {
  claim result == (@hours <= limit.hours and @parts <= limit.parts and @money <= limit.money)

  Measure.all.all(measure => @units(measure) <= limit.units(measure))
}
