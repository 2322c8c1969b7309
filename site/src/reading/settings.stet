// The store's settings.
import json { Json }
import ../rules/measures { Divisor }
import ../rules/yearly { Days }
import ./units { Units }

pub type Hundredths = Decimal(2)
pub type Layer = Hundredths where 0 <= it <= 100, "Enter a thickness from 0 to 100."
pub type FillerPrice = Hundredths where 0 <= it <= 100_000, "Enter a price from 0 to 100,000."
pub type OversizeCharge = Hundredths where 0 < it <= 100_000, "Enter a price from 0.01 to 100,000."
pub type BoxLength = Hundredths where 0 < it <= 1000, "Enter a length from 0.01 to 1,000."

pub table Currency | sign: Str {
  dollar           | "$"
  euro             | "€"
  pound            | "£"
}

pub Currency is Json

// `longest_box` is just the number that was entered. A search is given it as a `BoxLimit`.
pub data Settings {
  units: Units = :imperial,
  currency: Currency = :dollar,
  days: Days = 30,
  padding: Layer = 0.25,
  wall: Layer = 0.13,
  divisor: Divisor = 139,
  filler_price: FillerPrice = 0.90,
  oversize_charge: OversizeCharge = 45.00,
  usual_zone: Text = "",
  longest_box: BoxLength? = none,
}

pub Settings is Json

// The settings that are measured in the old units go back to what's usual in the new ones.
pub fn Settings.in_units(self, units: Units) -> Settings {
  usual = match units {
    :imperial => Settings {}
    :metric => Settings { units, padding: 0.60, wall: 0.30, divisor: 5000, filler_price: 0.32 }
  }

  Settings {
    ..usual,
    currency: @currency,
    days: @days,
    oversize_charge: @oversize_charge,
    usual_zone: @usual_zone,
  }
}
