// The store's settings.
import json { Json }
import ../report/notation { decimal }
import ../rules/measures { Divisor, Length }
import ../rules/yearly { Days }
import ./units { Units }

pub type Hundredths = Decimal(2)
pub type Layer = Hundredths where 0 <= it <= 100, "Enter a thickness from 0 to 100."
pub type FillerPrice = Hundredths where 0 <= it <= 100_000, "Enter a price from 0 to 100,000."
pub type OversizeCharge = Hundredths where 0 < it <= 100_000, "Enter a price from 0.01 to 100,000."
pub type BoxLength = Hundredths where 0 < it <= 1000, "Enter a length from 0.01 to 1,000."

pub table Currency | sign: Str {
  dollar           | "$"
  euro             | "€"
  pound            | "£"
}

pub Currency is Json

pub data Settings {
  units: Units = :imperial,
  currency: Currency = :dollar,
  days: Days = 30,
  padding: Layer = 0.25,
  wall: Layer = 0.13,
  divisor: Divisor = 139,
  filler_price: FillerPrice = 0.90,
  oversize_charge: OversizeCharge = 45.00,
  usual_zone: Text = "",
  longest_box: BoxLength? = none,
}

pub Settings is Json

// The settings that are measured in the old units go back to what's usual in the new ones.
pub fn Settings.in_units(self, units: Units) -> Settings {
  usual = match units {
    :imperial => Settings {}
    :metric => Settings { units, padding: 0.60, wall: 0.30, divisor: 5000, filler_price: 0.32 }
  }

  Settings {
    ..usual,
    currency: @currency,
    days: @days,
    oversize_charge: @oversize_charge,
    usual_zone: @usual_zone,
  }
}

pub fn Settings.box_limit(self) -> Length? { (try @longest_box).units }

// A longest box with the units that it was set in, which the store may have changed since.
pub data ShelfLimit { length: BoxLength, units: Units }
pub ShelfLimit is Json

pub fn Settings.shelf_limit(self) -> ShelfLimit? {
  ShelfLimit { length: try @longest_box, units: @units }
}

table micrometers_in_a_hundredth(units: Units) -> Int {
  :imperial => 254
  :metric   => 100
}

pub fn ShelfLimit.micrometers(self) -> Int { @length.units * micrometers_in_a_hundredth(@units) }

// Rounds down, as a box's sides do. Past either end of the setting's range, it gives that end.
pub fn ShelfLimit.in_units(self, units: Units) -> BoxLength {
  claim if units == @units { result == @length }

  // Within that range, it's the same length to a hundredth, and never a longer one.
  spec step = if units == :metric { 100 } else { 254 }
  spec exact = @length.units * (if @units == :metric { 100 } else { 254 })
  claim if step <= exact <= 100_000 * step { exact - step < result.units * step <= exact }

  Hundredths.units((@micrometers() / micrometers_in_a_hundredth(units)).clamp(1, 100_000))
}

pub fn ShelfLimit.text(self) -> Text { "{decimal(@length.units)} {@units.length_unit}" }

expect ShelfLimit { length: 1000, units: :imperial }.in_units(:metric) == 1000
expect ShelfLimit { length: 0.01, units: :metric }.in_units(:imperial) == 0.01
