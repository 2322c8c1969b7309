// The longest box that a search may choose.
import json { Json }
import ../reading/settings { BoxLength, Hundredths, Settings }
import ../reading/units { Units }
import ../rules/measures { Length }
import ./notation { Notation }

// It keeps the units that it was set in, since the store may change its own.
pub data BoxLimit { length: BoxLength, units: Units }
pub BoxLimit is Json

// Returns none if "Longest box" is blank.
pub fn set_in(settings: Settings) -> BoxLimit? {
  BoxLimit { length: try settings.longest_box, units: settings.units }
}

// Its length as the rules measure a box's side, in its own units.
pub fn BoxLimit.hundredths(self) -> Length { @length.units }

table micrometers_in_a_hundredth(units: Units) -> Int {
  :imperial => 254
  :metric   => 100
}

pub fn BoxLimit.micrometers(self) -> Int { @hundredths() * micrometers_in_a_hundredth(@units) }

// Rounds down, as a box's sides do. Past either end of the setting's range, it gives that end.
pub fn BoxLimit.in_units(self, units: Units) -> BoxLength {
  claim if units == @units { result == @length }

  // Within that range, it's the same length to a hundredth, and never a longer one.
  spec step = if units == :metric { 100 } else { 254 }
  spec exact = @length.units * (if @units == :metric { 100 } else { 254 })
  claim if step <= exact <= 100_000 * step { exact - step < result.units * step <= exact }

  Hundredths.units((@micrometers() / micrometers_in_a_hundredth(units)).clamp(1, 100_000))
}

pub fn BoxLimit.text(self) -> Text { Notation { units: @units }.length(@hundredths()) }

expect BoxLimit { length: 1000, units: :imperial }.in_units(:metric) == 1000
expect BoxLimit { length: 0.01, units: :metric }.in_units(:imperial) == 0.01
