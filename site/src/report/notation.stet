// Writes out money, lengths and weights, in the store's currency and units.
import ../reading/settings { Currency, Settings }
import ../reading/units { Units }
import ../rules/measures { Dimensions }

pub data Notation { units: Units = :imperial, currency: Currency = :dollar }

pub fn Notation.new(settings: Settings) -> Notation {
  Notation { units: settings.units, currency: settings.currency }
}

pub fn Notation.money(self, dollars: Int) -> Text { "{@currency.sign}{dollars.with_commas()}" }

pub fn Notation.price(self, cents: Int) -> Text {
  "{@money(cents / 100)}.{(cents % 100).zero_pad(2)}"
}

pub fn Notation.difference(self, dollars: Int) -> Text {
  if dollars == 0 { return "Same" }
  (if dollars > 0 { "+" } else { "−" }) + @money(dollars.abs())
}

pub fn Notation.length(self, hundredths: Int) -> Text {
  "{decimal(hundredths)} {@units.length_unit}"
}

pub fn Notation.size(self, size: Dimensions) -> Text {
  sides = [size.length, size.width, size.height].map(side => decimal(side))
  "{sides.join(" × ")} {@units.length_unit}"
}

// Five decimals are right to a hundredth of a gram, and show any whole number of ounces exactly.
pub fn Notation.weight(self, micrograms: Int) -> Text {
  "{decimal(@rounded_up(micrograms, 5), places: 5)} {@units.weight_unit}"
}

// Has just two decimals, unless the weight would then seem to be over the limit.
pub fn Notation.weight_within(self, micrograms: Int, limit: Int) -> Text {
  hundredths = @rounded_up(micrograms, 2)
  if hundredths * 1000 > @rounded_up(limit, 5) { return @weight(micrograms) }
  "{decimal(hundredths)} {@units.weight_unit}"
}

// Rounds up, so that a parcel that's just over a rate's limit doesn't seem to be on it.
fn Notation.rounded_up(self, micrograms: Int, places: Size) -> Int {
  (micrograms * 10.pow(places)).ceil_div(@units.unit_weight)
}

// Puts a point before the last `places` digits, and leaves out the zeros at the end.
fn decimal(digits: Int, places: Size = 2) -> Text {
  if places == 0 { return "{digits}" }
  if digits % 10 == 0 { return decimal(digits / 10, places: places - 1) }
  "{digits / 10.pow(places)}.{(digits % 10.pow(places)).zero_pad(places)}"
}

expect Notation {}.size(Dimensions(1200, 450, 5)) == "12 × 4.5 × 0.05 in"
expect Notation { currency: :euro }.price(123_405) == "€1,234.05"
expect Notation {}.difference(-1200) == "−$1,200"
expect Notation { units: :metric }.weight_within(2_001_000_000, 3_000_000_000) == "2.01 kg"
expect Notation { units: :metric }.weight_within(2_001_000_000, 2_005_000_000) == "2.001 kg"
expect Notation { units: :metric }.weight(10_000_000_000_000) == "10000 kg"
