// Every measure is a whole number, so a fit or a price never depends on how floats round. The upper
// limits are far beyond any parcel's, and keep the arithmetic within an Int.

pub const length_scale = 100

// How many of a volume's units make a cubic inch, or a cubic centimeter.
pub const volume_scale = length_scale * length_scale * length_scale

// In hundredths of an inch, or of a centimeter.
pub type Length = Int where 1 <= it <= 100_000
pub type Thickness = Int where 0 <= it <= 10_000

// In micrograms, whichever units the store uses. Every weight is rounded down from its exact value,
// so parts that add up to a limit never come to more than it. All of a parcel's parts together lose
// less than a milligram.
pub type Weight = Int where 0 <= it <= 10_000 * kilogram

pub const pound = 453_592_370
pub const kilogram = 1_000_000_000

// In cents.
pub type Price = Int where 0 <= it <= 10_000_000

// The cubic inches that a carrier bills as a pound, or the cubic centimeters that it bills as a
// kilogram.
pub type Divisor = Int where 1 <= it <= 100_000, "Enter a whole number from 1 to 100,000."

pub data Dimensions { length: Int, width: Int, height: Int }

pub fn Dimensions.new(length: Int, width: Int, height: Int) -> Dimensions {
  Dimensions { length, width, height }
}

pub fn Dimensions.volume(self) -> Int { @length * @width * @height }

// Adds a layer to all six faces.
pub fn Dimensions.grown_by(self, layer: Int) -> Dimensions {
  Dimensions(@length + 2 * layer, @width + 2 * layer, @height + 2 * layer)
}

// Turns the block so that its longest side is its length, and its shortest is its height.
pub fn Dimensions.laid_flat(self) -> Dimensions {
  longest = max(@length, max(@width, @height))
  shortest = min(@length, min(@width, @height))
  Dimensions(longest, @length + @width + @height - longest - shortest, shortest)
}

// Whether this block goes into the other without being turned.
pub fn Dimensions.is_within(self, other: Dimensions) -> Bool {
  @length <= other.length and @width <= other.width and @height <= other.height
}

expect Dimensions(2, 9, 4).laid_flat() == Dimensions(9, 4, 2)
expect Dimensions(2, 9, 4).grown_by(1).volume() == 4 * 11 * 6
