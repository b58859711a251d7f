// The amounts that a shopkeeper enters. Each message is what a form says about one that's out of
// range.

pub type Kilograms = Decimal(3)
pub type Money = Decimal(2)

pub type Weight = Kilograms where 0 < it <= 1000, "Enter a weight above 0, up to 1,000 kg."
pub type Price = Money where 0 <= it <= 100_000, "Enter an amount from 0 to 100,000."
pub type Centimeters = Int where 1 <= it <= 500, "Enter 1 to 500 cm."

pub data Dimensions { length: Centimeters, width: Centimeters, height: Centimeters }

pub fn Dimensions.new(length: Centimeters, width: Centimeters, height: Centimeters) -> Dimensions {
  Dimensions { length, width, height }
}

// This is in cubic centimeters.
pub fn Dimensions.volume(self) -> Int { @length * @width * @height }

pub fn Dimensions.longest_side(self) -> Int { max(@length, max(@width, @height)) }

pub fn Dimensions.label(self) -> Text { "{@length} × {@width} × {@height} cm" }

pub fn kg(weight: Kilograms) -> Text { "{weight.text().without_trailing_zeros()} kg" }

expect kg(10) == "10 kg" and kg(0.25) == "0.25 kg" and kg(2.001) == "2.001 kg"
