// The amounts that a shopkeeper enters. Each message is what a form says about one that's out of
// range.

pub type Kilograms = Decimal(3)
pub type Money = Decimal(2)

pub type Weight = Kilograms where 0 < it <= 1000, "Enter a weight above 0, up to 1,000 kg."
pub type Price = Money where 0 <= it <= 100_000, "Enter an amount from 0 to 100,000."
pub type Centimeters = Int where 1 <= it <= 500, "Enter 1 to 500 cm."

pub data Dimensions { length: Centimeters, width: Centimeters, height: Centimeters }

pub fn Dimensions.new(length: Centimeters, width: Centimeters, height: Centimeters) -> Dimensions {
  Dimensions { length, width, height }
}

// This is in cubic centimeters.
pub fn Dimensions.volume(self) -> Int { @length * @width * @height }

pub fn Dimensions.longest_side(self) -> Int { max(@length, max(@width, @height)) }

pub fn Dimensions.label(self) -> Text { "{@length} × {@width} × {@height} cm" }

// With all its places, 5 kg would be "5.000", which reads like five thousand.
pub fn kg_figure(weight: Kilograms) -> Text { weight.text().without_trailing_zeros() }

pub fn kg(weight: Kilograms) -> Text { "{kg_figure(weight)} kg" }

expect kg(10) == "10 kg" and kg(0.25) == "0.25 kg" and kg(2.001) == "2.001 kg"

// A field that's tied to a Weight shows all its places. One that's tied to this drops the trailing
// zeros, and still takes the reader's decimal mark and refuses whatever isn't a weight.
pub type FloatWeight = F64
  where as_weight(it) is not none, "Enter a weight to the gram, above 0 and up to 1,000 kg."

// These go by way of text, so nothing is rounded.
pub fn as_weight(kilos: F64) -> Weight? { Weight.of(try Kilograms.read("{kilos}")) }

pub fn as_float(weight: Weight) -> FloatWeight {
  weight.text().to_float() else panic("it's a number")
}

test "a weight is the same as a float, and is shown as it is elsewhere" (weight: Weight) {
  expect as_weight(as_float(weight)) == weight and "{as_float(weight)}" == kg_figure(weight)
}

expect [0.0, -1.0, 0.0005, 2.0005, 1000.001].filter_map(as_weight).is_empty()
