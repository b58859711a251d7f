// The things that clauses and orders talk about.
import fields { Fields }
import unicode
import ./measures { Centimeters, Dimensions, Kilograms, Price, Weight }

// No two things in a shop have the same id, even if they're of different kinds.
pub type Id = Int

pub type Name = Text where not unicode.trim(it).is_empty(), "Enter a name."

pub type Picture =
  | parcel
  | feather
  | pan
  | bottle
  | mug
  | book
  | shirt
  | lamp
  | plant
  | candle
  | jewel
  | rug

pub data Product {
  key id: Id,
  name: Name,
  picture: Picture = :parcel,
  weight: Weight,
  size: Dimensions,
  price: Price,
}

pub type Tare = Kilograms where 0 <= it <= 1000, "Enter a weight from 0 to 1,000 kg."

// A size of box. `tare` is what it weighs empty, and `max_load` is the most that it can carry.
pub data Carton { key id: Id, name: Name, size: Dimensions, tare: Tare, max_load: Weight }

pub type Divisor = Int where 1000 <= it <= 100_000, "Enter 1,000 to 100,000. Many use 5,000."

// `max_weight` is for a parcel on the scale. `divisor` is how many cubic centimeters of box the
// service bills as one kilogram.
pub data Service {
  key id: Id,
  name: Name,
  arrives: Text = "",
  max_weight: Weight,
  max_length: Centimeters,
  divisor: Divisor = 5000,
}

pub data Destination { key id: Id, name: Name }

pub Product is Fields
pub Carton is Fields
pub Service is Fields
pub Destination is Fields
