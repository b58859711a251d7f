// Products and boxes with round numbers, so that a test's answer can be worked out by hand.
import ./catalog { Carton, Product }
import ./clauses { Rule }
import ./measures { Dimensions, Kilograms }
import ./packing { Job, Packing, heaviest_first, pack, smallest_first }
import ./parcels { Limits, Parcel, box_up }
import ./stacker { Stacker }

pub const pan = Product { id: 1, name: "pan", weight: 3, size: Dimensions(20, 20, 5), price: 40 }
pub const mug = Product { id: 2, name: "mug", weight: 0.5, size: Dimensions(10, 10, 10), price: 10 }
pub const oil = Product { id: 3, name: "oil", weight: 1.5, size: Dimensions(5, 5, 20), price: 15 }

pub const pillow = Product {
  id: 4,
  name: "pillow",
  weight: 1,
  size: Dimensions(40, 40, 20),
  price: 30,
}

pub const oar = Product { id: 5, name: "oar", weight: 2, size: Dimensions(41, 5, 5), price: 60 }

pub const small = Carton {
  id: 11,
  name: "small",
  size: Dimensions(20, 20, 20),
  tare: 0.1,
  max_load: 7,
}

pub const large = Carton {
  id: 12,
  name: "large",
  size: Dimensions(40, 40, 40),
  tare: 0.5,
  max_load: 10,
}

// Boxes the units up with nothing remembered from before.
pub fn boxed(units: [Product], cartons: [Carton], cap: Kilograms?) -> Parcel? {
  var stacker = Stacker()
  box_up(units, Limits { cartons, cap }, edit stacker)
}

// Packs as an order is packed for no service.
pub fn pack_up(units: [Product], cartons: [Carton], rules: [Rule], cap: Kilograms?) -> Packing {
  var stacker = Stacker()
  limits = Limits { cartons: smallest_first(cartons), cap }
  pack(Job { units: heaviest_first(units), limits, rules }, none, edit stacker)
}
