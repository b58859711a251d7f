// The shop that a first visit shows. Two of its orders can't ship, each for a different reason.
import ./catalog { Carton, Destination, Divisor, Id, Name, Picture, Product, Service, Tare }
import ./clauses { Band, Clause, Rule }
import ./measures { Centimeters, Dimensions, Price, Weight }
import ./orders { Line, Order, Quantity }
import ./shop { Shop }

pub const pillow = 1
pub const pan = 2
pub const oil = 3
pub const mug = 4
pub const book = 5
pub const candle = 6
pub const rug = 7

pub const post = 21
pub const courier = 22
pub const air = 23
pub const bike = 24

pub const town = 31
pub const mainland = 32
pub const islands = 33
pub const overseas = 34

pub fn example_shop() -> Shop {
  Shop {
    products: [
      product(pillow, "Feather pillow", :feather, 0.9, Dimensions(58, 38, 16), 38),
      product(pan, "Cast iron pan", :pan, 3.2, Dimensions(42, 28, 6), 55),
      product(oil, "Olive oil", :bottle, 1.3, Dimensions(8, 8, 30), 19),
      product(mug, "Stoneware mug", :mug, 0.45, Dimensions(13, 10, 10), 16),
      product(book, "Cookbook", :book, 1.1, Dimensions(24, 18, 4), 28),
      product(candle, "Beeswax candle", :candle, 0.3, Dimensions(8, 8, 12), 12),
      product(rug, "Wool rug", :rug, 6, Dimensions(110, 22, 22), 140),
    ],
    cartons: [
      carton(11, "Bottle box", Dimensions(12, 12, 34), 0.15, 3),
      carton(12, "Small box", Dimensions(28, 22, 14), 0.2, 5),
      carton(13, "Medium box", Dimensions(45, 32, 20), 0.45, 12),
      carton(14, "Large box", Dimensions(60, 40, 40), 0.9, 20),
    ],
    services: [
      service(post, "Standard post", "3 to 5 days", 12, 100, 6000),
      service(courier, "Courier", "Next day", 30, 120, 5000),
      service(air, "Air mail", "About a week", 5, 60, 5000),
      service(bike, "Cargo bike", "This evening", 15, 60, 10_000),
    ],
    destinations: [
      Destination { id: town, name: "Town" },
      Destination { id: mainland, name: "Mainland" },
      Destination { id: islands, name: "Islands" },
      Destination { id: overseas, name: "Overseas" },
    ],
    clauses: List.filled_by(rules.size, i => Clause { id: 101 + i, rule: rules[i] }),
    orders: [
      order(41, "Housewarming", mainland, [(pillow, 1), (pan, 1), (oil, 1), (mug, 4), (book, 1)]),
      order(42, "Guest room", town, [(pillow, 2), (candle, 3)]),
      order(43, "Bistro kitchen", mainland, [(pan, 4), (oil, 2)]),
      order(44, "Island cottage", islands, [(pan, 1), (mug, 2), (book, 1)]),
      order(45, "Gift abroad", overseas, [(oil, 1), (book, 1)]),
      order(46, "Pair of pans", overseas, [(pan, 2)]),
      order(47, "Hall rug", mainland, [(rug, 1), (candle, 2)]),
    ],
  }
}

const rules: List<Rule> = [
  :alone([oil]),
  :apart([pan], [mug]),
  :at_most(3, [pan]),
  :allow([town], [bike]),
  :allow([town, mainland], [post, courier]),
  :allow([islands], [post, air]),
  :allow([overseas], [air]),
  :ban([air], [oil]),
  rates(post, [town, mainland], [(1, 3.90), (2, 5.20), (5, 7.50), (20, 14.50)]),
  rates(post, [islands], [(2, 8.50), (5, 12), (20, 24)]),
  rates(courier, [town, mainland], [(2, 9.50), (10, 14), (30, 22)]),
  rates(air, [islands, overseas], [(1, 11), (2, 16), (6, 29)]),
  rates(bike, [town], [(15, 5)]),
  :surcharge([post, courier], [oil], 1.50),
  :free([post], [town, mainland], 250),
]

fn product(
  id: Id,
  name: Name,
  picture: Picture,
  weight: Weight,
  size: Dimensions,
  price: Price,
) -> Product {
  Product { id, name, picture, weight, size, price }
}

fn carton(id: Id, name: Name, size: Dimensions, tare: Tare, max_load: Weight) -> Carton {
  Carton { id, name, size, tare, max_load }
}

fn service(
  id: Id,
  name: Name,
  arrives: Str,
  max_weight: Weight,
  max_length: Centimeters,
  divisor: Divisor,
) -> Service {
  Service { id, name, arrives, max_weight, max_length, divisor }
}

fn rates(carrier: Id, destinations: [Id], bands: [(Weight, Price)]) -> Rule {
  :rates([carrier], destinations, bands.map(((up_to, price)) => Band { up_to, price }))
}

fn order(id: Id, name: Name, destination: Id, lines: [(Id, Quantity)]) -> Order {
  Order {
    id,
    name,
    destination,
    lines: lines.map(line => Line { product: line.0, quantity: line.1 }),
  }
}
