// Generated shops. The example is too tidy to find some slips: its larger boxes are always the
// stronger ones, and most of its clauses name one thing of each kind.
import ./catalog { Carton, Destination, Id, Product, Service }
import ./clauses { Band, Clause, Rule }
import ./measures { Dimensions, Kilograms, Money }
import ./orders { Line, Order }
import ./shop { Currency, Shop }

// With so few values, ties and exact limits come up often.
type Few = Int where 1 <= it <= 4

// Its bits choose among the three things of one kind.
type Choice = Int where 1 <= it <= 7

type Form = alone | apart | at_most | weight_cap | allow | ban | rates | surcharge | free

data Thing { sides: [Few; 3], weight: Few, other: Few }
data Wording { form: Form, first: Choice, second: Choice, figure: Few, is_off: Bool }

pub data Sketch {
  currency: Currency,
  products: [Thing; 3],
  cartons: [Thing; 3],
  services: [Thing; 3],
  clauses: [Wording; 10],
  baskets: [[Few; 3]; 3],
}

const products: [Id; 3] = [1, 2, 3]
const services: [Id; 3] = [21, 22, 23]
const places: [Id; 3] = [31, 32, 33]

pub fn Sketch.shop(self) -> Shop {
  // These come last, and let enough orders ship for the other clauses to matter.
  fallbacks = [
    Clause { id: 201, rule: :allow(places, services[..2]) },
    Clause { id: 202, rule: :rates(services[1..], places, [Band { up_to: 20, price: 9 }]) },
  ]

  Shop {
    currency: @currency,
    products: List.filled_by(3, i => @products[i].product(products[i])),
    cartons: List.filled_by(3, i => @cartons[i].carton(11 + i)),
    services: List.filled_by(3, i => @services[i].service(services[i])),
    destinations: places.map(id => Destination { id, name: "place {id}" }),
    clauses: List.filled_by(@clauses.size, i => @clauses[i].clause(101 + i)) + fallbacks,
    orders: List.filled_by(3, i => order(41 + i, places[i], @baskets[i])),
  }
}

fn kilos(count: Int) -> Kilograms { Kilograms.units(count * 1000) }

fn dollars(count: Int) -> Money { Money.units(count * 100) }

fn Thing.size(self, margin: Int) -> Dimensions {
  Dimensions(margin + 5 * @sides[0], margin + 5 * @sides[1], margin + 5 * @sides[2])
}

fn Thing.product(self, id: Id) -> Product {
  (weight, price) = (kilos(@weight), dollars(10 * @other))
  Product { id, name: "product {id}", weight, size: @size(0), price }
}

fn Thing.carton(self, id: Id) -> Carton {
  (tare, max_load) = (kilos(@other / 2), kilos(3 * @weight))
  Carton { id, name: "box {id}", size: @size(5), tare, max_load }
}

fn Thing.service(self, id: Id) -> Service {
  (max_weight, max_length) = (kilos(4 * @weight), 15 + 5 * @sides[0])
  Service { id, name: "service {id}", max_weight, max_length, divisor: 1000 * @other }
}

fn chosen(ids: [Id; 3], choice: Choice) -> List<Id> {
  [0, 1, 2].filter(bit => (choice >> bit) % 2 == 1).map(bit => ids[bit])
}

fn Wording.clause(self, id: Id) -> Clause {
  bands = [
    Band { up_to: kilos(@figure), price: dollars(@figure - 1) },
    Band { up_to: kilos(4 * @figure), price: dollars(3 + @figure) },
  ]
  (carriers, items) = (chosen(services, @first), chosen(products, @second))
  destinations = chosen(places, @second)
  rule: Rule = match @form {
    :alone => :alone(items)
    :apart => :apart(chosen(products, @first), items)
    :at_most => :at_most(@figure, items)
    :weight_cap => :weight_cap(destinations, kilos(2 * @figure))
    :allow => :allow(destinations, carriers)
    :ban => :ban(carriers, items)
    :rates => :rates(carriers, destinations, bands)
    :surcharge => :surcharge(carriers, items, dollars(@figure))
    :free => :free(carriers, destinations, dollars(30 * @figure))
  }

  Clause { id, rule, is_on: not @is_off }
}

fn order(id: Id, destination: Id, basket: [Few; 3]) -> Order {
  var lines = List<Line>()
  for i, count in basket {
    if count < 4 { lines.push(Line { product: products[i], quantity: count }) }
  }

  Order { id, name: "order {id}", destination, lines }
}
