// Everything that the shopkeeper has entered.
import ./catalog { Carton, Destination, Id, Product, Service }
import ./clauses { Clause, Rule }
import ./measures { Money }
import ./orders { Order }

pub table Currency | sign: Str | label: Str {
  dollar           | "$"       | "Dollars"
  pound            | "£"       | "Pounds"
  euro             | "€"       | "Euros"
}

pub data Shop {
  currency: Currency = :dollar,
  products: List<Product>,
  cartons: List<Carton>,
  services: List<Service>,
  destinations: List<Destination>,
  clauses: List<Clause>,
  orders: List<Order>,
}

// The rules of the clauses that are switched on, in their order.
pub fn Shop.rules(self) -> List<Rule> {
  claim every clause in @clauses {
    if clause.is_on { result.has(clause.rule) }
  }

  claim every rule in result {
    any clause in @clauses { clause.is_on and clause.rule == rule }
  }

  @clauses.filter(clause => clause.is_on).map(clause => clause.rule)
}

pub fn Shop.product(self, id: Id) -> Product {
  @products.first_where(product => product.id == id) else panic("no product has this id")
}

// The name of a product, a service or a destination.
pub fn Shop.name_of(self, id: Id) -> Text {
  if @products.first_where(it => it.id == id) is some(product) { return product.name }
  if @services.first_where(it => it.id == id) is some(service) { return service.name }

  // An open form can still name something that another tab has removed.
  @destinations.first_where(it => it.id == id)?.name else "(removed)"
}

pub fn Shop.money(self, amount: Money) -> Text { "{@currency.sign}{amount.text().with_commas()}" }
