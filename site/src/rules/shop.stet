// Everything that the shopkeeper has entered.
import ./catalog { Carton, Destination, Id, Product, Service }
import ./clauses { Clause, Rule }
import ./orders { Order }

pub data Shop {
  products: List<Product>,
  cartons: List<Carton>,
  services: List<Service>,
  destinations: List<Destination>,
  clauses: List<Clause>,
  orders: List<Order>,
}

// The rules of the clauses that are switched on, in their order.
pub fn Shop.rules(self) -> List<Rule> {
  claim every clause in @clauses {
    if clause.is_on { result.has(clause.rule) }
  }

  claim every rule in result {
    any clause in @clauses { clause.is_on and clause.rule == rule }
  }

  @clauses.filter(clause => clause.is_on).map(clause => clause.rule)
}

pub fn Shop.product(self, id: Id) -> Product {
  @products.first_where(product => product.id == id) else panic("no product has this id")
}
