// Everything that the shopkeeper has entered.
import json { Json }
import ./catalog { Carton, Destination, Id, Product, Service }
import ./clauses { Clause, Rule, Subject }
import ./measures { Money }
import ./orders { Order }

pub table Currency | sign: Str | label: Str {
  dollar           | "$"       | "Dollars"
  pound            | "£"       | "Pounds"
  euro             | "€"       | "Euros"
}

pub data Shop {
  currency: Currency = :dollar,
  products: List<Product>,
  cartons: List<Carton>,
  services: List<Service>,
  destinations: List<Destination>,
  clauses: List<Clause>,
  orders: List<Order>,
}

Shop is Json

pub fn Shop.empty(currency: Currency) -> Shop {
  Shop {
    currency,
    products: [],
    cartons: [],
    services: [],
    destinations: [],
    clauses: [],
    orders: [],
  }
}

// Reads a shop from the browser's storage or from a file, where anyone may have edited it.
pub fn read_shop(text: Str) -> Shop? {
  claim if result is some(opened) { opened.is_sound() }

  shop = try json.try_decode<Shop>(text)
  if shop.is_sound() { shop } else { none }
}

// The rules of the clauses that are switched on, in their order.
pub fn Shop.rules(self) -> List<Rule> {
  claim every clause in @clauses {
    if clause.is_on { result.has(clause.rule) }
  }

  claim every rule in result {
    any clause in @clauses { clause.is_on and clause.rule == rule }
  }

  // None is moved or repeated, since the first price wins and surcharges add up.
  claim result == @clauses.flat_map(clause => if clause.is_on { [clause.rule] } else { [] })

  @clauses.filter(clause => clause.is_on).map(clause => clause.rule)
}

pub fn Shop.product(self, id: Id) -> Product {
  @products.first_where(product => product.id == id) else panic("no product has this id")
}

// The name of a product, a service or a destination.
pub fn Shop.name_of(self, id: Id) -> Text {
  if @products.first_where(it => it.id == id) is some(product) { return product.name }
  if @services.first_where(it => it.id == id) is some(service) { return service.name }

  // An open form can still name something that another tab has removed.
  @destinations.first_where(it => it.id == id)?.name else "(removed)"
}

pub fn Shop.money(self, amount: Money) -> Text { "{@currency.sign}{amount.text().with_commas()}" }

pub fn Shop.ids_of(self, subject: Subject) -> List<Id> {
  match subject {
    :product => @products.map(it => it.id)
    :service => @services.map(it => it.id)
    :destination => @destinations.map(it => it.id)
  }
}

pub fn are_distinct(numbers: [Int]) -> Bool {
  claim result == every number: Int { numbers.count(it => it == number) <= 1 }

  Set.of(numbers).size == numbers.size
}

spec fn has_products(shop: Shop, ids: [Id]) -> Bool {
  every id in ids { shop.products.any(it => it.id == id) }
}

spec fn has_services(shop: Shop, ids: [Id]) -> Bool {
  every id in ids { shop.services.any(it => it.id == id) }
}

spec fn has_places(shop: Shop, ids: [Id]) -> Bool {
  every id in ids { shop.destinations.any(it => it.id == id) }
}

spec fn has_all_named_by(shop: Shop, rule: Rule) -> Bool {
  match rule {
    :alone(products) | :at_most(_, products) => has_products(shop, products)
    :apart(these, those) => has_products(shop, these) and has_products(shop, those)
    :weight_cap(places, _) => has_places(shop, places)
    :ban(services, products) | :surcharge(services, products, _) =>
      has_services(shop, services) and has_products(shop, products)
    :allow(places, services) | :rates(services, places, _) | :free(services, places, _) =>
      has_services(shop, services) and has_places(shop, places)
  }
}

spec fn things_with_id(shop: Shop, id: Id) -> Int {
  shop.products.count(it => it.id == id)
    + shop.cartons.count(it => it.id == id)
    + shop.services.count(it => it.id == id)
    + shop.destinations.count(it => it.id == id)
    + shop.clauses.count(it => it.id == id)
    + shop.orders.count(it => it.id == id)
}

// Whether every id is used once, and the clauses and orders name only things that are there. The
// page never holds a shop that isn't sound.
pub fn Shop.is_sound(self) -> Bool {
  // Editing or removing one thing never takes another with it.
  claim if result {
    every id: Id { things_with_id(self, id) <= 1 }
  }

  claim if result {
    every clause in @clauses { has_all_named_by(self, clause.rule) }
  }

  claim if result {
    every order in @orders {
      has_places(self, [order.destination])
        and has_products(self, order.lines.map(it => it.product))
    }
  }

  ids = Subject.all.flat_map(subject => @ids_of(subject))
    + @cartons.map(it => it.id)
    + @clauses.map(it => it.id)
    + @orders.map(it => it.id)
  are_distinct(ids)
    and @clauses.all(clause => @is_sound_rule(clause.rule))
    and @orders.all(order => @is_sound_order(order))
}

fn Shop.has_each(self, subject: Subject, ids: [Id]) -> Bool {
  claim if result {
    match subject {
      :product => has_products(self, ids)
      :service => has_services(self, ids)
      :destination => has_places(self, ids)
    }
  }

  known = @ids_of(subject)
  are_distinct(ids) and ids.all(id => known.has(id))
}

fn Shop.is_sound_rule(self, rule: Rule) -> Bool {
  claim if result { has_all_named_by(self, rule) }

  if rule is :rates(_, _, bands) {
    if bands.is_empty() or not are_distinct(bands.map(band => band.up_to.units)) { return false }
  }

  not rule.is_hollow() and rule.mentions().all(((subject, ids)) => @has_each(subject, ids))
}

fn Shop.is_sound_order(self, order: Order) -> Bool {
  @has_each(:destination, [order.destination])
    and @has_each(:product, order.lines.map(line => line.product))
}

// Takes something out of the shop, and out of every clause and order that names it. A clause goes
// too if it's left saying nothing, and so does an order whose destination has gone.
pub fn Shop.without(self, id: Id) -> Shop {
  var clauses = copy @clauses, orders = copy @orders
  for edit clause in clauses { clause.rule.forget(id) }
  for edit order in orders { order.lines.retain(line => line.product != id) }

  Shop {
    currency: @currency,
    products: @products.filter(it => it.id != id),
    cartons: @cartons.filter(it => it.id != id),
    services: @services.filter(it => it.id != id),
    destinations: @destinations.filter(it => it.id != id),
    clauses: clauses.filter(it => it.id != id and not it.rule.is_hollow()),
    orders: orders.filter(it => it.id != id and it.destination != id),
  }
}
