// Finds a shop's things by what the page calls them. To change one, pass `edit shop`.
import ./catalog { Carton, Product, Service }
import ./clauses { Clause }
import ./orders { Order }
import ./sentences { sentence }
import ./shop { Shop }

pub fn product_named(shop: Shop, name: Str) -> edit Product {
  shop.products[shop.products.find_where(it => it.name == name) else panic("no such product")]
}

pub fn carton_named(shop: Shop, name: Str) -> edit Carton {
  shop.cartons[shop.cartons.find_where(it => it.name == name) else panic("no such box")]
}

pub fn service_named(shop: Shop, name: Str) -> edit Service {
  shop.services[shop.services.find_where(it => it.name == name) else panic("no such service")]
}

pub fn order_named(shop: Shop, name: Str) -> edit Order {
  shop.orders[shop.orders.find_where(it => it.name == name) else panic("no such order")]
}

// The clause whose sentence begins with these words. There has to be just one.
pub fn clause_saying(shop: Shop, start: Str) -> edit Clause {
  texts = shop.clauses.map(it => sentence(shop, it.rule))
  if texts.count(it => it.starts_with(start)) > 1 { panic("several clauses begin that way") }
  shop.clauses[texts.find_where(it => it.starts_with(start)) else panic("no such clause")]
}
