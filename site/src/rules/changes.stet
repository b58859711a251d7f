// Every way in which the shopkeeper can change her shop.
import unicode
import ./catalog { Carton, Destination, Id, Product, Service }
import ./clauses { Clause }
import ./orders { Order }
import ./shop { Currency, Shop }

// The cases that hold a record replace the one that has its id, or else add it at the end.
pub type Change =
  | product(Product)
  | carton(Carton)
  | service(Service)
  | destination(Destination)
  | clause(Clause)
  | order(Order)
  | move_clause(id: Id, before: Id?)
  | remove(Id)
  | currency(Currency)
  | everything(Shop)

// The shop as it would be after a change, or none if that wouldn't be sound.
pub fn after(take shop: Shop, change: Change) -> Shop? {
  claim if result is some(changed) { changed.is_sound() }

  match change {
    :product(product) => put(edit shop.products, product, it => it.id)
    :carton(carton) => put(edit shop.cartons, carton, it => it.id)
    :service(service) => put(edit shop.services, service, it => it.id)
    :destination(destination) => put(edit shop.destinations, destination, it => it.id)
    :clause(clause) => put(edit shop.clauses, clause, it => it.id)
    :order(order) => put(edit shop.orders, order, it => it.id)
    :move_clause(id, before) => move(edit shop.clauses, id, before)
    :remove(id) => shop = shop.without(id)
    :currency(currency) => shop.currency = currency
    :everything(other) => shop = other
  }

  if shop.is_sound() { shop } else { none }
}

fn put<T: Copy + Owned>(edit items: List<T>, item: T, id_of: fn(T) -> Id) {
  match items.find_where(other => id_of(other) == id_of(item)) {
    some(at) => items[at] = item
    none => items.push(item)
  }
}

fn move(edit clauses: List<Clause>, id: Id, before: Id?) {
  // Dragging a clause never loses or repeats one.
  claim is_permutation(clauses, old clauses)

  moved = clauses.remove(clauses.find_where(it => it.id == id) else return)
  clauses.insert(clauses.find_where(it => it.id == before) else clauses.size, moved)
}

// Whether a change that was made while looking at `seen` would replace something that's newer.
pub fn is_stale(change: Change, seen: Shop, now: Shop) -> Bool {
  match change {
    :product(new) => differs(seen.products, now.products, it => it.id == new.id)
    :carton(new) => differs(seen.cartons, now.cartons, it => it.id == new.id)
    :service(new) => differs(seen.services, now.services, it => it.id == new.id)
    :destination(new) => differs(seen.destinations, now.destinations, it => it.id == new.id)
    :clause(new) => differs(seen.clauses, now.clauses, it => it.id == new.id)
    :order(new) => differs(seen.orders, now.orders, it => it.id == new.id)
    :move_clause(_, _) | :remove(_) | :currency(_) => false
    :everything(_) => seen != now
  }
}

fn differs<T: Equal>(seen: [T], now: [T], is_wanted: fn(T) -> Bool) -> Bool {
  seen.first_where(is_wanted) != now.first_where(is_wanted)
}

// Whether a change would give two things of one kind the same name, which would make the sentences
// about them ambiguous.
pub fn repeats_a_name(shop: Shop, change: Change) -> Bool {
  match change {
    :product(new) => shop.products.any(it => it.id != new.id and are_alike(it.name, new.name))
    :carton(new) => shop.cartons.any(it => it.id != new.id and are_alike(it.name, new.name))
    :service(new) => shop.services.any(it => it.id != new.id and are_alike(it.name, new.name))
    :destination(new) =>
      shop.destinations.any(it => it.id != new.id and are_alike(it.name, new.name))
    else => false
  }
}

fn are_alike(a: Str, b: Str) -> Bool { unicode.name_key(a) == unicode.name_key(b) }
