import ./by_name { order_named }
import ./checkout { check_out }
import ./example { example_shop, overseas }
import ./outcomes { either_way, parcels_shown }
import ./sketches { Sketch }

fn marks(shop: Shop, checkout: Checkout) -> List<Id> {
  var memory = Memory()
  shaping_clauses(shop, checkout, edit memory)
}

test "a clause that only changes the packing for no service isn't marked" {
  var shop = example_shop()
  clause = Clause { id: 900, rule: :weight_cap([overseas], 5) }
  shop.clauses.push(clause)
  expect not marks(shop, check_out(shop, order_named(shop, "Pair of pans"))).has(clause.id)
}

fn check_marks(shop: Shop) {
  for order in either_way(shop) + [Order { ..shop.orders[0], lines: [] }] {
    now = check_out(shop, order)
    marked = marks(shop, now)
    for clause in shop.clauses {
      then = check_out(shop.without(clause.id), order)
      differs = parcels_shown(now) != parcels_shown(then) or now.quotes.offers != then.quotes.offers
      expect marked.has(clause.id) == differs
    }
  }
}

test "a clause is marked just when checking out again without it makes a difference" {
  check_marks(example_shop())
}

test "clauses are marked that way in any shop" (sketch: Sketch) { check_marks(sketch.shop()) }
