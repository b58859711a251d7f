// All that has to be packed to draw the workbench.
import ./catalog { Id }
import ./checkout { Checkout, check_out_with }
import ./marks { shaping_clauses }
import ./memory { Memory }
import ./shop { Shop }

// `current` is the order that's on the bench, and `shaping` has the clauses that affect it.
pub data Workings {
  checkouts: List<Checkout>,
  current: Checkout?,
  shaping: List<Id>,
  memory: Memory,
}

// If the chosen order has gone, the first is on the bench.
pub fn work_out(shop: Shop, chosen: Id?, last_time: Memory) -> Workings {
  var memory = last_time.next()
  checkouts = shop.orders.map(order => check_out_with(shop, order, edit memory))
  current = checkouts.first_where(it => it.order.id == chosen) else checkouts.first()
  shaping = current.map(checkout => shaping_clauses(shop, checkout, edit memory)) else []
  Workings { checkouts, current, shaping, memory }
}
