// The shop that's being worked on. Other files read it here, and change it through these functions.
import ./rules/catalog { Id }
import ./rules/checkout { check_out }
import ./rules/example { example_shop }

pub var shop = example_shop()

var chosen_order: Id? = none

pub live checkouts = @shop.orders.map(order => check_out(@shop, order))

// The order that's on the bench. If the chosen one has gone, it's the first.
pub live current =
  @checkouts.first_where(it => it.order.id == @chosen_order) else @checkouts.first()

pub fn show_order(id: Id) { @chosen_order = id }
