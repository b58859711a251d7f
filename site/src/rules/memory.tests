import ./by_name { order_named }
import ./checkout { check_out, check_out_with }
import ./clauses { Clause, Rule }
import ./example { air, bike, candle, example_shop, mainland, post, town }
import ./shop { Shop }
import ./sketches { Sketch }
import ./workings { work_out }

// The shops on the way from one to another, with one thing changed at each step.
fn steps_between(take shop: Shop, last: Shop) -> List<Shop> {
  var steps: List<Shop> = [shop]
  for i in 0..10 {
    shop.clauses[i] = last.clauses[i]
    steps.push(shop)
    match i % 4 {
      0 => shop.products[i / 4] = last.products[i / 4]
      1 => shop.cartons[i / 4] = last.cartons[i / 4]
      2 => shop.services[i / 4] = last.services[i / 4]
      else => shop.orders[i / 4] = last.orders[i / 4]
    }

    steps.push(shop)
  }

  steps
}

test "after any step, the parcels, prices and marks are those of a fresh start" (
  first: Sketch,
  last: Sketch,
  is_ticked: Bool,
) {
  var memory = Memory(), start = first.shop()
  start.orders[2].wants_one_box = is_ticked
  for i, shop in steps_between(start, last.shop()) {
    chosen = shop.orders[i / 3 % 3].id
    (now, fresh) = (work_out(shop, chosen, memory), work_out(shop, chosen, Memory()))
    expect now.checkouts == shop.orders.map(order => check_out(shop, order))
    expect now.shaping == fresh.shaping

    // Nor does it keep what an earlier shop needed.
    expect now.memory.used == fresh.memory.used
    memory = now.memory
  }
}

// The services for which Housewarming is packed again, once it has another clause.
fn repacked_for(rule: Rule) -> List<Text> {
  var shop = example_shop()
  order = copy order_named(shop, "Housewarming")
  shop.orders = [order]
  before = work_out(shop, none, Memory()).memory
  shop.clauses.insert(0, Clause { id: 900, rule })
  var memory = before.next()
  _ = check_out_with(shop, order, edit memory)
  for_none = memory.used.packings.keys().filter(job => not before.used.packings.has(job))
  for_one = memory.used.attempts.keys().filter(job => not before.used.attempts.has(job))
  for_none.map(_ => Text("none")) + for_one.map(job => Text(job.service.name))
}

test "a ticked order's one box is remembered, and so is finding that there's none" {
  var shop = example_shop()
  for edit order in shop.orders { order.wants_one_box = true }

  wholes = work_out(shop, none, Memory()).memory.next().older.wholes.values()
  expect wholes.any(it => it is none) and wholes.any(it => it is not none)
}

test "a clause only repacks an order for the services whose packing it bears on" {
  (book, bands) = (example.book, [Band { up_to: 30, price: 1 }])
  expect repacked_for(:alone([book])) == ["none", "Standard post", "Courier"]
  expect repacked_for(:surcharge([post], [book], 1)) == ["Standard post"]
  expect repacked_for(:rates([post], [mainland], bands)) == ["Standard post"]
  harmless: List<Rule> = [
    :alone([candle]),
    :apart([book], [candle]),
    :at_most(1, [candle]),
    :weight_cap([town], 2),
    :allow([mainland], [post, bike]),
    :ban([post], [book]),
    :rates([air], [mainland], bands),
    :surcharge([bike], [book], 1),
    :surcharge([post], [candle], 1),
    :free([post], [mainland], 1),
  ]
  for rule in harmless { expect repacked_for(rule).is_empty() }
}
