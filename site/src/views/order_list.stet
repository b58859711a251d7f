// Every sample order at a glance, with those that can't ship marked.
import icons { Icon }
import ../rules/checkout { Checkout }
import ../rules/orders { Order }
import ../rules/reasons { describe_standing }
import ../state

pub view OrderList() {
  live stranded = state.checkouts.count(checkout => checkout.standing() is :stranded)
  live shipping = state.checkouts.count(checkout => checkout.standing() is :ships(_))

  <section class="order-list" aria-label="Sample orders">
    <header class="row">
      <h2>"Sample orders"</h2>
      <p class="row score" role="status">
        if @shipping > 0 { <span class="status success">"{@shipping} can ship"</span> }
        if @stranded > 0 {
          <span class="status danger">"{@stranded} with no way to ship"</span>
        }
      </p>
      <a class="narrow-only" href="#clauses">"Go to your clauses"</a>
    </header>
    <div class="tiles">
      for checkout in state.checkouts key checkout.order.id { <OrderTile checkout={checkout}/> }
      <button
        class="plain tile new"
        disabled={state.shop.destinations.is_empty()}
        on.click={start_order()}
      >
        <Icon name={icons.plus}/>"New sample order"
      </button>
    </div>
  </section>
}

pub fn start_order() {
  destination = state.shop.destinations.first()?.id else return
  name = "Order {state.shop.orders.size + 1}"
  state.add_order(Order { id: state.new_id(), name, destination })
  Window.focus("order-name")
}

view OrderTile(checkout: Checkout) {
  (order, standing) = (checkout.order, checkout.standing())

  <button
    class="plain tile"
    class.stranded={standing is :stranded}
    aria-pressed={state.current?.order.id == order.id}
    on.click={state.show_order(order.id)}
  >
    <strong>{order.name}</strong>
    <small class="muted">{state.shop.name_of(order.destination)}</small>
    <small class="standing">
      if standing is :stranded { <Icon name={icons.triangle_alert}/> }
      {describe_standing(state.shop, standing)}
    </small>
  </button>
}
