// The cheapest delivery for each product to each destination.
import extra/data_table { column }
import ../rules/coverage { Trial, try_everything }
import ../rules/orders { Order, Quantity }
import ../rules/reasons { describe_standing }
import ../state
import ./pictures { Swatch }

// This is outside the view, so that it's still set after a trip to the workbench.
var quantity: Quantity = 1

pub view CoveragePage() {
  live trials = try_everything(state.shop, @quantity)
  live gaps = @trials.count((_, trial) => trial.standing is :stranded)
  live columns = [column("name", "Product", cell_class: "wrap")]
    + state.shop.destinations.map(place => column("{place.id}", place.name, has_data: false))
  live table = data_table.table(state.shop.products, it => "{it.id}", @columns, is_paged: false)

  <div class="sheet">
    <section class="panel stack">
      <header class="row">
        <hgroup>
          <h2>"Gaps: {@gaps} of {@trials.size}"</h2>
          <p>
            "Every product, ordered by itself, to every destination. Pick one to keep it as a sample order."
          </p>
        </hgroup>
        <label>
          "Units in each order: {@quantity}"
          <input
            type="range"
            min="1"
            max="24"
            aria-label="Units in each order"
            value={edit @quantity}
          />
        </label>
      </header>
      <data_table.Table
        table={@table}
        label="Coverage"
        empty="There are no products in your catalog yet."
      >
        view cell(product, field) {
          if field.to_int() is some(place) {
            if @trials.get((product.id, place)) is some(trial) { <TrialButton trial={trial}/> }
          } else {
            <span><Swatch picture={product.picture}/>" {product.name}"</span>
          }
        }
      </data_table.Table>
    </section>
  </div>
}

view TrialButton(trial: Trial) {
  outcome = describe_standing(state.shop, trial.standing)

  <button
    class="plain trial"
    class.gap={trial.standing is :stranded}
    aria-label="{trial.order.name} to {state.shop.name_of(trial.order.destination)}: {outcome}"
    on.click={keep_as_sample(trial.order)}
  >
    {outcome}
  </button>
}

fn keep_as_sample(order: Order) {
  match state.shop.orders.first_where(
    it => it.lines == order.lines and it.destination == order.destination and not it.wants_one_box
  ) {
    some(same) => state.show_order(same.id)
    none => state.add_order(Order { ..order, id: state.new_id() })
  }
}
