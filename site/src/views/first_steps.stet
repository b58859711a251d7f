// What the workbench shows until there's an order to put on it.
import icons { Icon }
import ../rules/blanks { Blanks }
import ../state
import ./catalog_forms { Category, open_form }
import ./clause_editor { write_clause }
import ./order_list { start_order }

fn add(category: Category) { open_form(category, state.new_id()) }

pub view FirstSteps() {
  live shop = state.shop
  live has_route = @shop.rules().any(rule => rule is :allow(_, _))
  live has_rates = @shop.rules().any(rule => rule is :rates(_, _, _))
  live has_place = not @shop.destinations.is_empty()
  live can_route = @has_place and not @shop.services.is_empty()

  <section class="panel stack">
    <h2>"Seven steps to your first checkout"</h2>
    <ol>
      <Step
        text="Add something that you sell"
        is_done={not @shop.products.is_empty()}
        on.click={add(:product)}
      />
      <Step
        text="Add a size of box"
        is_done={not @shop.cartons.is_empty()}
        on.click={add(:carton)}
      />
      <Step
        text="Add a delivery service"
        is_done={not @shop.services.is_empty()}
        on.click={add(:service)}
      />
      <Step text="Add a destination" is_done={@has_place} on.click={add(:destination)}/>
      <Step
        text="Offer the service there"
        is_done={@has_route}
        disabled={not @can_route}
        on.click={write_clause(Blanks { kind: :allow })}
      />
      <Step
        text="Price its weight bands"
        is_done={@has_rates}
        disabled={not @can_route}
        on.click={write_clause(Blanks { kind: :rates })}
      />
      <Step
        text="Try a sample order"
        is_done={false}
        disabled={not @has_place}
        on.click={start_order()}
      />
    </ol>
  </section>
}

view Step(text: Str, is_done: Bool, ...button) {
  <li class.success={is_done}>
    <Icon name={if is_done { icons.circle_check } else { icons.circle_dashed }}/>
    <button ...>{text}</button>
    if is_done { <small>"Done"</small> }
  </li>
}
