// The delivery options as a buyer would see them, and under those, why the rest aren't there.
import icons { Icon }
import ../rules/blanks { Blanks, Kind, NameBlank }
import ../rules/catalog { Id }
import ../rules/checkout { Checkout }
import ../rules/measures { Money }
import ../rules/quotes { Offer, Refused, Shipment }
import ../rules/reasons { price_label, why_refused }
import ../state
import ./clause_editor { write_clause }

pub view CheckoutPanel(checkout: Checkout, picked: Offer?, on.pick: Id) {
  <section class="checkout" aria-label="Checkout">
    <h3 class="eyebrow">"What the buyer sees"</h3>
    if picked is some(chosen) {
      <div class="till">
        <div role="radiogroup" aria-label="Delivery options">
          for offer in checkout.quotes.offers key offer.service.id {
            <DeliveryOption
              offer={offer}
              misses_one_box={checkout.misses_one_box(offer)}
              is_picked={offer == chosen}
              on.pick={on.pick(offer.service.id)}
            />
          }
        </div>
        <Totals goods={checkout.shipment.goods} offer={chosen}/>
      </div>
      if chosen.is_free {
        <p class="waived muted">
          "A clause makes this free, so you waive {state.shop.money(chosen.cost())}."
        </p>
      }
    } else {
      <NoOptions checkout={checkout}/>
    }
    if not checkout.quotes.refused.is_empty() { <Refusals checkout={checkout}/> }
  </section>
}

view DeliveryOption(offer: Offer, misses_one_box: Bool, is_picked: Bool, on.pick) {
  <label class="option">
    <input type="radio" name="delivery" checked={is_picked} on.change={on.pick()}/>
    <span>
      <strong class="service">{offer.service.name}</strong>
      <small class="muted">{offer.service.arrives}</small>
      <small class="muted parcel-count">{offer.parcels.size.with_noun("parcel", "parcels")}</small>
      if misses_one_box { <small class="warning">"Can't go in one box"</small> }
    </span>
    <strong class="price">{price_label(state.shop, offer.price())}</strong>
  </label>
}

view Totals(goods: Money, offer: Offer) {
  <dl class="totals">
    <div><dt>"Goods"</dt><dd>{state.shop.money(goods)}</dd></div>
    <div><dt>"Delivery"</dt><dd>{price_label(state.shop, offer.price())}</dd></div>
    <div class="total"><dt>"Total"</dt><dd>{state.shop.money(goods + offer.price())}</dd></div>
  </dl>
}

view NoOptions(checkout: Checkout) {
  <div class="no-options">
    <Icon name={icons.ban}/>
    <strong>"Sorry, we can't deliver this order."</strong>
    <small>
      if not checkout.packing.unshippable.is_empty() {
        "Nothing is offered while part of an order is unshippable."
      } else if checkout.quotes.refused.is_empty() {
        "The shop has no delivery services yet."
      } else {
        "No service can take all of it to {state.shop.name_of(checkout.order.destination)}."
      }
    </small>
  </div>
}

view Refusals(checkout: Checkout) {
  surprises_first = checkout.quotes.refused.sorted_by(it => it.refusal is :not_allowed)

  <h3 class="eyebrow">"Not offered, and why"</h3>
  <ul class="refusals">
    for refused in surprises_first key refused.service.id {
      <li class.expected={refused.refusal is :not_allowed}>
        <strong>"{refused.service.name}: "</strong>
        <span class="why">
          {why_refused(refused, state.shop.name_of(checkout.order.destination))}
        </span>
        <Remedy refused={refused} shipment={checkout.shipment}/>
      </li>
    }
  </ul>
}

// Where a new clause could help, this starts one with its blanks filled in.
view Remedy(refused: Refused, shipment: Shipment) {
  (verb, start) = remedy_for(refused, shipment) else return

  <button class="link" aria-label="{verb} {refused.service.name}" on.click={write_clause(start)}>
    "{verb} it"
  </button>
}

fn remedy_for(refused: Refused, shipment: Shipment) -> (Text, Blanks)? {
  route = Blanks {
    kind: :allow,
    services: NameBlank([refused.service.id]),
    places: NameBlank([shipment.destination]),
  }

  match refused.refusal {
    :not_allowed => ("Offer", route)
    :no_rates => ("Price", Blanks { ..route, kind: :rates })
    :unit(_, _) => none
  }
}
