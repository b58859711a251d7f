// The order that's being looked at, from what's in it to what its buyer would see.
import ../rules/catalog { Id }
import ../rules/checkout { Checkout }
import ./basket { Basket, OrderHeader }
import ./checkout_panel { CheckoutPanel }
import ./parcel_list { ParcelList }

pub view Bench(checkout: Checkout) {
  var picked_service: Id? = none

  // The cheapest stands in until the buyer picks, or if what they picked is no longer offered.
  live offer = checkout.quotes.offers.first_where(it => it.service.id == @picked_service)
    else checkout.quotes.offers.first()

  <article class="bench panel">
    <OrderHeader order={checkout.order}/>
    <Basket order={checkout.order}/>
    if checkout.order.lines.is_empty() {
      <p class="empty">"Add something to this order to see it packed and priced."</p>
    } else {
      <div class="outcome">
        <ParcelList checkout={checkout} offer={@offer}/>
        <CheckoutPanel checkout={checkout} picked={@offer} on.pick={@picked_service = value}/>
      </div>
    }
  </article>
}
