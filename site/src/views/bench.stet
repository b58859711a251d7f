// The order that's being looked at, from what's in it to what its buyer would see.
import ../rules/checkout { Checkout }
import ./parcel_list { ParcelList }

pub view Bench(checkout: Checkout) {
  <article class="bench panel">
    <header class="row"><h2>{checkout.order.name}</h2></header>
    <ParcelList checkout={checkout}/>
  </article>
}
