// What the tests of marks and of previews both compare.
import ./checkout { Checkout }
import ./orders { Order }
import ./parcels { Parcel }
import ./shop { Shop }

// Every list of parcels that the page can show for an order.
pub fn parcels_shown(checkout: Checkout) -> List<List<Parcel>> {
  offers = checkout.quotes.offers
  if offers.is_empty() { [checkout.packing.parcels] } else { offers.map(offer => offer.parcels) }
}

// Each of the shop's orders, as it is and ticked.
pub fn either_way(shop: Shop) -> List<Order> {
  shop.orders + shop.orders.map(it => Order { ..it, id: it.id + 500, wants_one_box: true })
}
