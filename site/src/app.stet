import ./rules/checkout { check_out }
import ./rules/example { example_shop }
import ./rules/isometric
import ./views/pictures { ParcelPicture }

view Page() {
  shop = example_shop()
  parcels = check_out(shop, shop.orders[0]).shipment.parcels
  largest = parcels.map(parcel => isometric.extent(parcel.carton.size)).max() else 0.0

  <main class="flow">
    <h1>"Shipping Rate Rule Builder"</h1>
    <div class="columns">
      for i, parcel in parcels key i { <ParcelPicture parcel={parcel} largest={largest}/> }
    </div>
  </main>
}
