// The lemmas that `check_out_with` needs, kept out of the way of its claims.
part of checkout

// What the packer promises of a shipment holds of the order and the catalog that it came from. Its
// packing for no service also shows whether there's anything to offer.
proof fn packing_is_sound(packing: Packing, shop: Shop, order: Order, shipment: Shipment) {
  spec limits = Limits { cartons: shop.cartons, cap: shipment.limits.cap }

  require is_shipment_for(shipment, shop, order)
  require is_packing_of(packing, Job {
    units: shipment.units,
    limits: shipment.limits,
    rules: shop.rules(),
  })

  claim has_each_unit_once(packing, order)
  claim every parcel in packing.parcels {
    is_made_from(parcel, shop.products, shop.cartons) and is_in_smallest_box(parcel, limits)
  }

  claim is_shippable(shipment)
    == (packing.unshippable.is_empty() and not packing.parcels.is_empty())

  // The shipment's units and boxes are the catalog's, in another order.
  prove every unit in shipment.units { shop.products.has(unit) }
  prove every carton in shipment.limits.cartons { shop.cartons.has(carton) }
  prove if packing.unshippable.first() is some(unit) {
    shipment.units.has(unit) and not could_go_alone(unit, shipment.limits)
  }
}

// The same goes for each offer that's well packed, which also has at least one parcel.
proof fn offers_are_sound(offers: [Offer], shop: Shop, order: Order, shipment: Shipment) {
  require is_shipment_for(shipment, shop, order), is_shippable(shipment)
  require every offer in offers { is_well_packed(offer, shipment, shop.rules()) }
  claim every offer in offers {
    offer.parcels.size >= 1 and has_each_unit_once(Packing { parcels: offer.parcels }, order)
  }

  claim every offer in offers {
    every parcel in offer.parcels {
      is_made_from(parcel, shop.products, shop.cartons)
        and is_lawful(parcel, shop.rules(), shipment.limits.cap)
    }
  }

  prove every offer in offers { offer.parcels.size >= 1 } by {
    has_a_parcel(offer, shipment, shop.rules())
  }

  prove every offer in offers {
    every parcel in offer.parcels {
      is_made_from(parcel, shipment.units, shipment.limits.cartons)
        and is_lawful(parcel, shop.rules(), shipment.limits.cap)
    }
  }

  // The shipment's units and boxes are the catalog's, in another order.
  prove every unit in shipment.units { shop.products.has(unit) }
  prove every carton in shipment.limits.cartons { shop.cartons.has(carton) }
}
