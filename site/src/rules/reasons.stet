// Says in words why an order came out as it did.
import ./catalog { Product }
import ./checkout { Checkout, Standing, cap_for }
import ./measures { Money, kg }
import ./quotes { Refused }
import ./shop { Shop }
import ./spots { fits_when_turned }

pub fn price_label(shop: Shop, price: Money) -> Text {
  if price == 0 { "Free" } else { shop.money(price) }
}

pub fn describe_standing(shop: Shop, standing: Standing) -> Text {
  match standing {
    :empty => "Empty"
    :stranded => "No way to ship"
    :ships(price) => if price == 0 { "Ships free" } else { "From {shop.money(price)}" }
  }
}

pub fn why_unshippable(shop: Shop, checkout: Checkout, unit: Product) -> Text {
  if shop.cartons.is_empty() { return "The shop has no boxes yet." }
  roomy = shop.cartons.filter(carton => fits_when_turned(unit.size, carton.size))
  if roomy.is_empty() { return "At {unit.size.label()}, it doesn't fit in any box." }
  is_carried = roomy.any(carton => unit.weight <= carton.max_load)
  if is_carried and cap_for(shop.rules(), checkout.order.destination) is some(cap) {
    return "With its box, it's over your {kg(cap)} limit for {shop.name_of(checkout.order.destination)}."
  }

  "At {kg(unit.weight)}, it's too heavy for every box that it fits in."
}

pub fn why_refused(refused: Refused, destination: Str) -> Text {
  service = refused.service
  match refused.refusal {
    :not_allowed => "No clause offers it for {destination}."
    :no_rates => "No clause gives its prices to {destination}."
    :unit(alone, objection) => {
      boxed = "{alone.units[0].name}, boxed by itself,"
      match objection {
        :banned(product) => "The order holds {product}, which you never send this way."
        :too_heavy(weight) =>
          "{boxed} weighs {kg(weight)}, over its {kg(service.max_weight)} limit."
        :too_long(length) => "{boxed} is {length} cm long, over its {service.max_length} cm limit."
        :above_bands(billed) => "{boxed} is billed as {kg(billed)}, above your heaviest band."
      }
    }
  }
}
