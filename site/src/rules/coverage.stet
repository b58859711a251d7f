// Tries every product to every destination, to find the gaps that the sample orders miss.
import ./catalog { Id }
import ./checkout { Standing, check_out }
import ./orders { Line, Order, Quantity }
import ./shop { Shop }

// The order isn't one of the shop's, so its id means nothing.
pub data Trial { order: Order, standing: Standing }

// The keys are a product's id and a destination's.
pub fn try_everything(shop: Shop, quantity: Quantity) -> Map<(Id, Id), Trial> {
  var trials = Map<(Id, Id), Trial>()
  for product in shop.products {
    for destination in shop.destinations {
      order = Order {
        id: 0,
        name: "{quantity} × {product.name}",
        destination: destination.id,
        lines: [Line { product: product.id, quantity }],
      }

      trials[(product.id, destination.id)] = Trial {
        order,
        standing: check_out(shop, order).standing(),
      }
    }
  }

  trials
}
