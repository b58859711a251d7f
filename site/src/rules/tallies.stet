// How the page lists some units, as in "4 × Stoneware mug".
import ./catalog { Product }

pub data Tally { product: Product, count: Int }

// Counts the units of each product, in the order that they first appear.
pub fn tally(units: [Product]) -> List<Tally> {
  // The page lists a parcel from this, so no unit may be lost or counted twice on the way.
  claim every row in result { row.count == units.count(unit => unit.id == row.product.id) }
  claim every unit in units { result.any(row => row.product.id == unit.id) }
  claim every i, row in result {
    units.has(row.product)
      and every earlier in 0..i { result[earlier].product.id != row.product.id }
  }

  var counts = Map<Int, Tally>()
  for done, unit in units {
    invariant every id, row in counts {
      row.product.id == id
        and units.has(row.product)
        and row.count == units[..done].count(it => it.id == id)
    }

    invariant every it in units[..done] { counts.has(it.id) }

    counts.get_or_insert(unit.id, Tally { product: unit, count: 0 }).count += 1
  }

  counts.values()
}
