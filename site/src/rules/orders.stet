// A sample order, which the shopkeeper makes up to try her clauses.
import unicode
import ./catalog { Id, Name }

pub const max_quantity = 99

pub type Quantity = Int where 1 <= it <= max_quantity, "Enter a quantity from 1 to 99."

pub fn read_quantity(typed: Str) -> Quantity? {
  Quantity.of(try unicode.trim(typed).parse_digits(10))
}

expect ["1", " 24 ", "07", "99"].filter_map(read_quantity) == [1, 24, 7, 99]

expect ["", "0", "100", "2.5", "2,5", "-3", "1e1", "2 4", "two"].filter_map(read_quantity)
  .is_empty()

pub data Line { key product: Id, quantity: Quantity }

pub data Order {
  key id: Id,
  name: Name,
  destination: Id,
  lines: List<Line> = [],
  wants_one_box: Bool = false,
}

pub fn quantity_of(lines: [Line], product: Id) -> Int {
  lines.sum(line => if line.product == product { line.quantity } else { 0 })
}

// Adds units of a product, or takes them away, and stops at none or at the most that's allowed.
pub fn Order.add(edit self, product: Id, units: Int) {
  claim every other: Id {
    other == product or quantity_of(@lines, other) == quantity_of(old @lines, other)
  }

  // An order in a sound shop has at most one line for each product.
  claim if (old @lines).count(line => line.product == product) <= 1 {
    quantity_of(@lines, product) == max(0, min(quantity_of(old @lines, product) + units, 99))
  }

  wanted = min(quantity_of(@lines, product) + units, max_quantity)
  quantity = Quantity.of(wanted) else return @lines.retain(line => line.product != product)
  if edit @lines.first_where(it => it.product == product) is some(line) {
    line.quantity = quantity
  } else {
    @lines.push(Line { product, quantity })
  }
}
