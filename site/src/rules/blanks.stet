// A clause that's being written, whose blanks may not all be filled yet.
import ./catalog { Id }
import ./clauses { Band, Count, Rule }
import ./measures { Price, Weight }
import ./sentences { Topic }
import ./shop { are_distinct }

pub table Kind | topic: Topic | title: Str {
  alone        | :packing     | "Travel alone"
  apart        | :packing     | "Keep apart"
  at_most      | :packing     | "Limit per box"
  weight_cap   | :packing     | "Limit a parcel's weight"
  allow        | :routes      | "Offer a service"
  ban          | :routes      | "Keep a product off a service"
  rates        | :pricing     | "Weight bands"
  surcharge    | :pricing     | "Surcharge"
  free         | :pricing     | "Free delivery"
}

pub data BandRow { key number: Int, up_to: Weight? = none, price: Price? = none }

// Each kind uses just the fields that its sentence has.
pub data Blanks {
  kind: Kind,
  products: List<Id> = [],
  others: List<Id> = [],
  services: List<Id> = [],
  places: List<Id> = [],
  count: Count? = none,
  limit: Weight? = none,
  amount: Price? = none,
  rows: List<BandRow> = [BandRow { number: 0 }],
}

pub fn Blanks.of(rule: Rule) -> Blanks {
  match rule {
    :alone(products) => Blanks { kind: :alone, products }
    :apart(products, others) => Blanks { kind: :apart, products, others }
    :at_most(count, products) => Blanks { kind: :at_most, count, products }
    :weight_cap(places, limit) => Blanks { kind: :weight_cap, places, limit }
    :allow(places, services) => Blanks { kind: :allow, places, services }
    :ban(services, products) => Blanks { kind: :ban, services, products }
    :rates(services, places, bands) => Blanks {
      kind: :rates,
      services,
      places,
      rows: rows_of(bands),
    }
    :surcharge(services, products, amount) => Blanks {
      kind: :surcharge,
      services,
      products,
      amount,
    }
    :free(services, places, amount) => Blanks { kind: :free, services, places, amount }
  }
}

fn rows_of(bands: [Band]) -> List<BandRow> {
  List.filled_by(bands.size, i => BandRow {
    number: i,
    up_to: bands[i].up_to,
    price: bands[i].price,
  })
}

pub fn Blanks.add_row(edit self) {
  @rows.push(BandRow { number: (@rows.last()?.number else 0) + 1 })
}

pub data Unfinished { advice: Text }

pub fn Blanks.finish(self) -> Rule {
  rule: Rule = match @kind {
    :alone => :alone(@products)
    :apart => :apart(@products, @others)
    :at_most => :at_most(needed(@count, "a number from 1 to 999"), @products)
    :weight_cap => :weight_cap(@places, needed(@limit, "a weight above 0"))
    :allow => :allow(@places, @services)
    :ban => :ban(@services, @products)
    :rates => :rates(@services, @places, bands_of(@rows))
    :surcharge => :surcharge(@services, @products, needed(@amount, "an amount"))
    :free => :free(@services, @places, needed(@amount, "an amount"))
  }

  for (subject, ids) in rule.mentions() {
    if ids.is_empty() { fail Unfinished { advice: "Choose a {subject.name}." } }
  }

  rule
}

fn needed<T: Owned>(take entered: T?, what: Str) -> T {
  entered else fail Unfinished { advice: "Enter {what}." }
}

// Rows that were left wholly blank don't count.
fn bands_of(rows: [BandRow]) -> List<Band> {
  bands = rows.filter(row => row.up_to is not none or row.price is not none).map(row => Band {
    up_to: needed(row.up_to, "a weight for each band"),
    price: needed(row.price, "a price for each band"),
  })

  if bands.is_empty() { fail Unfinished { advice: "Enter at least one band." } }
  if not are_distinct(bands.map(band => band.up_to.units)) {
    fail Unfinished { advice: "Give each band a different weight." }
  }

  bands.sorted_by(band => band.up_to)
}
