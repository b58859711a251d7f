// A clause that's being written, whose blanks may not all be filled yet.
import unicode
import ./catalog { Id }
import ./clauses { Band, Count, Rule }
import ./measures { Price, Weight }
import ./sentences { Topic }
import ./shop { are_distinct }

pub table Kind | topic: Topic | title: Str {
  alone        | :packing     | "Travel alone"
  apart        | :packing     | "Keep apart"
  at_most      | :packing     | "Limit per box"
  weight_cap   | :packing     | "Limit a parcel's weight"
  allow        | :routes      | "Offer a service"
  ban          | :routes      | "Keep a product off a service"
  rates        | :pricing     | "Weight bands"
  surcharge    | :pricing     | "Surcharge"
  free         | :pricing     | "Free delivery"
}

pub data BandRow { key number: Int, up_to: Weight? = none, price: Price? = none }

// A blank that offers names. `typed` is what's in its field, and hasn't been picked from the list.
pub data NameBlank { picked: List<Id> = [], typed: Text = "" }

pub fn NameBlank.new(picked: [Id]) -> NameBlank { NameBlank { picked } }

// Each kind uses just the fields that its sentence has.
pub data Blanks {
  kind: Kind,
  products: NameBlank = NameBlank {},
  others: NameBlank = NameBlank {},
  services: NameBlank = NameBlank {},
  places: NameBlank = NameBlank {},
  count: Count? = none,
  limit: Weight? = none,
  amount: Price? = none,
  rows: List<BandRow> = [BandRow { number: 0 }],
}

pub fn Blanks.of(rule: Rule) -> Blanks {
  match rule {
    :alone(products) => Blanks { kind: :alone, products: NameBlank(products) }
    :apart(products, others) => Blanks {
      kind: :apart,
      products: NameBlank(products),
      others: NameBlank(others),
    }
    :at_most(count, products) => Blanks { kind: :at_most, count, products: NameBlank(products) }
    :weight_cap(places, limit) => Blanks { kind: :weight_cap, places: NameBlank(places), limit }
    :allow(places, services) => Blanks {
      kind: :allow,
      places: NameBlank(places),
      services: NameBlank(services),
    }
    :ban(services, products) => Blanks {
      kind: :ban,
      services: NameBlank(services),
      products: NameBlank(products),
    }
    :rates(services, places, bands) => Blanks {
      kind: :rates,
      services: NameBlank(services),
      places: NameBlank(places),
      rows: rows_of(bands),
    }
    :surcharge(services, products, amount) => Blanks {
      kind: :surcharge,
      services: NameBlank(services),
      products: NameBlank(products),
      amount,
    }
    :free(services, places, amount) => Blanks {
      kind: :free,
      services: NameBlank(services),
      places: NameBlank(places),
      amount,
    }
  }
}

fn rows_of(bands: [Band]) -> List<BandRow> {
  List.filled_by(bands.size, i => BandRow {
    number: i,
    up_to: bands[i].up_to,
    price: bands[i].price,
  })
}

pub fn Blanks.add_row(edit self) {
  @rows.push(BandRow { number: (@rows.last()?.number else 0) + 1 })
}

pub data Unfinished { advice: Text }

fn Blanks.names_from_top(self) -> [NameBlank; 4] {
  if @kind == :allow { return [@products, @others, @places, @services] }
  [@products, @others, @services, @places]
}

pub fn Blanks.finish(self) -> Rule {
  // No clause is made that leaves out something which she has typed.
  claim if succeeds {
    every names in [@products, @others, @services, @places] { unicode.trim(names.typed).is_empty() }
  }

  for names in @names_from_top() {
    text = unicode.trim(names.typed)
    if not text.is_empty() {
      fail Unfinished { advice: "Pick “{text}” from the list, or clear it." }
    }
  }

  rule: Rule = match @kind {
    :alone => :alone(@products.picked)
    :apart => :apart(@products.picked, @others.picked)
    :at_most => :at_most(needed(@count, "a number from 1 to 999"), @products.picked)
    :weight_cap => :weight_cap(@places.picked, needed(@limit, "a weight above 0"))
    :allow => :allow(@places.picked, @services.picked)
    :ban => :ban(@services.picked, @products.picked)
    :rates => :rates(@services.picked, @places.picked, bands_of(@rows))
    :surcharge => :surcharge(@services.picked, @products.picked, needed(@amount, "an amount"))
    :free => :free(@services.picked, @places.picked, needed(@amount, "an amount"))
  }

  for (subject, ids) in rule.mentions() {
    if ids.is_empty() { fail Unfinished { advice: "Choose a {subject.name}." } }
  }

  rule
}

fn needed<T: Owned>(take entered: T?, what: Str) -> T {
  entered else fail Unfinished { advice: "Enter {what}." }
}

// Rows that were left wholly blank don't count.
fn bands_of(rows: [BandRow]) -> List<Band> {
  bands = rows.filter(row => row.up_to is not none or row.price is not none).map(row => Band {
    up_to: needed(row.up_to, "a weight for each band"),
    price: needed(row.price, "a price for each band"),
  })

  if bands.is_empty() { fail Unfinished { advice: "Enter at least one band." } }
  if not are_distinct(bands.map(band => band.up_to.units)) {
    fail Unfinished { advice: "Give each band a different weight." }
  }

  bands.sorted_by(band => band.up_to)
}
