// A clause that's being written, whose blanks may not all be filled yet.
import unicode
import ./catalog { Id }
import ./clauses { Band, Count, Rule }
import ./measures { Price, Weight }
import ./sentences { Topic }
import ./shop { are_distinct }

pub table Kind | topic: Topic | title: Str {
  alone        | :packing     | "Travel alone"
  apart        | :packing     | "Keep apart"
  at_most      | :packing     | "Limit per box"
  weight_cap   | :packing     | "Limit a parcel's weight"
  allow        | :routes      | "Offer a service"
  ban          | :routes      | "Keep a product off a service"
  rates        | :pricing     | "Weight bands"
  surcharge    | :pricing     | "Surcharge"
  free         | :pricing     | "Free delivery"
}

// There's one of these for each field of `Blanks` that's filled in.
pub type Blank = products | others | services | places | count | limit | amount | rows

// The blanks of each kind's form. Read from top to bottom, their labels make its sentence.
pub fn Kind.form(self) -> List<(Text, Blank)> {
  match self {
    :alone => [("Give a box of its own to each", :products)]
    :apart => [("Keep", :products), ("apart from", :others)]
    :at_most => [("In one box, put at most", :count), ("of these, counted together", :products)]
    :weight_cap => [("Keep parcels for", :places), ("to this weight or less, with the box", :limit)]
    :allow => [("For", :places), ("offer", :services)]
    :ban => [("Never send", :products), ("by", :services)]
    :rates => [
      ("Price", :services),
      ("to", :places),
      ("by each parcel's weight or bulk, whichever is greater", :rows),
    ]
    :surcharge => [("Add", :amount), ("to each parcel with", :products), ("sent by", :services)]
    :free => [("Make", :services), ("to", :places), ("free on orders of at least", :amount)]
  }
}

// How far down the form a blank is. One that it doesn't have comes last.
fn Kind.position_of(self, blank: Blank) -> Int {
  @form().find_where(((_, it)) => it == blank) else @form().size
}

pub data BandRow { key number: Int, up_to: Weight? = none, price: Price? = none }

// A blank that offers names. `typed` is what's in its field, and hasn't been picked from the list.
pub data NameBlank { picked: List<Id> = [], typed: Text = "" }

pub fn NameBlank.new(picked: [Id]) -> NameBlank { NameBlank { picked } }

// Each kind uses just the fields that its sentence has.
pub data Blanks {
  kind: Kind,
  products: NameBlank = NameBlank {},
  others: NameBlank = NameBlank {},
  services: NameBlank = NameBlank {},
  places: NameBlank = NameBlank {},
  count: Count? = none,
  limit: Weight? = none,
  amount: Price? = none,
  rows: List<BandRow> = [BandRow { number: 0 }],
}

pub fn Blanks.of(rule: Rule) -> Blanks {
  match rule {
    :alone(products) => Blanks { kind: :alone, products: NameBlank(products) }
    :apart(products, others) => Blanks {
      kind: :apart,
      products: NameBlank(products),
      others: NameBlank(others),
    }
    :at_most(count, products) => Blanks { kind: :at_most, count, products: NameBlank(products) }
    :weight_cap(places, limit) => Blanks { kind: :weight_cap, places: NameBlank(places), limit }
    :allow(places, services) => Blanks {
      kind: :allow,
      places: NameBlank(places),
      services: NameBlank(services),
    }
    :ban(services, products) => Blanks {
      kind: :ban,
      services: NameBlank(services),
      products: NameBlank(products),
    }
    :rates(services, places, bands) => Blanks {
      kind: :rates,
      services: NameBlank(services),
      places: NameBlank(places),
      rows: rows_of(bands),
    }
    :surcharge(services, products, amount) => Blanks {
      kind: :surcharge,
      services: NameBlank(services),
      products: NameBlank(products),
      amount,
    }
    :free(services, places, amount) => Blanks {
      kind: :free,
      services: NameBlank(services),
      places: NameBlank(places),
      amount,
    }
  }
}

fn rows_of(bands: [Band]) -> List<BandRow> {
  List.filled_by(bands.size, i => BandRow {
    number: i,
    up_to: bands[i].up_to,
    price: bands[i].price,
  })
}

pub fn Blanks.add_row(edit self) {
  @rows.push(BandRow { number: (@rows.last()?.number else 0) + 1 })
}

pub data Unfinished { advice: Text }

// What has been typed in a blank, and not picked from its list.
fn Blanks.unpicked_in(self, blank: Blank) -> Str {
  match blank {
    :products => unicode.trim(@products.typed)
    :others => unicode.trim(@others.typed)
    :services => unicode.trim(@services.typed)
    :places => unicode.trim(@places.typed)
    :count | :limit | :amount | :rows => ""
  }
}

pub fn Blanks.finish(self) -> Rule {
  // No clause is made that leaves out something which she has typed.
  claim if succeeds {
    every names in [@products, @others, @services, @places] { unicode.trim(names.typed).is_empty() }
  }

  unpicked = Blank.all.filter(blank => not @unpicked_in(blank).is_empty())
  if unpicked.min_by(blank => @kind.position_of(blank)) is some(topmost) {
    fail Unfinished { advice: "Pick “{@unpicked_in(topmost)}” from the list, or clear it." }
  }

  rule: Rule = match @kind {
    :alone => :alone(@products.picked)
    :apart => :apart(@products.picked, @others.picked)
    :at_most => :at_most(needed(@count, "a number from 1 to 999"), @products.picked)
    :weight_cap => :weight_cap(@places.picked, needed(@limit, "a weight above 0"))
    :allow => :allow(@places.picked, @services.picked)
    :ban => :ban(@services.picked, @products.picked)
    :rates => :rates(@services.picked, @places.picked, bands_of(@rows))
    :surcharge => :surcharge(@services.picked, @products.picked, needed(@amount, "an amount"))
    :free => :free(@services.picked, @places.picked, needed(@amount, "an amount"))
  }

  for (subject, ids) in rule.mentions() {
    if ids.is_empty() { fail Unfinished { advice: "Choose a {subject.name}." } }
  }

  rule
}

fn needed<T: Owned>(take entered: T?, what: Str) -> T {
  entered else fail Unfinished { advice: "Enter {what}." }
}

// Rows that were left wholly blank don't count.
fn bands_of(rows: [BandRow]) -> List<Band> {
  bands = rows.filter(row => row.up_to is not none or row.price is not none).map(row => Band {
    up_to: needed(row.up_to, "a weight for each band"),
    price: needed(row.price, "a price for each band"),
  })

  if bands.is_empty() { fail Unfinished { advice: "Enter at least one band." } }
  if not are_distinct(bands.map(band => band.up_to.units)) {
    fail Unfinished { advice: "Give each band a different weight." }
  }

  bands.sorted_by(band => band.up_to)
}
