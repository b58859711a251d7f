import ./example { example_shop }
import ./sentences { topic_of }
import ./sketches { Sketch }

test "a clause that's opened and saved is unchanged, and stays under its heading" {
  for rule in example_shop().rules() + [Rule.weight_cap([1], 5)] {
    expect Blanks.of(rule).finish() == rule
    expect Blanks.of(rule).kind.topic == topic_of(rule)
  }
}

test "opening and saving keeps every name in a clause's lists" (sketch: Sketch) {
  for clause in sketch.shop().clauses { expect Blanks.of(clause.rule).finish() == clause.rule }
}

test "a clause with nothing filled in isn't finished" (kind: Kind) {
  blanks = Blanks { kind }
  expect blanks.finish() fails Unfinished { .. }
}

test "bands are sorted, blank rows are skipped, and the rest have to be whole and different" {
  heavy = BandRow { number: 0, up_to: 5, price: 9 }
  light = BandRow { number: 1, up_to: 1, price: 3 }
  blank = BandRow { number: 2 }
  expect bands_of([heavy, blank, light])
    == [Band { up_to: 1, price: 3 }, Band { up_to: 5, price: 9 }]
  expect bands_of([blank]) fails Unfinished { advice: "Enter at least one band." }
  expect bands_of([heavy, heavy]) fails Unfinished { advice: "Give each band a different weight." }
  unpriced = BandRow { ..light, price: none }
  expect bands_of([unpriced]) fails Unfinished { advice: "Enter a price for each band." }
}
