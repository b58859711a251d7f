import ./by_name { order_named }
import ./catalog { Name }
import ./example { example_shop }
import ./sketches { Sketch }

fn places_of(piece: Str, text: Str) -> List<Int> {
  var places = List<Int>()
  for at in 0..text.size {
    if text.bytes[at..].starts_with(piece) { places.push(at) }
  }

  places
}

fn with_insert(text: Str, at: Int, piece: Str) -> Text { "{text[..at]}{piece}{text[at..]}" }

test "a key that's added to any object is named" (sketch: Sketch, choice: u16) {
  text = file_text(sketch.shop())
  (starts, ends) = (places_of(`{`, text), places_of(`}`, text))
  chosen = Int(choice) % starts.size
  expect read_file(with_insert(text, starts[chosen] + 1, `"note": 1,`)) == :unknown_key("note")
  expect read_file(with_insert(text, ends[chosen], `, "note": null`)) == :unknown_key("note")
}

test "any key that's misspelled is named, even one that's needed" (sketch: Sketch, choice: u16) {
  text = file_text(sketch.shop())
  ends = places_of(`":`, text)
  end = ends[Int(choice) % ends.size]
  name = text[..end].cut_last('"').1 else panic("a key is in quotes")
  expect read_file(with_insert(text, end, "z")) == :unknown_key("{name}z")
}

test "any download opens again unchanged, whatever its names" (
  sketch: Sketch,
  name: Name,
  is_ticked: Bool,
) {
  var shop = sketch.shop()
  shop.orders[1].wants_one_box = is_ticked
  for edit product in shop.products { product.name = name }
  expect read_file(file_text(shop)) == :shop(shop)
}

// This draws from the type itself, so it also covers a field or a kind of clause that's added
// later.
test "every key that the page writes is known" (shop: Shop) {
  expect read_file(file_text(shop)) is not :unknown_key(_)
}

fn read_edited(was: Str, now: Str) -> Reading {
  text = json.encode(example_shop())
  if not text.contains(was) { panic("the example has no such text") }
  read_file(text.replace(was, now))
}

test "a key is only known where it belongs" {
  expect read_edited(`"tare":`, `"divisor":6000,"tare":`) == :unknown_key("divisor")
  expect read_edited(`"tare":`, `"size.length":9,"tare":`) == :unknown_key("size.length")
}

test "an unknown key is named whatever it holds, and however often it comes" {
  value = each(`1,"note":2`, `"\ud83d"`, "[".repeat(5000) + "]".repeat(5000))
  expect read_edited(`"currency":`, `"note":` + value + `,"currency":`) == :unknown_key("note")
}

test "a key that has a default may be left out" {
  left_out =
    each(`"currency":"dollar",`, `,"divisor":5000`, `,"is_on":true`, `,"wants_one_box":false`)
  expect read_edited(left_out, "") == :shop(example_shop())
}

test "an order with no lines opens empty" {
  var shop = example_shop()
  order_named(edit shop, "Pair of pans").lines.clear()
  expect read_edited(`,"lines":[{"product":2,"quantity":2}]`, each("", `,"lines":null`))
    == :shop(shop)
}

test "a whole number may be written with a point" {
  expect read_edited(`"divisor":6000`, `"divisor":6000.0`) == :shop(example_shop())
}

test "no key is blamed for a file that's wrong in some other way" {
  expect read_file(each("", "[]", `{}`, `{"products": [`)) == :unreadable
  expect read_edited(`"divisor":6000`, `"divisor":0`) == :unreadable
}
