// A shop as a file, which the shopkeeper may edit by hand.
import json
import ./clauses { Clause }
import ./example { example_shop }
import ./shop { Shop, read_shop }

pub type Reading = shop(Shop) | unknown_key(Text) | unreadable

pub fn file_text(shop: Shop) -> Text { json.pretty(json.encode(shop)) }

// This is stricter than reading the browser's own save, since a misspelled key would otherwise be
// skipped, and a default used in its place.
pub fn read_file(text: Str) -> Reading {
  claim if result is :shop(opened) { opened.is_sound() }

  options = json.Options { allow_duplicates: true, keep_deeper_raw: true }
  file = json.parse_with(text, options) catch _ { return :unreadable }
  model = json.parse(json.encode(shop_with_every_key())) catch _ { panic("encode writes JSON") }
  if find_unknown_key(file.root(), [model.root()]) is some(name) { return :unknown_key(name) }
  :shop(read_shop(text) else return :unreadable)
}

// The example has every kind of clause but this one.
fn shop_with_every_key() -> Shop {
  var shop = example_shop()
  shop.clauses.push(Clause { id: 0, rule: :weight_cap([example.town], 1) })
  shop
}

// Finds a key that none of the models has in the same place. `json.decode_strict` wouldn't do. It
// also refuses 6000.0 and a null for `lines`, and doesn't name a stray key at the end of a rule.
fn find_unknown_key(node: json.Node, models: [json.Node]) -> Text? {
  match node.value() {
    :object(members) => for member in members {
      known = models.filter_map(model => model.get(member.name))
      if known.is_empty() { return member.name }
      if find_unknown_key(member.value, known) is some(name) { return name }
    }
    :list(items) => {
      known = models.flat_map(model => (model.as_list() else json.no_items).list())
      for item in items {
        if find_unknown_key(item, known) is some(name) { return name }
      }
    }
    else => {}
  }

  none
}
