// A shop as a file, which the shopkeeper may edit by hand.
import json
import ./shop { Shop, read_shop }

pub type Reading = shop(Shop) | unknown_key(Text) | unreadable

pub fn file_text(shop: Shop) -> Text { json.pretty(json.encode(shop)) }

pub fn read_file(text: Str) -> Reading {
  claim if result is :shop(opened) { opened.is_sound() }

  :shop(read_shop(text) else return :unreadable)
}
