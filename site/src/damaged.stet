// Saved shops that couldn't be read. One stays under the key "shop" until the next save, when the
// slot sets it aside as "shop.unread", or "shop.unread.2" and so on.
import ./rules/shop { read_shop }

// Each text is here once, however many keys hold it.
pub var saves = find_saves()

pub fn look_again() { @saves = find_saves() }

fn find_saves() -> List<Text> {
  var found = List<Text>()
  for key in Storage.keys(:local) {
    if save_at(key) is some(text) and not found.has(text) { found.push(text) }
  }

  found
}

fn save_at(key: Str) -> Text? {
  text = try Storage.get(:local, key)
  is_damaged = key.starts_with("shop.unread") or key == "shop" and read_shop(text) is none
  if is_damaged { text } else { none }
}

// This goes by the text, since another tab may have moved it, and put something else in its place.
pub fn discard(text: Str) {
  // It saves nothing, and only removes a key that it has just found to hold this damaged save.
  claim before Storage.set(_, key, value) {
    value is none and last save_at(key) returned some(found) and found == text
  }

  for key in Storage.keys(:local) {
    // If the browser refuses, the save is found again and its warning stays.
    if save_at(key) == text { _ = Storage.set(:local, key, none) }
  }

  look_again()
}
