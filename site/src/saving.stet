// This tab's shop, and all that the page does with the browser's storage: saving, following other
// tabs, and keeping the saves that it can't read.
import router
import storage
import widgets/toasts
import ./rules/example { example_shop }
import ./rules/shop { Shop, read_shop }
import ./state

const shop_key = "shop"

// A tab is `unsaved` once a save has failed, and `overtaken` if another tab has saved since then.
pub type Status = saved | unsaved | overtaken

// The slot only writes. Once a save has failed it stops taking other tabs' values, and only another
// save would end that, so `catch_up` does the reading.
live slot = storage.slot(shop_key, example_shop(), from_text: read_shop, shows_notice: false)

live other_tabs = storage.watch(shop_key, on.outside_change: hear_other_tab())

// What was in storage when this tab last read or wrote it.
var seen = Storage.get(:local, shop_key)

pub var shop = shop_on_reload(@seen)
pub var status = Status.saved

// Each text is here once, however many keys hold it.
pub var damaged_saves = find_damaged_saves()

live is_unreadable = @seen is not none and shop_in(@seen) is none

// Whether the example is showing because the saved shop can't be read.
pub live is_standing_in = @is_unreadable and @shop == example_shop()

task guard_unsaved_shop {
  run while @status != :saved

  await router.ask_before_leaving("Your changes couldn't be saved. Leave anyway?")
}

fn shop_in(text: Str?) -> Shop? { read_shop(try text) }

fn shop_on_reload(text: Str?) -> Shop { shop_in(text) else example_shop() }

// Shows a changed shop, and saves it unless that would erase another tab's work.
pub fn keep(changed: Shop) {
  @shop = changed
  save(may_overwrite: false)
  state.withdraw_undo_offer()
}

// A tab that's overtaken only saves if it `may_overwrite` the other's shop.
fn save(may_overwrite: Bool) {
  if may_overwrite or @status != :overtaken {
    @slot.set(@shop)
    @seen = Storage.get(:local, shop_key)

    // A failed save loses nothing if it only took the shop back to the one that's saved.
    if not @slot.has_failed or @shop == shop_on_reload(@seen) {
      @status = :saved
    } else if @status == :saved {
      @status = :unsaved
    }
  }

  @damaged_saves = find_damaged_saves()
}

fn hear_other_tab() {
  catch_up()
  @damaged_saves = find_damaged_saves()
}

// Looks for another tab's save, and takes it unless that would lose changes here. A tab may be slow
// to hear of one, so this also comes before every save.
pub fn catch_up() {
  text = Storage.get(:local, shop_key)
  if text == @seen { return }
  @seen = text
  theirs = shop_in(text)
  if not @is_unreadable and (@status == :saved or theirs == @shop) {
    take_saved_shop()
  } else if @status != :saved {
    // If the saved shop has gone or is damaged, there's none to choose.
    @status = if theirs is none { :unsaved } else { :overtaken }
  }
}

fn take_saved_shop() {
  (@shop, @status) = (shop_on_reload(@seen), :saved)

  // Undo would now erase what the other tab has saved.
  state.forget_history()
}

// These two are the choice that's offered to a tab that's overtaken.
pub fn use_saved() {
  catch_up()
  if @status == :overtaken { take_saved_shop() }
}

pub fn keep_mine() {
  catch_up()
  save(may_overwrite: true)
  if @status != :saved {
    toasts.show("There's still no room to save your shop.", kind: :error)
  }
}

fn find_damaged_saves() -> List<Text> {
  var found = List<Text>()
  for key in Storage.keys(:local) {
    if damaged_save_at(key) is some(text) and not found.has(text) { found.push(text) }
  }

  found
}

// A damaged save stays under the shop's key until the next save, when the slot sets it aside by
// adding ".unread" to that key, or ".unread.2" and so on.
fn damaged_save_at(key: Str) -> Text? {
  text = try Storage.get(:local, key)
  is_damaged = key.starts_with("{shop_key}.unread") or key == shop_key and read_shop(text) is none
  if is_damaged { text } else { none }
}

pub fn discard_damaged(text: Str) {
  catch_up()
  (showing, was_unreadable) = (copy @shop, @is_unreadable)
  erase_damaged(text)
  @damaged_saves = find_damaged_saves()

  // If the damaged save was still in the shop's place, this tab has the only copy of what it shows.
  if was_unreadable and Storage.get(:local, shop_key) is none { keep(showing) }
}

// This goes by the text, since another tab may have moved it, and put something else in its place.
fn erase_damaged(text: Str) {
  // It saves nothing, and only removes a key that it has just found to hold this damaged save.
  claim before Storage.set(_, key, value) {
    value is none and last damaged_save_at(key) returned some(found) and found == text
  }

  for key in Storage.keys(:local) {
    // If the browser refuses, the save is found again and its warning stays.
    if damaged_save_at(key) == text { _ = Storage.set(:local, key, none) }
  }
}
