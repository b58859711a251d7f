// This tab's shop, and how it stands to the one that's saved in the browser.
import storage
import ./rules/example { example_shop }
import ./rules/shop { Shop, read_shop }

// A tab is `overtaken` if it has unsaved changes, and another tab has saved since.
pub type Status = saved | unsaved | overtaken

// The slot only writes. Once a save has failed it stops taking other tabs' values, and only another
// save would end that, so `catch_up` does the reading.
live slot = storage.slot("shop", example_shop(), from_text: read_shop, shows_notice: false)

// What was in storage when this tab last read or wrote it.
var seen = Storage.get(:local, "shop")

pub var shop = shop_in(@seen) else example_shop()
pub var status = Status.saved
pub live is_unreadable = @seen is not none and shop_in(@seen) is none

fn shop_in(text: Str?) -> Shop? { read_shop(try text) }

// Looks for another tab's save, and returns whether this tab has taken it.
pub fn catch_up() -> Bool {
  text = Storage.get(:local, "shop")
  if text == @seen { return false }
  @seen = text
  theirs = shop_in(text)
  if not @is_unreadable and (@status == :saved or theirs == @shop) {
    use_saved()
    return true
  }

  // If the saved shop has gone or is damaged, there's none to choose.
  if @status != :saved {
    @status = if theirs is none { :unsaved } else { :overtaken }
  }

  false
}

pub fn use_saved() {
  (@shop, @status) = (shop_in(@seen) else example_shop(), :saved)
}

// Shows a changed shop, and saves it unless that would erase another tab's work.
pub fn keep(changed: Shop) {
  @shop = changed
  if @status != :overtaken and not save() { @status = :unsaved }
}

// Saves this tab's shop in place of whatever is there, and returns whether a reload would show it.
pub fn save() -> Bool {
  @slot.set(@shop)
  @seen = Storage.get(:local, "shop")

  // A failed save loses nothing if it only took the shop back to the one that's saved.
  if @slot.has_failed and @shop != (shop_in(@seen) else example_shop()) { return false }
  @status = :saved
  true
}
