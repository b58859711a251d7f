// The shop that's being worked on. Other files read it here, and change it through these functions.
import router
import storage
import extra/undo { History }
import widgets/toasts
import ./damaged
import ./rules/catalog { Id }
import ./rules/changes { Change }
import ./rules/checkout { check_out }
import ./rules/example { example_shop }
import ./rules/orders { Order }
import ./rules/shop { Shop, read_shop }

pub table Screen | title: Str {
  workbench      | "Workbench"
  coverage       | "Coverage"
  catalog        | "Catalog"
}

// Undo would erase what another tab has saved, so a change from there ends this tab's history.
live store =
  storage.slot("shop", example_shop(), from_text: read_shop, shows_notice: false, on.outside_change: forget_history())

// Whether a reload would lose something.
pub var is_unsaved = false
pub var screen = Screen.workbench
var history = History<Shop>.new(max_steps: 200)
var chosen_order: Id? = none

pub live shop = @store.value
pub live can_undo = @history.can_undo()
pub live can_redo = @history.can_redo()
pub live checkouts = @shop.orders.map(order => check_out(@shop, order))

// Whether the example is showing because the saved shop can't be read.
pub live is_standing_in = @store.is_unreadable and @shop == example_shop()

// The order that's on the bench. If the chosen one has gone, it's the first.
pub live current =
  @checkouts.first_where(it => it.order.id == @chosen_order) else @checkouts.first()

// The proofs stop at `after` and `read_shop`, so this watches what the page does with their
// answers.
tested claim @shop.is_sound()

task guard_unsaved_shop {
  run while @is_unsaved

  await router.ask_before_leaving("Your changes couldn't be saved. Leave anyway?")
}

pub fn show(next: Screen) { @screen = next }

pub fn show_order(id: Id) { (@screen, @chosen_order) = (:workbench, id) }

// Ids are random, so that neither Undo nor a second tab hands one out twice.
pub fn new_id() -> Id { Random.below(1 << 48) }

// Whether the shop has anything that the menu couldn't bring back.
pub fn holds_work() -> Bool {
  @shop != example_shop() and @shop != Shop.empty(@shop.currency)
}

// Makes a change as one step that can be undone, and returns whether it was made.
pub fn make(change: Change) -> ignorable Bool {
  seen = copy @shop
  @store.read_again()
  if changes.is_stale(change, seen, @shop) {
    toasts.show("Another tab has just changed that. Have a look, and try again.", kind: :error)
    return false
  }

  changed = changes.after(@shop, change) else {
    toasts.show("That names something that's no longer in the shop.", kind: :error)
    return false
  }

  if changed != @shop {
    @history.record(@shop)
    keep(changed)
  }

  true
}

pub fn undo() {
  @store.read_again()
  var earlier = copy @shop
  if @history.undo(edit earlier) { keep(earlier) }
}

pub fn redo() {
  @store.read_again()
  var later = copy @shop
  if @history.redo(edit later) { keep(later) }
}

pub fn discard_damaged(text: Str) {
  @store.read_again()
  (showing, was_unreadable) = (copy @shop, @store.is_unreadable)
  damaged.discard(text)

  // If the damaged save was still in the shop's place, this tab has the only copy of what it shows.
  if was_unreadable and Storage.get(:local, "shop") is none { keep(showing) }
}

fn keep(changed: Shop) {
  @store.set(changed)

  // A failed save loses nothing if it only took the shop back to the one that's saved.
  @is_unsaved = @store.has_failed and changed != (read_shop(Storage.get(:local, "shop") else "") else example_shop())
  damaged.look_again()

  // A toast's Undo would now take back the wrong step.
  offer_undo.stop()
}

fn forget_history() {
  @history.clear()
  offer_undo.stop()
}

pub action offer_undo(news: Text) {
  restart if running

  if await toasts.show_with_button(news, "Undo") { undo() }
}

pub fn remove(id: Id, what: Str) {
  if make(:remove(id)) { offer_undo("Removed {what}.") }
}

pub fn add_order(order: Order) {
  if make(:order(order)) { show_order(order.id) }
}
