// The shop that's being worked on. Other files read it here, and change it through these functions.
import router
import storage
import extra/undo { History }
import widgets/toasts
import ./damaged
import ./rules/catalog { Id }
import ./rules/changes { Change }
import ./rules/example { example_shop }
import ./rules/memory { Memory }
import ./rules/orders { Order }
import ./rules/shop { Shop }
import ./rules/workings { work_out }
import ./saving

pub table Screen | title: Str {
  workbench      | "Workbench"
  coverage       | "Coverage"
  catalog        | "Catalog"
}

live other_tabs = storage.watch("shop", on.outside_change: catch_up())

pub var screen = Screen.workbench
var history = History<Shop>.new(max_steps: 200)
var chosen_order: Id? = none
pub var memory = Memory()

pub live shop = saving.shop
pub live can_undo = @history.can_undo()
pub live can_redo = @history.can_redo()

live workings = work_out(@shop, @chosen_order, @memory)
pub live checkouts = @workings.checkouts
pub live current = @workings.current
pub live shaping = @workings.shaping

// Whether the example is showing because the saved shop can't be read.
pub live is_standing_in = saving.is_unreadable and @shop == example_shop()

// The proofs stop at `after` and `read_shop`, so this watches what the page does with their
// answers.
tested claim @shop.is_sound()

// A live value can't keep anything from one change to the next, so this does it for `workings`.
task remember_packings {
  run while @screen == :workbench
  restart on @shop, @chosen_order

  @memory = @workings.memory
}

task guard_unsaved_shop {
  run while saving.status != :saved

  await router.ask_before_leaving("Your changes couldn't be saved. Leave anyway?")
}

pub fn show(next: Screen) { @screen = next }

pub fn show_order(id: Id) { (@screen, @chosen_order) = (:workbench, id) }

// Ids are random, so that neither Undo nor a second tab hands one out twice.
pub fn new_id() -> Id { Random.below(1 << 48) }

// Whether the shop has anything that the menu couldn't bring back.
pub fn holds_work() -> Bool {
  @shop != example_shop() and @shop != Shop.empty(@shop.currency)
}

// Makes a change as one step that can be undone, and returns whether it was made.
pub fn make(change: Change) -> ignorable Bool {
  seen = copy @shop
  catch_up()
  if changes.is_stale(change, seen, @shop) {
    toasts.show("Another tab has just changed that. Have a look, and try again.", kind: :error)
    return false
  }

  changed = changes.after(@shop, change) else {
    toasts.show("That names something that's no longer in the shop.", kind: :error)
    return false
  }

  if changed != @shop {
    @history.record(@shop)
    keep(changed)
  }

  true
}

pub fn undo() {
  catch_up()
  var earlier = copy @shop
  if @history.undo(edit earlier) { keep(earlier) }
}

pub fn redo() {
  catch_up()
  var later = copy @shop
  if @history.redo(edit later) { keep(later) }
}

pub fn discard_damaged(text: Str) {
  catch_up()
  (showing, was_unreadable) = (copy @shop, saving.is_unreadable)
  damaged.discard(text)

  // If the damaged save was still in the shop's place, this tab has the only copy of what it shows.
  if was_unreadable and Storage.get(:local, "shop") is none { keep(showing) }
}

// These two end the choice that's offered when another tab has saved past this one's changes.
pub fn use_saved() {
  catch_up()
  if saving.status != :overtaken { return }
  saving.use_saved()
  forget_history()
}

pub fn keep_mine() {
  catch_up()
  if not saving.save() {
    toasts.show("There's still no room to save your shop.", kind: :error)
  }

  damaged.look_again()
}

fn keep(changed: Shop) {
  saving.keep(changed)
  damaged.look_again()

  // A toast's Undo would now take back the wrong step.
  offer_undo.stop()
}

// Undo would erase what another tab has saved, so taking its shop ends this tab's history.
fn catch_up() {
  if saving.catch_up() { forget_history() }
}

fn forget_history() {
  @history.clear()
  offer_undo.stop()
}

pub action offer_undo(news: Text) {
  restart if running

  if await toasts.show_with_button(news, "Undo") { undo() }
}

pub fn remove(id: Id, what: Str) {
  if make(:remove(id)) { offer_undo("Removed {what}.") }
}

pub fn add_order(order: Order) {
  if make(:order(order)) { show_order(order.id) }
}
