// The shop that's being worked on. Other files read it here, and change it through these functions.
// saving.stet has what then becomes of a change, and what happens when another tab makes one.
import extra/undo { History }
import widgets/toasts
import ./rules/catalog { Id }
import ./rules/changes { Change }
import ./rules/example { example_shop }
import ./rules/memory { Memory }
import ./rules/orders { Order }
import ./rules/shop { Shop }
import ./rules/workings { work_out }
import ./saving

pub table Screen | title: Str {
  workbench      | "Workbench"
  coverage       | "Coverage"
  catalog        | "Catalog"
}

pub var screen = Screen.workbench
var history = History<Shop>.new(max_steps: 200)
var chosen_order: Id? = none
pub var memory = Memory()

pub live shop = saving.shop
pub live can_undo = @history.can_undo()
pub live can_redo = @history.can_redo()

live workings = work_out(@shop, @chosen_order, @memory)
pub live checkouts = @workings.checkouts
pub live current = @workings.current
pub live shaping = @workings.shaping

// The proofs stop at `after` and `read_shop`, so this watches what the page does with their
// answers.
tested claim @shop.is_sound()

// A live value can't keep anything from one change to the next, so this does it for `workings`.
// Reading `workings` packs every order, and only the workbench shows them. On another screen, this
// would make each edit to the catalog wait for packings that nobody sees.
task remember_packings {
  run while @screen == :workbench
  restart on @shop, @chosen_order

  @memory = @workings.memory
}

pub fn show(next: Screen) { @screen = next }

pub fn show_order(id: Id) { (@screen, @chosen_order) = (:workbench, id) }

// Ids are random, so that neither Undo nor a second tab hands one out twice.
pub fn new_id() -> Id { Random.below(1 << 48) }

// Whether the shop has anything that the menu couldn't bring back.
pub fn holds_work() -> Bool {
  @shop != example_shop() and @shop != Shop.empty(@shop.currency)
}

// Makes a change as one step that can be undone, and returns whether it was made.
pub fn make(change: Change) -> ignorable Bool {
  seen = copy @shop
  saving.catch_up()
  if changes.is_stale(change, seen, @shop) {
    toasts.show("Another tab has just changed that. Have a look, and try again.", kind: :error)
    return false
  }

  changed = changes.after(@shop, change) else {
    toasts.show("That names something that's no longer in the shop.", kind: :error)
    return false
  }

  if changed != @shop {
    @history.record(@shop)
    saving.keep(changed)
  }

  true
}

pub fn undo() {
  saving.catch_up()
  var earlier = copy @shop
  if @history.undo(edit earlier) { saving.keep(earlier) }
}

pub fn redo() {
  saving.catch_up()
  var later = copy @shop
  if @history.redo(edit later) { saving.keep(later) }
}

pub action offer_undo(news: Text) {
  restart if running

  if await toasts.show_with_button(news, "Undo") { undo() }
}

// Once the shop has changed again, the offer would take back the wrong step.
pub fn withdraw_undo_offer() { offer_undo.stop() }

pub fn forget_history() {
  @history.clear()
  withdraw_undo_offer()
}

pub fn remove(id: Id, what: Str) {
  if make(:remove(id)) { offer_undo("Removed {what}.") }
}

pub fn add_order(order: Order) {
  if make(:order(order)) { show_order(order.id) }
}
