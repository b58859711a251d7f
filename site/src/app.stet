import icons { Icon }
import widgets/dialog
import widgets/shortcuts { Command }
import widgets/tabs
import widgets/toasts
import widgets/tooltips
import ./saving
import ./state { Screen }
import ./views/bench { Bench }
import ./views/catalog_forms { CatalogEditor }
import ./views/catalog_page { CatalogPage }
import ./views/clause_editor { ClauseEditor }
import ./views/coverage_page { CoveragePage }
import ./views/damaged_saves { DamagedSaves }
import ./views/first_steps { FirstSteps }
import ./views/order_list { OrderList }
import ./views/rulebook { Rulebook }
import ./views/toolbar { Toolbar }
import ./views/unsaved_changes { UnsavedChanges }

// What's saved is only changed by `state.make`, Undo, Redo, "Keep mine" or discarding a damaged
// save, even in a handler that's added later.
claim never uses Storage.set except [saving.save, saving.erase_damaged]
claim never uses saving.save except [saving.keep, saving.keep_mine]
claim never uses saving.keep except [state.make, state.undo, state.redo, saving.discard_damaged]

// The page always looks for another tab's save before it makes its own.
claim before saving.save(_) { saving.catch_up called }

// Undo doesn't outlast the tab, so the shopkeeper's work is never replaced unless she agrees.
claim before state.make(change) {
  change is not :everything(_) or dialog.confirm returned true or state.holds_work returned false
}

// Nor is a damaged save discarded unless she agrees.
claim before saving.erase_damaged(_) { dialog.confirm returned true }

type Shortcut = undo | redo

const commands = [
  Command { id: Shortcut.undo, label: "Undo", keys: "mod+z" },
  Command { id: Shortcut.redo, label: "Redo", keys: "mod+shift+z" },
]

view Page() {
  var listener = shortcuts.Listener()

  fn press(key: KeyEvent) {
    shortcut = @listener.press(key, commands) else return
    match shortcut {
      :undo => state.undo()
      :redo => state.redo()
    }
  }

  <div class="app" on.keydown={press(event)}>
    <header class="top-bar">
      <h1><Icon name={icons.package_open}/>"Shipping Rate Rule Builder"</h1>
      <tabs.Tabs
        id="screens"
        aria-label="Screens"
        items={Screen.all}
        selected={state.screen}
        on.select={state.show(value)}
      >
        view label(screen) { {screen.title} }
      </tabs.Tabs>
      <Toolbar/>
    </header>
    <UnsavedChanges/>
    <DamagedSaves/>
    <main>
      <tabs.Panel id="screens">
        match state.screen {
          :workbench => <Workbench/>
          :coverage => <CoveragePage/>
          :catalog => <CatalogPage/>
        }
      </tabs.Panel>
    </main>
    <ClauseEditor/>
    <CatalogEditor/>
    <dialog.ConfirmDialog/>
    <toasts.ToastList/>
    <tooltips.Tooltips/>
  </div>
}

view Workbench() {
  <div class="workbench">
    <div class="results">
      <OrderList/>
      if state.current is some(checkout) {
        <Bench key={checkout.order.id} checkout={checkout}/>
      } else {
        <FirstSteps/>
      }
    </div>
    <Rulebook/>
  </div>
}
