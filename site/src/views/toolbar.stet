// The buttons that act on the whole shop.
import browser
import icons { Icon }
import uploads
import widgets/dialog
import widgets/menus
import widgets/toasts
import ../rules/example { example_shop }
import ../rules/shop { Currency, Shop }
import ../rules/shop_file { file_text, read_file }
import ../state
import ./controls { IconButton }

pub view Toolbar() {
  <div class="toolbar">
    <IconButton
      icon={icons.undo_2}
      label="Undo the last change"
      disabled={not state.can_undo}
      on.click={state.undo()}
    />
    <IconButton
      icon={icons.redo_2}
      label="Redo"
      disabled={not state.can_redo}
      on.click={state.redo()}
    />
    <uploads.FileButton
      class="ghost small"
      aria-label="Open"
      accept=".json,application/json"
      multiple={false}
      on.files={for file in value { open_file(file) }}
    >
      <Icon name={icons.folder_open}/><span class="wide-only">"Open"</span>
    </uploads.FileButton>
    <button class="ghost small" aria-label="Download" on.click={download()}>
      <Icon name={icons.download}/><span class="wide-only">"Download"</span>
    </button>
    <MoreMenu/>
  </div>
}

view MoreMenu() {
  <menus.Menu class="ghost icon small" aria-label="More">
    view label() { <Icon name={icons.ellipsis}/> }
    <menus.Submenu>
      view label() { "Currency sign" }
      for currency in Currency.all {
        <menus.RadioItem
          checked={currency == state.shop.currency}
          on.click={state.make(:currency(currency))}
        >
          {currency.label}
        </menus.RadioItem>
      }
    </menus.Submenu>
    <menus.MenuItem on.click={replace_shop(Shop.empty(state.shop.currency), "Emptied the shop.")}>
      "Start an empty shop"
    </menus.MenuItem>
    <menus.MenuItem on.click={replace_shop(example_shop(), "Went back to the example.")}>
      "Go back to the example"
    </menus.MenuItem>
  </menus.Menu>
}

action replace_shop(replacement: Shop, news: Text) {
  queue if running

  // Nothing is recorded for a shop that's the same, so an Undo would take back some earlier step.
  if replacement == state.shop { return toasts.show("That shop is already open.") }
  if state.holds_work() {
    is_sure = await dialog.confirm(
      "Replace your shop?",
      detail: "Undo can only bring it back until you leave this page. To keep it, download it first.",
      accept: "Replace",
      is_destructive: true,
    )
    if not is_sure { return }
  }

  if state.make(:everything(replacement)) { state.offer_undo(news) }
}

fn download() {
  Files.download(File([file_text(state.shop)], "shipping-rules.json"))
}

action open_file(file: File) {
  queue if running

  match (await Files.read_text(file)).map(text => read_file(text)) else :unreadable {
    :shop(opened) => replace_shop(opened, "Opened the file.")
    :unknown_key(name) => refuse("That file has a key that this page doesn't know, “{name}”")
    :unreadable => refuse("That isn't a shop that this page can read")
  }
}

fn refuse(reason: Str) {
  toasts.show("{reason}, so nothing was changed.", kind: :error)
}
