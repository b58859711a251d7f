// The controls that change a sample order.
import icons { Icon }
import router
import unicode
import widgets/menus
import widgets/shortcuts
import widgets/toasts
import ../rules/catalog { Id, Name }
import ../rules/orders { Line, Order, Quantity, max_quantity, quantity_of, read_quantity }
import ../state
import ./controls { IconButton }
import ./pictures { Swatch }

pub view OrderHeader(order: Order) {
  var unsaved_name: Text? = none

  task guard_name {
    run while @unsaved_name is not none

    await router.ask_before_leaving("Leave without saving this order's name?")
  }

  fn rename(typed: Str) {
    @unsaved_name = none
    state.make(:order(Order { ..order, name: Name.of(unicode.trim(typed)) else return }))
  }

  fn duplicate() {
    state.add_order(Order { ..order, id: state.new_id(), name: "{order.name} (copy)" })
  }

  <header>
    <input
      id="order-name"
      aria-label="Order name"
      value={@unsaved_name else Text(order.name)}
      on.input={@unsaved_name = if value == order.name { none } else { some(value) }}
      on.change={rename(value)}
    />
    <div class="controls">
      <label>
        "Deliver to"
        <select
          value={order.destination}
          on.change={state.make(:order(Order { ..order, destination: value }))}
        >
          for place in state.shop.destinations { <option value={place.id}>{place.name}</option> }
        </select>
      </label>
      <label>
        <input
          type="checkbox"
          checked={order.wants_one_box}
          on.change={state.make(:order(Order { ..order, wants_one_box: checked }))}
        />
        "Send in one box"
      </label>
      <div class="actions">
        <IconButton icon={icons.copy_icon} label="Duplicate this order" on.click={duplicate()}/>
        <IconButton
          icon={icons.trash_2}
          label="Remove this order"
          on.click={state.remove(order.id, order.name)}
        />
      </div>
    </div>
  </header>
}

pub view Basket(order: Order) {
  live unordered = state.shop.products.filter(it => quantity_of(order.lines, it.id) == 0)

  fn add(product: Id, units: Int) {
    var changed = order
    changed.add(product, units)
    state.make(:order(changed))
  }

  <div class="basket" role="group" aria-label="What's ordered" tabindex="-1">
    for line in order.lines {
      <Stepper line={line} on.step={add(line.product, value)}/>
    }
    <menus.Menu class="small ghost" disabled={@unordered.is_empty()}>
      view label() { <Icon name={icons.plus}/>"Add to order" }
      for product in @unordered {
        <menus.MenuItem on.click={add(product.id, 1)}>
          <Swatch picture={product.picture}/>{product.name}
        </menus.MenuItem>
      }
    </menus.Menu>
  </div>
}

view Stepper(line: Line, on.step: Int) {
  product = state.shop.product(line.product)

  <div class="stepper">
    <Swatch picture={product.picture}/>
    <span class="name">{product.name}</span>
    <IconButton
      icon={icons.minus}
      label="One fewer {product.name}"
      tip="One fewer"
      on.click={on.step(-1)}
    />
    <QuantityField
      quantity={line.quantity}
      name={product.name}
      on.enter={on.step(value - line.quantity)}
    />
    <IconButton
      icon={icons.plus}
      label="One more {product.name}"
      tip="One more"
      disabled={line.quantity == max_quantity}
      on.click={on.step(1)}
    />
  </div>
}

// Nothing changes until the number is entered, or typing 100 would order 10 on the way.
view QuantityField(quantity: Quantity, name: Str, on.enter: Quantity) {
  var unsaved: Text? = none

  task guard_quantity {
    run while @unsaved is not none

    await router.ask_before_leaving("Leave without saving this quantity?")
  }

  fn enter(typed: Str) {
    @unsaved = none
    match read_quantity(typed) {
      some(entered) => on.enter(entered)
      none => toasts.show("Enter a whole number from 1 to {max_quantity}.", kind: :error)
    }
  }

  // Once a number is entered, the browser's own Undo would change the field and not the order.
  fn press(key: KeyEvent) {
    if @unsaved is not none { return }
    match shortcuts.keys_of(key) else "" {
      "mod+z" => state.undo()
      "mod+shift+z" => state.redo()
      else => return
    }

    key.prevent_default()
  }

  <input
    class="quantity"
    inputmode="numeric"
    autocomplete="off"
    aria-label="Quantity of {name}"
    value={@unsaved else "{quantity}"}
    on.input={@unsaved = if value == "{quantity}" { none } else { some(value) }}
    on.change={enter(value)}
    on.keydown={press(event)}
  />
}
