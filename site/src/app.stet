import icons { Icon }
import ./state
import ./views/bench { Bench }
import ./views/order_list { OrderList }

view Page() {
  <div class="app">
    <header class="top-bar">
      <h1><Icon name={icons.package_open}/>"Shipping Rate Rule Builder"</h1>
    </header>
    <main><Workbench/></main>
  </div>
}

view Workbench() {
  <div class="results">
    <OrderList/>
    if state.current is some(checkout) { <Bench key={checkout.order.id} checkout={checkout}/> }
  </div>
}
