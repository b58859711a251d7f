// The warning on a clause whose prices aren't all used.
import ../rules/clauses { Clause }
import ../rules/overruling { overruled_routes }
import ../rules/sentences { listed }
import ../state

pub view Overruled(clause: Clause) {
  routes = listed(overruled_routes(state.shop, clause), "and")

  if not routes.is_empty() {
    <small class="overruled warning">
      "An earlier clause already prices {routes}. To use these prices, drag this one above it."
    </small>
  }
}
