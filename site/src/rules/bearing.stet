// Which rules bear on a packing. It's proved here that the rest make no difference to it.
import ./billing { cents_due }
import ./catalog { Carton, Id, Product, Service }
import ./cheapest { Attempt, is_best }
import ./clauses { Band, Rule }
import ./limits { Limits }
import ./measures { Kilograms }
import ./packing { Packing, is_packing_of }

fn names_any(products: [Id], units: [Product]) -> Bool { units.any(unit => products.has(unit.id)) }

fn bears_on(rule: Rule, units: [Product], service: Id?) -> Bool {
  match rule {
    :alone(products) | :at_most(_, products) => names_any(products, units)
    :apart(these, those) => names_any(these, units) and names_any(those, units)
    :ban(services, products) | :surcharge(services, products, _) =>
      service is some(id) and services.has(id) and names_any(products, units)
    // The packer is given what these come to, such as a cap or some bands, and never reads them.
    :weight_cap(_, _) | :allow(_, _) | :rates(_, _, _) | :free(_, _, _) => false
  }
}

// The rules that can change how these units are packed, or what the service charges for a parcel.
pub fn rules_for(units: [Product], service: Id?, rules: [Rule]) -> List<Rule> {
  rules.filter(rule => bears_on(rule, units, service))
}

pub proof fn is_packing_under_all(
  packing: Packing,
  units: [Product],
  cartons: [Carton],
  rules: [Rule],
  cap: Kilograms?,
) {
  require is_packing_of(packing, units, cartons, rules_for(units, none, rules), cap)
  claim is_packing_of(packing, units, cartons, rules, cap)
}

pub proof fn is_best_under_all(
  best: Attempt,
  service: Service,
  bands: [Band],
  units: [Product],
  limits: Limits,
  rules: [Rule],
) {
  require is_best(best, service, bands, units, limits, rules_for(units, service.id, rules))
  claim is_best(best, service, bands, units, limits, rules)
}
