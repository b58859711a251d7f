// The sentences that a shopkeeper's rulebook is made of.
import ./catalog { Id }
import ./measures { Price, Weight }

pub type Count = Int where 1 <= it <= 999, "Enter a number from 1 to 999."

// A band covers the billed weights above the next lighter band's, up to and including its own.
pub data Band { up_to: Weight, price: Price }

pub type Rule =
  // Each unit of these products gets a box to itself.
  | alone(products: List<Id>)
  // None of `these` shares a box with any of `those`.
  | apart(these: List<Id>, those: List<Id>)
  // A box holds no more than `count` of these products, counted together.
  | at_most(count: Count, products: List<Id>)
  // A parcel for these destinations weighs no more than `limit`, with its box.
  | weight_cap(destinations: List<Id>, limit: Weight)
  // A service goes only where a clause allows it.
  | allow(destinations: List<Id>, services: List<Id>)
  // These services refuse a parcel that holds any of these products.
  | ban(services: List<Id>, products: List<Id>)
  // What a parcel costs. If several clauses cover it, the first is used.
  | rates(services: List<Id>, destinations: List<Id>, bands: List<Band>)
  // Added once to each parcel that holds any of these products.
  | surcharge(services: List<Id>, products: List<Id>, amount: Price)
  // The buyer pays nothing if the goods cost at least `threshold`.
  | free(services: List<Id>, destinations: List<Id>, threshold: Price)

pub data Clause { key id: Id, rule: Rule, is_on: Bool = true }

pub type Subject = product | service | destination

// The lists of things that a rule names.
pub fn Rule.mentions(self) -> List<(Subject, List<Id>)> {
  match self {
    :alone(products) | :at_most(_, products) => [(:product, products)]
    :apart(these, those) => [(:product, these), (:product, those)]
    :weight_cap(destinations, _) => [(:destination, destinations)]
    :ban(services, products) | :surcharge(services, products, _) => [
      (:service, services),
      (:product, products),
    ]
    :allow(places, services) | :rates(services, places, _) | :free(services, places, _) => [
      (:service, services),
      (:destination, places),
    ]
  }
}

pub fn Rule.forget(edit self, id: Id) {
  match edit self {
    :alone(ids) | :at_most(_, ids) | :weight_cap(ids, _) => ids.retain(it => it != id)
    :apart(a, b)
        | :allow(a, b)
        | :ban(a, b)
        | :rates(a, b, _)
        | :surcharge(a, b, _)
        | :free(a, b, _) => {
      a.retain(it => it != id)
      b.retain(it => it != id)
    }
  }
}

// A rule says nothing once one of its lists is empty.
pub fn Rule.is_hollow(self) -> Bool { @mentions().any(((_, ids)) => ids.is_empty()) }
