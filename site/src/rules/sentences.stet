// How each clause reads.
import ./catalog { Id }
import ./clauses { Rule }
import ./measures { kg }
import ./shop { Shop }

pub table Topic | title: Str | about: Str                    | when_empty: Str {
  packing       | "Packing"  | "What may share a box"        | "Anything may share a box."
  routes        | "Routes"   | "Which services go where"     | "No service goes anywhere yet."
  pricing       | "Pricing"  | "What each weight band costs" | "No service has a price yet."
}

pub fn topic_of(rule: Rule) -> Topic {
  match rule {
    :alone(_) | :apart(_, _) | :at_most(_, _) | :weight_cap(_, _) => :packing
    :allow(_, _) | :ban(_, _) => :routes
    :rates(_, _, _) | :surcharge(_, _, _) | :free(_, _, _) => :pricing
  }
}

// A sentence is in pieces, so that a view can pick out its names and figures.
pub type Piece = words(Text) | figure(Text) | all_of(List<Id>) | any_of(List<Id>)

pub fn pieces(shop: Shop, rule: Rule) -> List<Piece> {
  match rule {
    :alone(products) => fill("Pack each _ in a box of its own", [:any_of(products)])
    :apart(these, those) => fill("Keep _ apart from _", [:all_of(these), :all_of(those)])
    :at_most(count, products) =>
      fill("Put at most _ of _ in a box", [:figure("{count}"), :any_of(products)])
    :weight_cap(places, limit) =>
      fill("Keep parcels for _ to _ or less", [:all_of(places), :figure(kg(limit))])
    :allow(places, services) => fill("For _, offer _", [:all_of(places), :all_of(services)])
    :ban(services, products) => fill("Never send _ by _", [:any_of(products), :any_of(services)])
    :rates(services, places, _) => fill("Price _ to _", [:all_of(services), :all_of(places)])
    :surcharge(services, products, amount) => fill("Add _ to each parcel with _ sent by _", [
      :figure(shop.money(amount)),
      :any_of(products),
      :any_of(services),
    ])
    :free(services, places, threshold) => fill("Make _ to _ free on orders of _ or more", [
      :all_of(services),
      :all_of(places),
      :figure(shop.money(threshold)),
    ])
  }
}

// Puts a piece in each of a template's blanks.
fn fill(template: Str, blanks: [Piece]) -> List<Piece> {
  var filled = List<Piece>()
  for i, words in template.split('_').list() {
    filled.push(:words(words))
    if blanks.get(i) is some(piece) { filled.push(piece) }
  }

  filled
}

// What goes before an item in a list such as "a, b and c".
pub fn separator(index: Int, count: Int, conjunction: Str) -> Text {
  if index == 0 { "" } else if index + 1 == count { " {conjunction} " } else { ", " }
}

pub fn listed(names: [Text], conjunction: Str) -> Text {
  List.filled_by(names.size, i => separator(i, names.size, conjunction) + names[i]).join("")
}

pub fn sentence(shop: Shop, rule: Rule) -> Text {
  texts = pieces(shop, rule).map(piece => match piece {
    :words(text) | :figure(text) => text
    :all_of(ids) => listed(ids.map(id => shop.name_of(id)), "and")
    :any_of(ids) => listed(ids.map(id => shop.name_of(id)), "or")
  })

  texts.join("")
}
