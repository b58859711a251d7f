// What a removal takes with it.
import ./catalog { Id }
import ./sentences { listed }
import ./shop { Shop }

// Says what else would go if something were removed from the shop.
pub fn losses(shop: Shop, id: Id) -> Text? {
  left = shop.without(id)
  effects = [
    ("removes", shop.clauses.size - left.clauses.size, "clause"),
    ("shortens", Int(left.clauses.count(it => not shop.clauses.has(it))), "clause"),
    ("removes", shop.orders.size - left.orders.size, "sample order"),
    ("changes", Int(left.orders.count(it => not shop.orders.has(it))), "sample order"),
  ]
  var phrases = List<Text>()
  for (verb, count, noun) in effects {
    if count > 0 { phrases.push("{verb} {count.with_noun(noun, "{noun}s")}") }
  }

  if phrases.is_empty() { none } else { "That also {listed(phrases, "and")}." }
}
