import ./fixtures { boxed, large, mug, oar, oil, pack_up, pan, pillow, small }
import ./measures { Dimensions }

fn packed(units: [Product], rules: [Rule], cap: Kilograms? = none) -> List<Text> {
  packing = pack_up(units, [large, small], rules, cap)
  boxes = packing.parcels.map(parcel => {
    "{parcel.carton.name}: {parcel.units.map(unit => unit.name).join(" ")}"
  })

  boxes + packing.unshippable.map(unit => "unshippable: {unit.name}")
}

test "units go in heaviest first, in the smallest box that takes them" {
  expect packed([], []).is_empty()
  expect packed([mug, pan, oil], []) == ["small: pan oil mug"]
  expect packed([pillow, pan], []) == ["large: pan pillow"]
}

test "the smallest box is the one with the least volume, however strong, heavy or long it is" {
  crate = Carton { id: 13, name: "crate", size: Dimensions(50, 10, 10), tare: 2, max_load: 50 }
  cartons = each([crate, small, large], [large, small, crate])
  expect pack_up([mug], cartons, [], none).parcels[0].carton == crate

  // The sixth mug doesn't fit in the crate, and the crate alone is over this cap.
  expect pack_up(List.filled(6, mug), cartons, [], none).parcels.map(it => it.carton) == [small]
  expect pack_up([mug], cartons, [], 1).parcels[0].carton == small
}

test "of two boxes with one volume, the first in the catalog is used" {
  flat = Carton { ..small, id: 13, name: "flat", size: Dimensions(40, 20, 10) }
  expect pack_up([mug], [flat, small], [], none).parcels[0].carton == flat
  expect pack_up([mug], [small, flat], [], none).parcels[0].carton == small
}

test "a load that's too heavy moves to a stronger box, and then to a second one" {
  expect packed([pan, pan, pan], []) == ["large: pan pan pan"]
  expect packed([pan, pan, pan, pan], []) == ["large: pan pan pan", "small: pan"]
}

test "a light unit goes back to the first parcel that has room" {
  expect packed([mug, pillow, pillow, pan], []) == ["large: pan pillow mug", "large: pillow"]
}

test "a product that travels alone doesn't even share with its own kind" {
  expect packed([oil, oil, mug, pan], [:alone([oil.id])])
    == ["small: pan mug", "small: oil", "small: oil"]
}

test "products are kept apart whichever side of the clause they're on" {
  expect packed([mug, pan, mug], [:apart([pan.id], [mug.id])]) == ["small: pan", "small: mug mug"]
  expect packed([mug, pan, mug], [:apart([mug.id], [pan.id])]) == ["small: pan", "small: mug mug"]
  expect packed([mug, pan, mug], [:apart([mug.id], [mug.id])]) == ["small: pan mug", "small: mug"]
}

test "a limit counts its products together" {
  expect packed([pan, mug, mug, oil], [:at_most(2, [pan.id, mug.id])])
    == ["small: pan oil mug", "small: mug"]
}

test "a weight cap counts the box" {
  expect packed([pan, mug], [], cap: 3.6) == ["small: pan mug"]
  expect packed([pan, mug], [], cap: 3.599) == ["small: pan", "small: mug"]
  expect packed([pan, mug], [], cap: 3) == ["small: mug", "unshippable: pan"]
}

test "each unit that no box takes is named" {
  expect packed([oar, mug, oar], []) == ["small: mug", "unshippable: oar", "unshippable: oar"]
  expect pack_up([mug], [], [], none).unshippable == [mug]
}

test "of two units with one weight, the bulkier goes first" {
  expect packed([Product { ..mug, weight: 1 }, pillow], []) == ["large: pillow mug"]
}

test "two products of the same weight and size are packed the same way in either order" {
  cup = Product { ..mug, id: 6, name: "cup" }
  expect packed([cup, mug], []) == packed([mug, cup], [])
}

type Side = Int where 1 <= it <= 12
type Rows = Int where 1 <= it <= 4
type Gap = Int where 0 <= it <= 5

test "any plain grid of one product goes in a box that has the sides and the load for it" (
  axes: [(Side, Rows, Gap); 3],
) {
  unit = Product { ..mug, size: Dimensions(axes[0].0, axes[1].0, axes[2].0) }
  count = axes[0].1 * axes[1].1 * axes[2].1
  sides = axes.map(((side, rows, gap)) => side * rows + gap)
  max_load = Kilograms.units(count * unit.weight.units)
  carton = Carton { ..small, size: Dimensions(sides[0], sides[1], sides[2]), max_load }
  parcels = pack_up(List.filled(count, unit), [carton], [], none).parcels
  expect parcels.map(parcel => Int(parcel.units.size)) == [count]
}

// The same method with no short cuts. It tries every parcel, and restacks from the smallest box up.
fn pack_slowly(units: [Product], rules: [Rule], cap: Kilograms?) -> List<Parcel> {
  var groups = List<List<Product>>()
  for unit in units.sorted_by(it => it.weight).reversed() {
    taker = groups.find_where(group => {
      not rules.any(rule => forbids(rule, group, unit))
        and boxed(group + [unit], [small, large], cap) is not none
    })

    if taker is some(at) { groups[at].push(unit) } else { groups.push([unit]) }
  }

  groups.filter_map(group => boxed(group, [small, large], cap))
}

type FixtureId = Int where 1 <= it <= 5

test "the packer agrees with the slow one" (
  ids: List<FixtureId>,
  named: [FixtureId; 4],
  kilos: FixtureId?,
) {
  units = ids.map(id => [pan, mug, oil, pillow, oar][id - 1])
  rules: List<Rule> = [:alone([named[0]]), :apart([named[1]], [named[2]]), :at_most(2, [named[3]])]
  cap = kilos.map(it => Kilograms.units(it * 1000))
  expect pack_up(units, [large, small], rules, cap).parcels == pack_slowly(units, rules, cap)
}
