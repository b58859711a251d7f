import ./measures { Centimeters }

fn cube(side: Centimeters) -> Dimensions { Dimensions(side, side, side) }

test "eight cubes fill a box exactly, from the floor up, and a ninth doesn't fit" {
  spots = stack_up(cube(20), List.filled(8, cube(10))).first()?.spots else panic("they fit")
  expect spots.map(spot => spot.z) == [0, 0, 0, 0, 10, 10, 10, 10]
  expect stack_up(cube(20), List.filled(9, cube(10))).is_empty()
}

test "having the volume isn't enough" { expect stack_up(cube(40), [cube(25), cube(25)]).is_empty() }

test "a thing lies flat if it can, and stands up if it has to" {
  bottle = Dimensions(8, 8, 30)
  expect first_spot(bottle, cube(40), :mixed)?.size.height == 8
  expect first_spot(bottle, Dimensions(10, 10, 30), :mixed)?.size.height == 30
  expect first_spot(bottle, Dimensions(10, 10, 29), :mixed) is none
}

test "a free corner isn't used if there's nothing under it" {
  var corners: List<Corner> = [Corner { x: 10, y: 0, z: 10 }, Corner { x: 9, y: 0, z: 10 }]
  taken = [Spot { x: 0, y: 0, z: 0, size: cube(10) }]
  expect next_spot(edit corners, taken, cube(5), cube(40), :mixed)?.x == 9
}

test "a corner that had nothing under it is tried again once something is put there" {
  // These stand in a flat box. The second overhangs the first, so the corner beside it is in
  // mid-air until the strip goes in, and by then that's the only place left for a tile.
  (base, top) = (Dimensions(30, 2, 5), Dimensions(35, 2, 25))
  (tile, strip) = (Dimensions(15, 2, 15), Dimensions(20, 2, 5))
  stack = stack_up(Dimensions(50, 2, 45), [base, top, tile, tile, tile, strip, tile]).first()
  expect stack?.spots.last() == Spot { x: 35, y: 0, z: 5, size: tile }
}

type Side = Int where 1 <= it <= 4

test "no cubic centimeter is used twice, and nothing floats" (sides: List<(Side, Side, Side)>) {
  var stack = Stack { arrangement: each(Arrangement.all) }, filled = Set<(Int, Int, Int)>()
  for (length, width, height) in sides {
    if not stack.add(Dimensions(length, width, height), cube(6)) { continue }
    spot = stack.spots[stack.spots.size - 1]
    var is_resting = spot.z == 0
    for x in spot.x..spot.x + spot.size.length {
      for y in spot.y..spot.y + spot.size.width {
        if filled.has((x, y, spot.z - 1)) { is_resting = true }
        for z in spot.z..spot.z + spot.size.height {
          expect x < 6 and y < 6 and z < 6 and not filled.has((x, y, z))
          filled.add((x, y, z))
        }
      }
    }

    expect is_resting
  }
}

fn share_a_stretch(start: Int, length: Int, other_start: Int, other_length: Int) -> Bool {
  max(start, other_start) < min(start + length, other_start + other_length)
}

fn can_rest_at(spot: Spot, room: Dimensions, taken: [Spot]) -> Bool {
  in_line = taken.filter(other => {
    share_a_stretch(spot.x, spot.size.length, other.x, other.size.length)
      and share_a_stretch(spot.y, spot.size.width, other.y, other.size.width)
  })

  spot.x + spot.size.length <= room.length
    and spot.y + spot.size.width <= room.width
    and spot.z + spot.size.height <= room.height
    and not in_line.any(it => share_a_stretch(spot.z, spot.size.height, it.z, it.size.height))
    and (spot.z == 0 or in_line.any(it => it.z + it.size.height == spot.z))
}

fn swapped(size: Dimensions) -> Dimensions { Dimensions(size.width, size.length, size.height) }

fn mirrored(spot: Spot) -> Spot {
  Spot { x: spot.y, y: spot.x, z: spot.z, size: swapped(spot.size) }
}

// The same method with nothing remembered. It works out every corner afresh, and tries each.
fn find_spot_slowly(ways: [Dimensions], room: Dimensions, taken: [Spot]) -> Spot? {
  if room.width > room.length {
    return find_spot_slowly(ways.map(swapped), swapped(room), taken.map(mirrored)).map(mirrored)
  }

  var corners: List<(Int, Int, Int)> = [(0, 0, 0)]
  for it in taken {
    corners.push((it.z, it.y, it.x + it.size.length))
    corners.push((it.z, it.y + it.size.width, it.x))
    corners.push((it.z + it.size.height, it.y, it.x))
  }

  for (z, y, x) in corners.sorted() {
    fitting = ways.filter(turn => can_rest_at(Spot { x, y, z, size: turn }, room, taken))
    if fitting.min_by(turn => (turn.height, -turn.length)) is some(turn) {
      return Spot { x, y, z, size: turn }
    }
  }

  none
}

// With only three shapes, one often comes back after another has gone in.
type Shape = Int where 0 <= it <= 2

test "remembering corners and misfits changes nothing" (
  shapes: [(Side, Side, Side); 3],
  spare: (Side, Side, Side),
  things: [Shape; 24],
) {
  room = Dimensions(2 + spare.0, 2 + spare.1, 2 + spare.2)
  var stack = Stack {}
  for thing in things {
    size = Dimensions(shapes[thing].0, shapes[thing].1, shapes[thing].2)
    expected = find_spot_slowly(turns(size), room, stack.spots)
    expect stack.add(size, room) == (expected is not none)
    if expected is some(spot) { expect stack.spots.last() == spot }
  }
}

// `things` has the ways in which each may be turned.
fn arrange_slowly(things: [List<Dimensions>], room: Dimensions) -> List<Spot>? {
  var spots = List<Spot>()
  for ways in things { spots.push(try find_spot_slowly(ways, room, spots)) }

  spots
}

// Those of the six arrangements that fit, with the longest, middle and shortest sides all in line.
fn arrange_alike_slowly(sizes: [Dimensions], room: Dimensions) -> List<List<Spot>> {
  sides = sizes.map(it => [it.length, it.width, it.height].sorted())
  [(0, 1, 2), (0, 2, 1), (1, 0, 2), (1, 2, 0), (2, 0, 1), (2, 1, 0)].filter_map(((x, y, z)) => {
    arrange_slowly(sides.map(it => [Dimensions(it[x], it[y], it[z])]), room)
  })
}

test "a box has room just when things fit turned one by one, or else all turned alike" (
  shapes: [(Side, Side, Side); 3],
  spare: (Side, Side, Side),
  things: [Shape; 16],
) {
  room = Dimensions(2 + spare.0, 2 + spare.1, 2 + spare.2)
  var sizes = List<Dimensions>()
  for thing in things {
    sizes.push(Dimensions(shapes[thing].0, shapes[thing].1, shapes[thing].2))
    shown = stack_up(room, sizes).first()?.spots
    if arrange_slowly(sizes.map(size => turns(size)), room) is some(spots) {
      expect shown == spots
    } else {
      alike = arrange_alike_slowly(sizes, room)
      expect if shown is some(spots) { alike.has(spots) } else { alike.is_empty() }
    }
  }
}

// Which of the things find a place, if each is tried in turn.
fn placed(room: Dimensions, shapes: [Dimensions], things: [Shape]) -> List<Bool> {
  var stack = Stack {}, answers = List<Bool>()
  for thing in things { answers.push(stack.add(shapes[thing], room)) }

  answers
}

type Turn = Int where 0 <= it <= 5

test "what fits doesn't depend on the order in which a thing's sides were entered" (
  shapes: [(Side, Side, Side, Turn); 3],
  spare: (Side, Side, Side),
  things: [Shape; 24],
) {
  room = Dimensions(2 + spare.0, 2 + spare.1, 2 + spare.2)
  entered = shapes.map(it => Dimensions(it.0, it.1, it.2))
  turned = shapes.map(it => turns(Dimensions(it.0, it.1, it.2))[it.3])
  expect placed(room, turned, things) == placed(room, entered, things)
}

test "what fits doesn't depend on which side of a box's floor was called its length" (
  shapes: [(Side, Side, Side); 3],
  spare: (Side, Side, Side),
  things: [Shape; 24],
) {
  room = Dimensions(2 + spare.0, 2 + spare.1, 2 + spare.2)
  sizes = shapes.map(it => Dimensions(it.0, it.1, it.2))
  expect placed(swapped(room), sizes, things) == placed(room, sizes, things)
}
