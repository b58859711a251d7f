import ./measures { Centimeters }

fn cube(side: Centimeters) -> Dimensions { Dimensions(side, side, side) }

test "eight cubes fill a box exactly, from the floor up, and a ninth doesn't fit" {
  spots = stack_up(cube(20), List.filled(8, cube(10)))?.spots else panic("they fit")
  expect spots.map(spot => spot.z) == [0, 0, 0, 0, 10, 10, 10, 10]
  expect stack_up(cube(20), List.filled(9, cube(10))) is none
}

test "having the volume isn't enough" { expect stack_up(cube(40), [cube(25), cube(25)]) is none }

test "a thing lies flat if it can, and stands up if it has to" {
  bottle = Dimensions(8, 8, 30)
  expect first_spot(bottle, cube(40))?.size.height == 8
  expect first_spot(bottle, Dimensions(10, 10, 30))?.size.height == 30
  expect first_spot(bottle, Dimensions(10, 10, 29)) is none
}

test "a free corner isn't used if there's nothing under it" {
  var corners: List<Corner> = [Corner { x: 10, y: 0, z: 10 }, Corner { x: 9, y: 0, z: 10 }]
  taken = [Spot { x: 0, y: 0, z: 0, size: cube(10) }]
  expect next_spot(edit corners, taken, cube(5), cube(40))?.x == 9
}

type Side = Int where 1 <= it <= 4

test "no cubic centimeter is used twice, and nothing floats" (sides: List<(Side, Side, Side)>) {
  var stack = Stack {}, filled = Set<(Int, Int, Int)>()
  for (length, width, height) in sides {
    if not stack.add(Dimensions(length, width, height), cube(6)) { continue }
    spot = stack.spots[stack.spots.size - 1]
    var is_resting = spot.z == 0
    for x in spot.x..spot.x + spot.size.length {
      for y in spot.y..spot.y + spot.size.width {
        if filled.has((x, y, spot.z - 1)) { is_resting = true }
        for z in spot.z..spot.z + spot.size.height {
          expect x < 6 and y < 6 and z < 6 and not filled.has((x, y, z))
          filled.add((x, y, z))
        }
      }
    }

    expect is_resting
  }
}
