import ./measures { Centimeters }

fn cube(side: Centimeters) -> Dimensions { Dimensions(side, side, side) }

test "eight cubes fill a box exactly, from the floor up, and a ninth doesn't fit" {
  spots = stack(cube(20), List.filled(8, cube(10))) else panic("they fit")
  expect spots.map(spot => spot.z) == [0, 0, 0, 0, 10, 10, 10, 10]
  expect stack(cube(20), List.filled(9, cube(10))) is none
}

test "having the volume isn't enough" { expect stack(cube(40), [cube(25), cube(25)]) is none }

test "a thing lies flat if it can, and stands up if it has to" {
  bottle = Dimensions(8, 8, 30)
  expect find_spot(cube(40), [], bottle)?.size.height == 8
  expect find_spot(Dimensions(10, 10, 30), [], bottle)?.size.height == 30
  expect find_spot(Dimensions(10, 10, 29), [], bottle) is none
}

type Side = Int where 1 <= it <= 4

test "no cubic centimeter is used twice, and nothing floats" (sides: List<(Side, Side, Side)>) {
  var spots = List<Spot>(), filled = Set<(Int, Int, Int)>()
  for (length, width, height) in sides {
    spot = find_spot(cube(6), spots, Dimensions(length, width, height)) else continue
    var is_resting = spot.z == 0
    for x in spot.x..spot.x + spot.size.length {
      for y in spot.y..spot.y + spot.size.width {
        if filled.has((x, y, spot.z - 1)) { is_resting = true }
        for z in spot.z..spot.z + spot.size.height {
          expect x < 6 and y < 6 and z < 6 and not filled.has((x, y, z))
          filled.add((x, y, z))
        }
      }
    }

    expect is_resting
    spots.push(spot)
  }
}
