// Finds a place for each thing in a box. Comparing volumes wouldn't do, since two 25 cm cubes have
// half the volume of a 40 cm cube and still don't fit in one.
import ./measures { Dimensions }

// The space that one thing takes up. x runs along the box's length, y along its width and z upward.
pub data Spot { x: Int, y: Int, z: Int, size: Dimensions }

pub fn Spot.x_end(self) -> Int { @x + @size.length }
pub fn Spot.y_end(self) -> Int { @y + @size.width }
pub fn Spot.z_end(self) -> Int { @z + @size.height }

fn Spot.is_inside(self, room: Dimensions) -> Bool {
  0 <= @x
    and @x_end() <= room.length
    and 0 <= @y
    and @y_end() <= room.width
    and 0 <= @z
    and @z_end() <= room.height
}

fn Spot.overlaps_from_above(self, other: Spot) -> Bool {
  @x < other.x_end() and other.x < @x_end() and @y < other.y_end() and other.y < @y_end()
}

fn Spot.overlaps(self, other: Spot) -> Bool {
  @z < other.z_end() and other.z < @z_end() and @overlaps_from_above(other)
}

fn Spot.is_held_up(self, taken: [Spot]) -> Bool {
  @z == 0 or taken.any(other => other.z_end() == @z and @overlaps_from_above(other))
}

// The six ways to turn a thing.
fn turns(size: Dimensions) -> [Dimensions; 6] {
  (a, b, c) = (size.length, size.width, size.height)
  [
    Dimensions(a, b, c), Dimensions(b, a, c), Dimensions(a, c, b),
    Dimensions(c, a, b), Dimensions(b, c, a), Dimensions(c, b, a),
  ]
}

pub spec fn fits_when_turned(size: Dimensions, room: Dimensions) -> Bool {
  any turn in turns(size) {
    turn.length <= room.length and turn.width <= room.width and turn.height <= room.height
  }
}

// Each thing has a spot of its own size inside the box, and no two are in each other's way.
pub spec fn is_stacked(room: Dimensions, sizes: [Dimensions], spots: [Spot]) -> Bool {
  spots.size == sizes.size and every i, spot in spots {
    spot.is_inside(room)
      and turns(sizes[i]).has(spot.size)
      and every earlier in 0..i { not spot.overlaps(spots[earlier]) }
  }
}

// The places worth trying, lowest first. They're beside or on top of what's already in the box.
fn corners(taken: [Spot]) -> List<(Int, Int, Int)> {
  var found = List<(Int, Int, Int)>()
  for spot in taken {
    found.push((spot.x_end(), spot.y, spot.z))
    found.push((spot.x, spot.y_end(), spot.z))
    found.push((spot.x, spot.y, spot.z_end()))
  }

  found.sorted_by(((x, y, z)) => (z, y, x))
}

// Finds the lowest corner where one more thing fits, and lays it as flat as it will go there.
pub fn find_spot(room: Dimensions, taken: [Spot], size: Dimensions) -> Spot? {
  claim if result is some(spot) {
    spot.is_inside(room)
      and turns(size).has(spot.size)
      and every other in taken { not spot.overlaps(other) }
  }

  claim if taken.is_empty() and fits_when_turned(size, room) { result is not none }

  flattest_first = turns(size).sorted_by(turn => turn.height)
  if taken.is_empty() {
    at_origin = flattest_first.map(turn => Spot { x: 0, y: 0, z: 0, size: turn })
    return at_origin.first_where(spot => spot.is_inside(room))
  }

  for (x, y, z) in corners(taken) {
    for turn in flattest_first {
      spot = Spot { x, y, z, size: turn }
      is_free = spot.is_inside(room) and not taken.any(other => spot.overlaps(other))
      if is_free and spot.is_held_up(taken) { return spot }
    }
  }

  none
}

// Puts things into an empty box in the order given, and never moves one to make room for another.
pub fn stack(room: Dimensions, sizes: [Dimensions]) -> List<Spot>? {
  claim if result is some(spots) { is_stacked(room, sizes, spots) }
  claim if sizes.size == 1 and fits_when_turned(sizes[0], room) { result is not none }

  var spots = List<Spot>()
  for size in sizes { spots.push(try find_spot(room, spots, size)) }

  spots
}
