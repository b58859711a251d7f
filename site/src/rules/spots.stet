// The geometry of things in a box: how each may be turned, and whether it fits where it is.
import ./measures { Dimensions }

// How far into a box something is, in centimeters. With a range, its sums need no guards.
pub type Offset = Int where 0 <= it <= 500

// The space that one thing takes up. x runs along the box's length, y along its width and z upward.
pub data Spot { x: Offset, y: Offset, z: Offset, size: Dimensions }

pub fn Spot.x_end(self) -> Int { @x + @size.length }
pub fn Spot.y_end(self) -> Int { @y + @size.width }
pub fn Spot.z_end(self) -> Int { @z + @size.height }

pub fn Spot.is_inside(self, room: Dimensions) -> Bool {
  0 <= @x
    and @x_end() <= room.length
    and 0 <= @y
    and @y_end() <= room.width
    and 0 <= @z
    and @z_end() <= room.height
}

fn Spot.overlaps_from_above(self, other: Spot) -> Bool {
  @x < other.x_end() and other.x < @x_end() and @y < other.y_end() and other.y < @y_end()
}

pub fn Spot.overlaps(self, other: Spot) -> Bool {
  @z < other.z_end() and other.z < @z_end() and @overlaps_from_above(other)
}

pub fn Spot.is_held_up(self, taken: [Spot]) -> Bool {
  @z == 0 or taken.any(other => other.z_end() == @z and @overlaps_from_above(other))
}

// The six ways to turn a thing.
pub fn turns(size: Dimensions) -> [Dimensions; 6] {
  (a, b, c) = (size.length, size.width, size.height)
  [
    Dimensions(a, b, c), Dimensions(b, a, c), Dimensions(a, c, b),
    Dimensions(c, a, b), Dimensions(b, c, a), Dimensions(c, b, a),
  ]
}

spec fn sides_in_order(size: Dimensions) -> (Int, Int, Int) {
  (short, long) = (min(size.length, size.width), max(size.length, size.width))
  (min(short, size.height), max(short, min(long, size.height)), max(long, size.height))
}

pub fn fits_when_turned(size: Dimensions, room: Dimensions) -> Bool {
  spec thing = sides_in_order(size)
  spec space = sides_in_order(room)
  claim result == (thing.0 <= space.0 and thing.1 <= space.1 and thing.2 <= space.2)

  turns(size).any(turn => {
    turn.length <= room.length and turn.width <= room.width and turn.height <= room.height
  })
}

// The spot is the thing's own size, is inside the box and is in nothing else's way.
pub spec fn is_place_for(spot: Spot, size: Dimensions, room: Dimensions, taken: [Spot]) -> Bool {
  turns(size).has(spot.size)
    and spot.is_inside(room)
    and every other in taken { not spot.overlaps(other) }
}

// Each thing has a spot of its own size inside the box, and no two are in each other's way.
pub spec fn is_stacked(room: Dimensions, sizes: [Dimensions], spots: [Spot]) -> Bool {
  spots.size == sizes.size and every i, spot in spots {
    spot.is_inside(room)
      and turns(sizes[i]).has(spot.size)
      and every earlier in 0..i { not spot.overlaps(spots[earlier]) }
  }
}

// Whether a spot takes up the cubic centimeter that starts at this point.
spec fn fills(spot: Spot, x: Int, y: Int, z: Int) -> Bool {
  0 <= x - spot.x < spot.size.length
    and 0 <= y - spot.y < spot.size.width
    and 0 <= z - spot.z < spot.size.height
}

// `is_stacked` shares its geometry with the code, so this says what it means without any of that.
// Nothing is squashed, nothing sticks out, and no cubic centimeter holds two things.
pub proof fn stacked_things_really_fit(
  room: Dimensions,
  sizes: [Dimensions],
  spots: [Spot],
  x: Int,
  y: Int,
  z: Int,
) {
  require is_stacked(room, sizes, spots)
  claim every i, size in sizes { sides_in_order(spots[i].size) == sides_in_order(size) }
  claim every i, spot in spots {
    if fills(spot, x, y, z) {
      fills(Spot { x: 0, y: 0, z: 0, size: room }, x, y, z)
        and every earlier in 0..i { not fills(spots[earlier], x, y, z) }
    }
  }
}
