// Finds a place for each thing in a box. Comparing volumes wouldn't do, since two 25 cm cubes have
// half the volume of a 40 cm cube and still don't fit in one.
import ./measures { Dimensions }
import ./spots { Offset, Spot, fits_when_turned, is_place_for, is_stacked, turns }

// A place worth trying, beside or on top of what's already in the box. Units of one product come
// one after another, so remembering the last size that didn't fit saves most of the search.
data Corner { x: Offset, y: Offset, z: Offset, misfit: Dimensions? = none }

fn Corner.rank(self, room: Dimensions) -> (Int, (Int, Int)) { (@z, across_and_along(room, @x, @y)) }

fn Corner.is_covered_by(self, spot: Spot) -> Bool {
  spot.z <= @z < spot.z_end() and spot.y <= @y < spot.y_end() and spot.x <= @x < spot.x_end()
}

// How things are turned as they go into a box. In `mixed`, each lies as flat as it will in its
// corner. In the other six they're all turned alike, with the shortest, the middle or the longest
// side upright, and the longer of the other two sides along x or y.
pub type Arrangement = mixed | flat_x | flat_y | on_edge_x | on_edge_y | on_end_x | on_end_y

// The ways in which a thing may be turned, with the one to try first at the front.
fn Arrangement.ways(self, size: Dimensions, room: Dimensions) -> List<Dimensions> {
  claim every way in result { turns(size).has(way) }

  (a, b, c) = (size.length, size.width, size.height)
  (short, long) = (min(a, min(b, c)), size.longest_side())
  middle = a + b + c - short - long
  match self {
    :mixed => flattest_first(size, room)
    :flat_x => [Dimensions(long, middle, short)]
    :flat_y => [Dimensions(middle, long, short)]
    :on_edge_x => [Dimensions(long, short, middle)]
    :on_edge_y => [Dimensions(short, long, middle)]
    :on_end_x => [Dimensions(middle, short, long)]
    :on_end_y => [Dimensions(short, middle, long)]
  }
}

// The inside of a box that's being filled. Nothing is ever moved to make room for something else.
pub type Stack {
  pub readonly arrangement: Arrangement = :mixed,
  pub readonly spots: List<Spot> = [],
  corners: List<Corner> = [],
}

// Puts a thing in the lowest corner where it fits and is held up. Returns false if there's no such
// corner.
pub fn Stack.add(edit self, size: Dimensions, room: Dimensions) -> Bool {
  spec count = old @spots.size
  claim if result {
    @spots.size == count + 1
      and identical(@spots[..count], old @spots)
      and is_place_for(@spots[count], size, room, old @spots)
  }

  claim if count == 0 and @arrangement == :mixed and fits_when_turned(size, room) { result }

  found = if @spots.is_empty() {
    first_spot(size, room, @arrangement)
  } else {
    next_spot(edit @corners, @spots, size, room, @arrangement)
  }

  spot = found else return false
  @spots.push(spot)
  update_corners(edit @corners, spot, @spots, room)
  true
}

// Two distances on a box's floor, as how far they go across its longer side and then along it. Ties
// are broken by these, so that it doesn't matter which side was entered as the length.
fn across_and_along(room: Dimensions, x: Int, y: Int) -> (Int, Int) {
  if room.length >= room.width { (y, x) } else { (x, y) }
}

fn flattest_first(size: Dimensions, room: Dimensions) -> List<Dimensions> {
  turns(size).sorted_by(turn => (turn.height, across_and_along(room, turn.length, turn.width)))
}

fn first_spot(size: Dimensions, room: Dimensions, arrangement: Arrangement) -> Spot? {
  at_origin = arrangement.ways(size, room).map(turn => Spot { x: 0, y: 0, z: 0, size: turn })
  at_origin.first_where(spot => spot.is_inside(room))
}

fn next_spot(
  edit corners: List<Corner>,
  taken: [Spot],
  size: Dimensions,
  room: Dimensions,
  arrangement: Arrangement,
) -> Spot? {
  claim if result is some(spot) { is_place_for(spot, size, room, taken) }

  ways = arrangement.ways(size, room)
  for edit corner in corners {
    if corner.misfit == size { continue }
    for turn in ways {
      spot = Spot { x: corner.x, y: corner.y, z: corner.z, size: turn }
      is_free = spot.is_inside(room) and not taken.any(other => spot.overlaps(other))
      if is_free and spot.is_held_up(taken) { return spot }
    }

    corner.misfit = size
  }

  none
}

// Swaps the corners that a new spot covers for those that it opens, and keeps the lowest first.
fn update_corners(edit corners: List<Corner>, spot: Spot, taken: [Spot], room: Dimensions) {
  corners.retain(corner => not corner.is_covered_by(spot))

  // What didn't fit at the height of the spot's top may only have lacked something to rest on.
  for edit corner in corners {
    if corner.z == spot.z_end() { corner.misfit = none }
  }

  start = Corner { x: spot.x, y: spot.y, z: spot.z }
  opened = [
    Corner { ..start, x: spot.x_end() },
    Corner { ..start, y: spot.y_end() },
    Corner { ..start, z: spot.z_end() },
  ]
  for new in opened {
    is_at_wall = new.x == room.length or new.y == room.width or new.z == room.height
    if is_at_wall or taken.any(other => new.is_covered_by(other)) { continue }
    corners.insert(corners.partition_point(it => it.rank(room) < new.rank(room)), new)
  }
}

// A copy of the stack with one more thing in it.
pub fn Stack.with_thing(self, size: Dimensions, room: Dimensions) -> Stack? {
  var stack = self
  if stack.add(size, room) { stack } else { none }
}

// What comes of adding things to an empty box one at a time, in each arrangement that fits them.
// Wherever a claim says that a box has no room, it means that this is empty, and not that nobody
// could fit them in.
pub spec fn stacks_of(room: Dimensions, sizes: [Dimensions]) -> [Stack] {
  last = sizes.last() else return Arrangement.all.map(arrangement => Stack { arrangement })
  stacks_of(room, sizes[..sizes.size - 1]).filter_map(stack => stack.with_thing(last, room))
}

// What comes of adding them in just one arrangement.
pub spec fn stack_of(room: Dimensions, sizes: [Dimensions], arrangement: Arrangement) -> Stack? {
  last = sizes.last() else return Stack { arrangement }
  (try stack_of(room, sizes[..sizes.size - 1], arrangement)).with_thing(last, room)
}

proof fn each_grows_by_itself(
  among: [Arrangement],
  room: Dimensions,
  sizes: [Dimensions],
  size: Dimensions,
) {
  spec before = among.filter_map(it => stack_of(room, sizes, it))
  spec after = among.filter_map(it => stack_of(room, sizes + [size], it))
  claim identical(after, before.filter_map(stack => stack.with_thing(size, room)))

  if among.size > 0 {
    each_grows_by_itself(among[..among.size - 1], room, sizes, size)
  }
}

// A box has room if any one arrangement fits, and the mixed one comes first whenever it does.
pub proof fn no_arrangement_is_missed(room: Dimensions, sizes: [Dimensions]) {
  spec stacks = stacks_of(room, sizes)
  claim identical(stacks, Arrangement.all.filter_map(it => stack_of(room, sizes, it)))
  claim if stack_of(room, sizes, :mixed) is some(mixed) { stacks.first() == mixed }

  if sizes.last() is some(last) {
    no_arrangement_is_missed(room, sizes[..sizes.size - 1])
    each_grows_by_itself(Arrangement.all, room, sizes[..sizes.size - 1], last)
  }
}

// Things that fit in a box together would each fit in it alone.
pub proof fn each_fits_alone(room: Dimensions, sizes: [Dimensions]) {
  claim if not stacks_of(room, sizes).is_empty() {
    every size in sizes { fits_when_turned(size, room) }
  }

  if sizes.size > 0 { each_fits_alone(room, sizes[..sizes.size - 1]) }
}

pub fn empty_stacks() -> List<Stack> { Arrangement.all.map(arrangement => Stack { arrangement }) }

// Puts things into an empty box in the order given, and returns each arrangement in which all fit.
pub fn stack_up(room: Dimensions, sizes: [Dimensions]) -> List<Stack> {
  claim identical(result, stacks_of(room, sizes))
  claim every stack in result { is_stacked(room, sizes, stack.spots) }
  claim if sizes.size == 1 and fits_when_turned(sizes[0], room) { not result.is_empty() }

  var stacks = empty_stacks()
  for done, size in sizes {
    invariant every stack in stacks { is_stacked(room, sizes[..done], stack.spots) }

    stacks = stacks.filter_map(stack => stack.with_thing(size, room))
  }

  stacks
}
