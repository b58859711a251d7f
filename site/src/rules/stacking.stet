// Finds a place for each thing in a box. Comparing volumes wouldn't do, since two 25 cm cubes have
// half the volume of a 40 cm cube and still don't fit in one.
import ./measures { Dimensions }

// How far into a box something is, in centimeters. With a range, its sums need no guards.
pub type Offset = Int where 0 <= it <= 500

// The space that one thing takes up. x runs along the box's length, y along its width and z upward.
pub data Spot { x: Offset, y: Offset, z: Offset, size: Dimensions }

pub fn Spot.x_end(self) -> Int { @x + @size.length }
pub fn Spot.y_end(self) -> Int { @y + @size.width }
pub fn Spot.z_end(self) -> Int { @z + @size.height }

fn Spot.is_inside(self, room: Dimensions) -> Bool {
  0 <= @x
    and @x_end() <= room.length
    and 0 <= @y
    and @y_end() <= room.width
    and 0 <= @z
    and @z_end() <= room.height
}

fn Spot.overlaps_from_above(self, other: Spot) -> Bool {
  @x < other.x_end() and other.x < @x_end() and @y < other.y_end() and other.y < @y_end()
}

fn Spot.overlaps(self, other: Spot) -> Bool {
  @z < other.z_end() and other.z < @z_end() and @overlaps_from_above(other)
}

fn Spot.is_held_up(self, taken: [Spot]) -> Bool {
  @z == 0 or taken.any(other => other.z_end() == @z and @overlaps_from_above(other))
}

// The six ways to turn a thing.
fn turns(size: Dimensions) -> [Dimensions; 6] {
  (a, b, c) = (size.length, size.width, size.height)
  [
    Dimensions(a, b, c), Dimensions(b, a, c), Dimensions(a, c, b),
    Dimensions(c, a, b), Dimensions(b, c, a), Dimensions(c, b, a),
  ]
}

spec fn sides_in_order(size: Dimensions) -> (Int, Int, Int) {
  (short, long) = (min(size.length, size.width), max(size.length, size.width))
  (min(short, size.height), max(short, min(long, size.height)), max(long, size.height))
}

pub fn fits_when_turned(size: Dimensions, room: Dimensions) -> Bool {
  spec thing = sides_in_order(size)
  spec space = sides_in_order(room)
  claim result == (thing.0 <= space.0 and thing.1 <= space.1 and thing.2 <= space.2)

  turns(size).any(turn => {
    turn.length <= room.length and turn.width <= room.width and turn.height <= room.height
  })
}

// The spot is the thing's own size, is inside the box and is in nothing else's way.
spec fn is_place_for(spot: Spot, size: Dimensions, room: Dimensions, taken: [Spot]) -> Bool {
  turns(size).has(spot.size)
    and spot.is_inside(room)
    and every other in taken { not spot.overlaps(other) }
}

// Each thing has a spot of its own size inside the box, and no two are in each other's way.
pub spec fn is_stacked(room: Dimensions, sizes: [Dimensions], spots: [Spot]) -> Bool {
  spots.size == sizes.size and every i, spot in spots {
    spot.is_inside(room)
      and turns(sizes[i]).has(spot.size)
      and every earlier in 0..i { not spot.overlaps(spots[earlier]) }
  }
}

// Whether a spot takes up the cubic centimeter that starts at this point.
spec fn fills(spot: Spot, x: Int, y: Int, z: Int) -> Bool {
  0 <= x - spot.x < spot.size.length
    and 0 <= y - spot.y < spot.size.width
    and 0 <= z - spot.z < spot.size.height
}

// `is_stacked` shares its geometry with the code, so this says what it means without any of that.
// Nothing is squashed, nothing sticks out, and no cubic centimeter holds two things.
pub proof fn stacked_things_really_fit(
  room: Dimensions,
  sizes: [Dimensions],
  spots: [Spot],
  x: Int,
  y: Int,
  z: Int,
) {
  require is_stacked(room, sizes, spots)
  claim every i, size in sizes { sides_in_order(spots[i].size) == sides_in_order(size) }
  claim every i, spot in spots {
    if fills(spot, x, y, z) {
      fills(Spot { x: 0, y: 0, z: 0, size: room }, x, y, z)
        and every earlier in 0..i { not fills(spots[earlier], x, y, z) }
    }
  }
}

// A place worth trying, beside or on top of what's already in the box. Units of one product come
// one after another, so remembering the last size that didn't fit saves most of the search.
data Corner { x: Offset, y: Offset, z: Offset, misfit: Dimensions? = none }

fn Corner.rank(self, room: Dimensions) -> (Int, (Int, Int)) { (@z, across_and_along(room, @x, @y)) }

fn Spot.covers(self, corner: Corner) -> Bool {
  @z <= corner.z < @z_end() and @y <= corner.y < @y_end() and @x <= corner.x < @x_end()
}

// How things are turned as they go into a box. In `mixed`, each lies as flat as it will in its
// corner. In the other six they're all turned alike, with the shortest, the middle or the longest
// side upright, and the longer of the other two sides along x or y.
type Arrangement = mixed | flat_x | flat_y | on_edge_x | on_edge_y | on_end_x | on_end_y

// The ways in which a thing may be turned, with the one to try first at the front.
fn Arrangement.ways(self, size: Dimensions, room: Dimensions) -> List<Dimensions> {
  claim every way in result { turns(size).has(way) }

  (a, b, c) = (size.length, size.width, size.height)
  (short, long) = (min(a, min(b, c)), size.longest_side())
  middle = a + b + c - short - long
  match self {
    :mixed => flattest_first(size, room)
    :flat_x => [Dimensions(long, middle, short)]
    :flat_y => [Dimensions(middle, long, short)]
    :on_edge_x => [Dimensions(long, short, middle)]
    :on_edge_y => [Dimensions(short, long, middle)]
    :on_end_x => [Dimensions(middle, short, long)]
    :on_end_y => [Dimensions(short, middle, long)]
  }
}

// The inside of a box that's being filled. Nothing is ever moved to make room for something else.
pub type Stack {
  arrangement: Arrangement = :mixed,
  pub readonly spots: List<Spot> = [],
  corners: List<Corner> = [],
}

// Puts a thing in the lowest corner where it fits and is held up. Returns false if there's no such
// corner.
pub fn Stack.add(edit self, size: Dimensions, room: Dimensions) -> Bool {
  spec count = old @spots.size
  claim if result {
    @spots.size == count + 1
      and identical(@spots[..count], old @spots)
      and is_place_for(@spots[count], size, room, old @spots)
  }

  claim if count == 0 and @arrangement == :mixed and fits_when_turned(size, room) { result }

  found = if @spots.is_empty() {
    first_spot(size, room, @arrangement)
  } else {
    next_spot(edit @corners, @spots, size, room, @arrangement)
  }

  spot = found else return false
  @spots.push(spot)
  update_corners(edit @corners, spot, @spots, room)
  true
}

// Two distances on a box's floor, as how far they go across its longer side and then along it. Ties
// are broken by these, so that it doesn't matter which side was entered as the length.
fn across_and_along(room: Dimensions, x: Int, y: Int) -> (Int, Int) {
  if room.length >= room.width { (y, x) } else { (x, y) }
}

fn flattest_first(size: Dimensions, room: Dimensions) -> List<Dimensions> {
  turns(size).sorted_by(turn => (turn.height, across_and_along(room, turn.length, turn.width)))
}

fn first_spot(size: Dimensions, room: Dimensions, arrangement: Arrangement) -> Spot? {
  at_origin = arrangement.ways(size, room).map(turn => Spot { x: 0, y: 0, z: 0, size: turn })
  at_origin.first_where(spot => spot.is_inside(room))
}

fn next_spot(
  edit corners: List<Corner>,
  taken: [Spot],
  size: Dimensions,
  room: Dimensions,
  arrangement: Arrangement,
) -> Spot? {
  claim if result is some(spot) { is_place_for(spot, size, room, taken) }

  ways = arrangement.ways(size, room)
  for edit corner in corners {
    if corner.misfit == size { continue }
    for turn in ways {
      spot = Spot { x: corner.x, y: corner.y, z: corner.z, size: turn }
      is_free = spot.is_inside(room) and not taken.any(other => spot.overlaps(other))
      if is_free and spot.is_held_up(taken) { return spot }
    }

    corner.misfit = size
  }

  none
}

// Swaps the corners that a new spot covers for those that it opens, and keeps the lowest first.
fn update_corners(edit corners: List<Corner>, spot: Spot, taken: [Spot], room: Dimensions) {
  corners.retain(corner => not spot.covers(corner))

  // What didn't fit at the height of the spot's top may only have lacked something to rest on.
  for edit corner in corners {
    if corner.z == spot.z_end() { corner.misfit = none }
  }

  start = Corner { x: spot.x, y: spot.y, z: spot.z }
  opened = [
    Corner { ..start, x: spot.x_end() },
    Corner { ..start, y: spot.y_end() },
    Corner { ..start, z: spot.z_end() },
  ]
  for new in opened {
    is_at_wall = new.x == room.length or new.y == room.width or new.z == room.height
    if is_at_wall or taken.any(other => other.covers(new)) { continue }
    corners.insert(corners.partition_point(it => it.rank(room) < new.rank(room)), new)
  }
}

// A copy of the stack with one more thing in it.
fn Stack.with_thing(self, size: Dimensions, room: Dimensions) -> Stack? {
  var stack = self
  if stack.add(size, room) { stack } else { none }
}

// What comes of adding things to an empty box one at a time, in each arrangement that fits them.
// Wherever a claim says that a box has no room, it means that this is empty, and not that nobody
// could fit them in.
pub spec fn stacks_of(room: Dimensions, sizes: [Dimensions]) -> [Stack] {
  last = sizes.last() else return Arrangement.all.map(arrangement => Stack { arrangement })
  stacks_of(room, sizes[..sizes.size - 1]).filter_map(stack => stack.with_thing(last, room))
}

// The same for one arrangement by itself.
spec fn stack_of(room: Dimensions, sizes: [Dimensions], arrangement: Arrangement) -> Stack? {
  last = sizes.last() else return Stack { arrangement }
  (try stack_of(room, sizes[..sizes.size - 1], arrangement)).with_thing(last, room)
}

proof fn each_grows_by_itself(
  among: [Arrangement],
  room: Dimensions,
  sizes: [Dimensions],
  size: Dimensions,
) {
  spec before = among.filter_map(it => stack_of(room, sizes, it))
  spec after = among.filter_map(it => stack_of(room, sizes + [size], it))
  claim identical(after, before.filter_map(stack => stack.with_thing(size, room)))

  if among.size > 0 {
    each_grows_by_itself(among[..among.size - 1], room, sizes, size)
  }
}

// A box has room if any one arrangement fits, and the mixed one comes first whenever it does.
pub proof fn no_arrangement_is_missed(room: Dimensions, sizes: [Dimensions]) {
  spec stacks = stacks_of(room, sizes)
  claim identical(stacks, Arrangement.all.filter_map(it => stack_of(room, sizes, it)))
  claim if stack_of(room, sizes, :mixed) is some(mixed) { stacks.first() == mixed }

  if sizes.last() is some(last) {
    no_arrangement_is_missed(room, sizes[..sizes.size - 1])
    each_grows_by_itself(Arrangement.all, room, sizes[..sizes.size - 1], last)
  }
}

// Things that fit in a box together would each fit in it alone.
pub proof fn each_fits_alone(room: Dimensions, sizes: [Dimensions]) {
  claim if not stacks_of(room, sizes).is_empty() {
    every size in sizes { fits_when_turned(size, room) }
  }

  if sizes.size > 0 { each_fits_alone(room, sizes[..sizes.size - 1]) }
}

pub fn empty_stacks() -> List<Stack> { Arrangement.all.map(arrangement => Stack { arrangement }) }

// Puts things into an empty box in the order given, and returns each arrangement in which all fit.
pub fn stack_up(room: Dimensions, sizes: [Dimensions]) -> List<Stack> {
  claim identical(result, stacks_of(room, sizes))
  claim every stack in result { is_stacked(room, sizes, stack.spots) }
  claim if sizes.size == 1 and fits_when_turned(sizes[0], room) { not result.is_empty() }

  var stacks = empty_stacks()
  for done, size in sizes {
    invariant every stack in stacks { is_stacked(room, sizes[..done], stack.spots) }

    stacks = stacks.filter_map(stack => stack.with_thing(size, room))
  }

  stacks
}

// The stack is what its arrangement makes of the first few of these things.
spec fn is_start_of(stack: Stack, room: Dimensions, sizes: [Dimensions]) -> Bool {
  stack.spots.size <= sizes.size
    and stack_of(room, sizes[..stack.spots.size], stack.arrangement) == some(stack)
}

// One arrangement that fits is enough, so the others can be left unfinished until it doesn't. These
// stacks have made a start on each that fits.
pub spec fn are_begun(stacks: [Stack], room: Dimensions, sizes: [Dimensions]) -> Bool {
  (every stack in stacks { is_start_of(stack, room, sizes) }) and every way: Arrangement {
    stack_of(room, sizes, way) is none or stacks.any(it => it.arrangement == way)
  }
}

proof fn stays_stuck(room: Dimensions, sizes: [Dimensions], count: Int, way: Arrangement) {
  require 0 <= count <= sizes.size
  claim if stack_of(room, sizes[..count], way) is none { stack_of(room, sizes, way) is none }

  if count < sizes.size { stays_stuck(room, sizes[..sizes.size - 1], count, way) }
}

proof fn holds_each(room: Dimensions, sizes: [Dimensions], way: Arrangement) {
  claim if stack_of(room, sizes, way) is some(stack) {
    stack.arrangement == way and stack.spots.size == sizes.size
  }

  if sizes.size > 0 { holds_each(room, sizes[..sizes.size - 1], way) }
}

// Adds the things that aren't in the stack yet, and returns whether they all fit.
fn Stack.finish(edit self, room: Dimensions, sizes: [Dimensions]) -> Bool {
  proved require is_start_of(self, room, sizes)
  claim stack_of(room, sizes, old @arrangement) == if result { some(self) } else { none }

  for i in @spots.size..sizes.size {
    invariant stack_of(room, sizes[..i], old @arrangement) == some(self)

    proof stays_stuck(room, sizes, i + 1, old @arrangement)
    if not @add(sizes[i], room) { return false }
  }

  true
}

// The stacks for these things and one more, or none if that doesn't fit. It finishes only as many
// of `stacks` as it has to try.
pub fn try_one_more(
  edit stacks: List<Stack>,
  room: Dimensions,
  sizes: [Dimensions],
  size: Dimensions,
) -> List<Stack>? {
  proved require are_begun(stacks, room, sizes)
  claim are_begun(stacks, room, sizes)
  claim (result is none) == stacks_of(room, sizes + [size]).is_empty()
  claim if sizes.is_empty() and fits_when_turned(size, room) { result is not none }
  claim if result is some(grown) { are_begun(grown, room, sizes + [size]) }

  proof no_arrangement_is_missed(room, sizes + [size])

  var at = 0
  while at < stacks.size {
    // Every arrangement that fits is still here, and those before `at` have no room for the thing.
    invariant 0 <= at <= stacks.size and are_begun(stacks, room, sizes)
    invariant every i in 0..at {
      stack_of(room, sizes + [size], stacks[i].arrangement) is none
    }

    invariant if sizes.is_empty() and fits_when_turned(size, room) {
      every i in 0..at { stacks[i].arrangement != :mixed }
    }

    proof holds_each(room, sizes, stacks[at].arrangement)
    if not stacks[at].finish(room, sizes) {
      _ = stacks.remove(at)
    } else if stacks[at].with_thing(size, room) is some(grown) {
      return [grown] + stacks[at + 1..]
    } else {
      at += 1
    }
  }

  none
}
