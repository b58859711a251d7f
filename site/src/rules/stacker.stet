// Remembers which things fit in which box. An order is packed once for each band of each service,
// and most of those packings ask about the same boxes.
//
// This isn't part of a Memory, because it keeps something for every load that was ever tried, which
// is too much to carry from one change to the next. Make one for an order, and then let it go.
import ./measures { Dimensions }
import ./spots { fits_when_turned }
import ./stacking {
  Arrangement, Stack, empty_stacks, no_arrangement_is_missed, stack_of, stacks_of,
}

// Units of one product come one after another, so counting them keeps a key short.
data Run { size: Dimensions, count: Size }
data Load { room: Dimensions, runs: List<Run> }

spec fn sizes_in(runs: [Run]) -> [Dimensions] {
  runs.flat_map(run => range_list(0, run.count).map(_ => run.size))
}

fn Load.new(room: Dimensions, sizes: [Dimensions]) -> Load {
  claim result.room == room and sizes_in(result.runs) == sizes

  var runs = List<Run>(), start = 0
  for i, size in sizes {
    invariant 0 <= start <= i and sizes_in(runs) == sizes[..start]
    invariant every at in start..i { sizes[at] == sizes[i] }

    if i + 1 == sizes.size or sizes[i + 1] != size {
      runs.push(Run { size, count: i + 1 - start })
      start = i + 1
    }
  }

  Load { room, runs }
}

// `stacks` lets one more thing be tried without restacking the rest.
pub type Stacker { answers: Map<Load, Bool> = Map(), stacks: Map<Load, List<Stack>> = Map() }
  // What's remembered is just what starting again would give.
  claim every load, fits in @answers {
    fits == not stacks_of(load.room, sizes_in(load.runs)).is_empty()
  }
  claim every load, kept in @stacks { are_begun(kept, load.room, sizes_in(load.runs)) }
  claim every load, fits in @answers {
    sizes = sizes_in(load.runs)
    fits or sizes.size != 1 or not fits_when_turned(sizes[0], load.room)
  }

pub fn Stacker.new() -> Stacker { Stacker {} }

pub fn Stacker.has_room(edit self, room: Dimensions, sizes: [Dimensions]) -> Bool {
  require sizes.size >= 1
  claim result == not stacks_of(room, sizes).is_empty()
  claim if sizes.size == 1 and fits_when_turned(sizes[0], room) { result }

  load = Load(room, sizes)
  if @answers.get(load) is some(fits) { return fits }

  (rest, last) = (sizes[..sizes.size - 1], sizes[sizes.size - 1])
  earlier = Load(room, rest)
  var before = @stacks.swap_remove(earlier) else empty_stacks()
  after = try_one_more(edit before, room, rest, last)
  has_fit = after is not none
  @answers[load] = has_fit
  if after is some(grown) { @stacks[load] = grown }

  // A band may yet keep the last thing out, so `earlier` is still needed. The load before that one
  // goes, or a box of many things would be kept at every stage.
  @stacks[earlier] = before
  if rest.size > 0 { _ = @stacks.swap_remove(Load(room, rest[..rest.size - 1])) }
  has_fit
}

// The stack is what its arrangement makes of the first few of these things.
spec fn is_start_of(stack: Stack, room: Dimensions, sizes: [Dimensions]) -> Bool {
  stack.spots.size <= sizes.size
    and stack_of(room, sizes[..stack.spots.size], stack.arrangement) == some(stack)
}

// One arrangement that fits is enough, so the others can be left unfinished until it doesn't. These
// stacks have made a start on each that fits.
spec fn are_begun(stacks: [Stack], room: Dimensions, sizes: [Dimensions]) -> Bool {
  (every stack in stacks { is_start_of(stack, room, sizes) }) and every way: Arrangement {
    stack_of(room, sizes, way) is none or stacks.any(it => it.arrangement == way)
  }
}

proof fn stays_stuck(room: Dimensions, sizes: [Dimensions], count: Int, way: Arrangement) {
  require 0 <= count <= sizes.size
  claim if stack_of(room, sizes[..count], way) is none { stack_of(room, sizes, way) is none }

  if count < sizes.size { stays_stuck(room, sizes[..sizes.size - 1], count, way) }
}

proof fn holds_each(room: Dimensions, sizes: [Dimensions], way: Arrangement) {
  claim if stack_of(room, sizes, way) is some(stack) {
    stack.arrangement == way and stack.spots.size == sizes.size
  }

  if sizes.size > 0 { holds_each(room, sizes[..sizes.size - 1], way) }
}

// Adds the things that aren't in the stack yet, and returns whether they all fit.
fn finish(edit stack: Stack, room: Dimensions, sizes: [Dimensions]) -> Bool {
  proved require is_start_of(stack, room, sizes)
  claim stack_of(room, sizes, old stack.arrangement) == if result { some(stack) } else { none }

  for i in stack.spots.size..sizes.size {
    invariant stack_of(room, sizes[..i], old stack.arrangement) == some(stack)

    proof stays_stuck(room, sizes, i + 1, old stack.arrangement)
    if not stack.add(sizes[i], room) { return false }
  }

  true
}

// The stacks for these things and one more, or none if that doesn't fit. It finishes only as many
// of `stacks` as it has to try.
fn try_one_more(
  edit stacks: List<Stack>,
  room: Dimensions,
  sizes: [Dimensions],
  size: Dimensions,
) -> List<Stack>? {
  proved require are_begun(stacks, room, sizes)
  claim are_begun(stacks, room, sizes)
  claim (result is none) == stacks_of(room, sizes + [size]).is_empty()
  claim if sizes.is_empty() and fits_when_turned(size, room) { result is not none }
  claim if result is some(grown) { are_begun(grown, room, sizes + [size]) }

  proof no_arrangement_is_missed(room, sizes + [size])

  var at = 0
  while at < stacks.size {
    // Every arrangement that fits is still here, and those before `at` have no room for the thing.
    invariant 0 <= at <= stacks.size and are_begun(stacks, room, sizes)
    invariant every i in 0..at {
      stack_of(room, sizes + [size], stacks[i].arrangement) is none
    }

    invariant if sizes.is_empty() and fits_when_turned(size, room) {
      every i in 0..at { stacks[i].arrangement != :mixed }
    }

    proof holds_each(room, sizes, stacks[at].arrangement)
    if not finish(edit stacks[at], room, sizes) {
      _ = stacks.remove(at)
    } else if stacks[at].with_thing(size, room) is some(grown) {
      return [grown] + stacks[at + 1..]
    } else {
      at += 1
    }
  }

  none
}
