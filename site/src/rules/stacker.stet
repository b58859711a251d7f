// Remembers which things fit in which box. An order is packed once for each band of each service,
// and most of those packings ask about the same boxes.
import ./measures { Dimensions }
import ./stacking { Stack, are_begun, empty_stacks, fits_when_turned, stacks_of, try_one_more }

// Units of one product come one after another, so counting them keeps a key short.
data Run { size: Dimensions, count: Size }
data Load { room: Dimensions, runs: List<Run> }

spec fn sizes_in(runs: [Run]) -> [Dimensions] {
  runs.flat_map(run => range_list(0, run.count).map(_ => run.size))
}

fn Load.new(room: Dimensions, sizes: [Dimensions]) -> Load {
  claim result.room == room and sizes_in(result.runs) == sizes

  var runs = List<Run>(), start = 0
  for i, size in sizes {
    invariant 0 <= start <= i and sizes_in(runs) == sizes[..start]
    invariant every at in start..i { sizes[at] == sizes[i] }

    if i + 1 == sizes.size or sizes[i + 1] != size {
      runs.push(Run { size, count: i + 1 - start })
      start = i + 1
    }
  }

  Load { room, runs }
}

// `stacks` lets one more thing be tried without restacking the rest.
pub type Stacker { answers: Map<Load, Bool> = Map(), stacks: Map<Load, List<Stack>> = Map() }
  // What's remembered is just what starting again would give.
  claim every load, fits in @answers {
    fits == not stacks_of(load.room, sizes_in(load.runs)).is_empty()
  }
  claim every load, kept in @stacks { are_begun(kept, load.room, sizes_in(load.runs)) }
  claim every load, fits in @answers {
    sizes = sizes_in(load.runs)
    fits or sizes.size != 1 or not fits_when_turned(sizes[0], load.room)
  }

pub fn Stacker.new() -> Stacker { Stacker {} }

pub fn Stacker.has_room(edit self, room: Dimensions, sizes: [Dimensions]) -> Bool {
  require sizes.size >= 1
  claim result == not stacks_of(room, sizes).is_empty()
  claim if sizes.size == 1 and fits_when_turned(sizes[0], room) { result }

  load = Load(room, sizes)
  if @answers.get(load) is some(fits) { return fits }

  (rest, last) = (sizes[..sizes.size - 1], sizes[sizes.size - 1])
  earlier = Load(room, rest)
  var before = @stacks.swap_remove(earlier) else empty_stacks()
  after = try_one_more(edit before, room, rest, last)
  has_fit = after is not none
  @answers[load] = has_fit
  if after is some(grown) { @stacks[load] = grown }

  // A band may yet keep the last thing out, so `earlier` is still needed. The load before that one
  // goes, or a box of many things would be kept at every stage.
  @stacks[earlier] = before
  if rest.size > 0 { _ = @stacks.swap_remove(Load(room, rest[..rest.size - 1])) }
  has_fit
}
