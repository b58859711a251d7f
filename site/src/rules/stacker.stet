// Remembers which things fit in which box. An order is packed once for each band of each service,
// and most of those packings ask about the same boxes.
import ./measures { Dimensions }
import ./stacking { Stack, add_to_each, fits_when_turned, stack_up, stacks_of }

data Load { room: Dimensions, sizes: List<Dimensions> }

// `stacks` lets one more thing be tried without restacking the rest. It drops a load once that has
// grown, or a box of many things would be kept at every stage.
pub type Stacker { answers: Map<Load, Bool> = Map(), stacks: Map<Load, List<Stack>> = Map() }
  // What's remembered is just what starting again would give.
  claim every load, fits in @answers { fits == not stacks_of(load.room, load.sizes).is_empty() }
  claim every load, kept in @stacks { identical(kept, stacks_of(load.room, load.sizes)) }
  claim every load, fits in @answers {
    fits or load.sizes.size != 1 or not fits_when_turned(load.sizes[0], load.room)
  }

pub fn Stacker.new() -> Stacker { Stacker {} }

pub fn Stacker.has_room(edit self, room: Dimensions, take sizes: List<Dimensions>) -> Bool {
  require sizes.size >= 1
  claim result == not stacks_of(room, sizes).is_empty()
  claim if sizes.size == 1 and fits_when_turned(sizes[0], room) { result }

  load = Load { room, sizes }
  if @answers.get(load) is some(fits) { return fits }

  earlier = Load { room, sizes: load.sizes[..load.sizes.size - 1] }
  before = @stacks.swap_remove(earlier) else stack_up(room, earlier.sizes)
  after = add_to_each(before, load.sizes[load.sizes.size - 1], room)
  has_fit = not after.is_empty()
  @answers[load] = has_fit
  if has_fit { @stacks[load] = after } else { @stacks[earlier] = before }
  has_fit
}
