import ./stacking { stack_up }

type Side = Int where 1 <= it <= 4
type Shape = Int where 0 <= it <= 2
type Tray = Int where 0 <= it <= 1

// A thing is tried in one of two boxes, and may be left out even if it fits.
test "a stacker says what stacking afresh would, whatever it was asked before" (
  shapes: [(Side, Side, Side); 3],
  spare: (Side, Side, Side),
  tries: [(Shape, Tray, Bool); 40],
) {
  room = Dimensions(2 + spare.0, 2 + spare.1, 2 + spare.2)
  var stacker = Stacker(), loads = [List<Dimensions>(), List<Dimensions>()]
  for (shape, tray, is_wanted) in tries {
    sizes = loads[tray] + [Dimensions(shapes[shape].0, shapes[shape].1, shapes[shape].2)]
    fits = stacker.has_room(room, sizes)
    expect fits == not stack_up(room, sizes).is_empty()
    if fits and is_wanted { loads[tray] = sizes }
  }
}
