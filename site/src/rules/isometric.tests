const cube = Spot { x: 0, y: 0, z: 0, size: Dimensions(10, 10, 10) }

expect Face.top.outline(cube) == "0.0,-10.0 8.7,-5.0 0.0,0.0 -8.7,-5.0"
expect Face.left.outline(cube) == "-8.7,5.0 0.0,10.0 0.0,0.0 -8.7,-5.0"
expect Face.right.outline(cube) == "8.7,5.0 0.0,10.0 0.0,0.0 8.7,-5.0"

test "things are painted from back to front, whichever was packed first" {
  lid = Spot { x: 0, y: 0, z: 10, size: Dimensions(20, 20, 2) }
  expect painting_order([cube, lid, Spot { ..cube, x: 10 }]) == [0, 2, 1]
  expect painting_order([Spot { ..cube, y: 10 }, cube]) == [1, 0]
  expect painting_order([]).is_empty()
}

test "a book on its edge is stamped on its cover" {
  expect stamp_for(Spot { ..cube, size: Dimensions(24, 4, 18) }).face == :left
  expect stamp_for(Spot { ..cube, size: Dimensions(24, 18, 4) }).face == :top
}
