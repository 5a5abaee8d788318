fn notes_from(bearings: [Int], radius: F64 = 60.0) -> Int {
  var winding = Winding(radius, 0.0), notes = 0
  for bearing in bearings {
    radians = F64(bearing) * pi / 180.0
    if winding.move_to(radius * radians.cos(), radius * radians.sin()) { notes += 1 }
  }

  notes
}

test "each clockwise half turn plays a note" {
  expect notes_from([90, 175]) == 0 and notes_from([90, 185]) == 1
  expect notes_from([100, 200, 300, 400, 500, 600, 700]) == 3
}

test "winding backward, jiggling, cutting across and circling the hub play nothing" {
  expect notes_from([-100, -200, -300, -400]) == 0
  expect notes_from([100, 0, 100, 0, 100, 0, 100]) == 0
  expect notes_from([170, 340, 510]) == 0
  expect notes_from([100, 200, 300, 400], radius: 10.0) == 0
}
