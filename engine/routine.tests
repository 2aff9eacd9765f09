test "the bytecode of each effect, worked by hand" {
  routine = Routine().press(0xe1).tap(0x04).hold_layer(15).toggle_layer(2)
  expect routine.words == [0x00e1, 0x0004, 0x2004, 0x400f, 0x6002]
}

test "then joins two routines in order" {
  expect Routine().tap(4).then(Routine().press(5)).words == Routine().tap(4).press(5).words
}

test "building on a routine leaves it as it was" {
  shift = Routine().press(0xe1)
  expect shift.tap(4).words.size == 3 and shift.words.size == 1
}
