test "the bytecode of each effect, worked by hand" {
  routine = Routine().press(0xe1).tap(0x04).hold_layer(15).toggle_layer(2)
  expect routine.words == [0x00e1, 0x0004, 0x2004, 0x400f, 0x6002]
}

test "the bytecode of each trigger, worked by hand" {
  expect Trigger.all.flat_map(trigger => Routine().unless(trigger).words)
    == [0x8000, 0x8001, 0x8002, 0x8003, 0x8004, 0x8005]
  expect Trigger.all.flat_map(trigger => Routine().wait_for(trigger, 2047).words)
    == [0xdffc, 0xdffd, 0xdffe, 0xdfff, 0xfffc, 0xfffd]
}

test "the bytecode for looking back, worked by hand" {
  expect Routine().not_in_streak(1).not_on_repeat(2047).words == [0xe006, 0xffff]
}

test "then joins two routines in order" {
  expect Routine().tap(4).then(Routine().press(5)).words == Routine().tap(4).press(5).words
}

test "building on a routine leaves it as it was" {
  shift = Routine().press(0xe1)
  expect shift.tap(4).words.size == 3 and shift.words.size == 1
}
