// How `wait_for` and `unless` work in a hand-written reading.

import tryboth { Routine }
import tryboth/codes
import ./helpers { keymap_with, play, press }

test "a reading that waited for its key to be let go still releases what it pressed" {
  expect play(keymap_with('f', [Routine().wait_for(:let_go, 100).press(codes.x)]), "+f 50 -f")
    == "50 +x -x"
}

test "a reading can't win while it waits, even alone or at the deadline" {
  keymap = keymap_with('f', [press(codes.x).hold_layer(1).wait_for(:other_pressed, 300)])
  expect play(keymap, "+f 300 +a") == "300 +a"
  expect play(keymap, "+f 299 +a") == "299 +x +a"
}

test "a full backlog rules out a reading that's still waiting, even the only one" {
  keymap = keymap_with('f', [Routine().wait_for(:let_go, 300).press(codes.x)])
  fifteen = " +a -a".repeat(15)
  expect play(keymap, "+f{fifteen} -f") == "+x{fifteen} -x"
  expect play(keymap, "+f{fifteen} +a -f") == "{fifteen.trim()} +a"
}

test "an unless ends with the wait that follows it" {
  reading = Routine().unless(:let_go).wait_for(:other_pressed, 100).wait_for(:other_tapped, 200)
  keymap = keymap_with('f', [reading.press(codes.x), press(codes.f)])
  expect play(keymap, "+f 10 +a 20 -f 30 -a") == "30 +x +a -x -a"
  expect play(keymap, "+f 10 -f") == "10 +f -f"
}

test "a reading that's the only one left doesn't wait out its last unless" {
  keymap = keymap_with('c', [press(codes.left_control).unless(:let_go)], delay: 200)
  expect play(keymap, "+c 30 -c") == "+ctrl 30 -ctrl"
}
