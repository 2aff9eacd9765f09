// Routines that send several keystrokes.

import tryboth { Keymap }
import tryboth/codes
import ./helpers { everyday_keymap, key, play, press }

test "a macro types its keystrokes in order" {
  var keymap = Keymap(delay: 200)
  capital_h = press(codes.left_shift).tap(codes.h).release(codes.left_shift)
  keymap.bind(0, key('a'), capital_h.press(codes.i))
  expect play(keymap, "+a -a") == "+shift +h -h -shift +i -i"
}

test "a shifted symbol's Shift reaches the next key of a roll" {
  var keymap = everyday_keymap()
  keymap.bind(0, key('p'), press(codes.left_shift).press(codes.digit_1))
  expect play(keymap, "+p 60 +q 80 -p 120 -q") == "+shift +1 60 += 80 -1 -shift 120 -="
}

test "a symbol that taps its digit and releases Shift leaves the next key of a roll unshifted" {
  var keymap = everyday_keymap()
  keymap.bind(0, key('p'), press(codes.left_shift).tap(codes.digit_1).release(codes.left_shift))
  expect play(keymap, "+p 60 +q 80 -p 120 -q") == "+shift +1 -1 -shift 60 += 120 -="
}
