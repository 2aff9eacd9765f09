// Routines that send several keystrokes.

import tryboth { Keymap }
import tryboth/codes
import ./helpers { key, play, press }

test "a macro types its keystrokes in order" {
  var keymap = Keymap(delay: 200)
  capital_h = press(codes.left_shift).tap(codes.h).release(codes.left_shift)
  keymap.bind(0, key('a'), capital_h.press(codes.i))
  expect play(keymap, "+a -a") == "+shift +h -h -shift +i -i"
}
