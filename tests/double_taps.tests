// Keys that are pressed more than once, by `double_tap` or by hand.

import tryboth { Keymap, Routine }
import tryboth/codes
import tryboth/readings { double_tap }
import ./helpers { Term, key, keymap_with, play, press }

fn escape_or_f() -> Keymap {
  keymap_with('f', double_tap(press(codes.f), press(codes.escape), 250))
}

test "a double tap is held until its second press is let go" {
  expect play(escape_or_f(), "+f 50 -f 100 +f 999 -f") == "100 +esc 999 -esc"
}

test "a second press that's late, or follows another key, is a single tap" {
  expect play(escape_or_f(), "+f 50 -f 250 +f 260 -f 999") == "250 +f -f 500 +f -f"
  expect play(escape_or_f(), "+f 10 -f 20 +a 30 -a 40 +f 999") == "20 +f -f +a 30 -a 290 +f"
}

test "a second press counts right up to the term, whatever that is" (term: Term) {
  readings = double_tap(press(codes.f), press(codes.escape), term)
  keymap = keymap_with('f', readings, delay: 2047)
  expect play(keymap, "+f -f {term - 1} +f -f") == "{term - 1} +esc -esc"
  expect play(keymap, "+f -f {term} +f -f 4096") == "{term} +f -f {term * 2} +f -f"
}

test "a triple tap swallows both extra presses, and keeps another key's release" {
  thrice = Routine().wait_for(:pressed_again, 100).wait_for(:pressed_again, 200).press(codes.x)
  var keymap = keymap_with('f', [thrice])
  keymap.bind(0, key('s'), press(codes.left_shift))
  expect play(keymap, "+a +f -f 90 +f -a -f 190 +f 400 -f") == "+a 90 -a 190 +x 400 -x"
  expect play(keymap, "+s +f -f 90 +f -s -f 190 +f 400 -f") == "+shift 190 +x -shift 400 -x"
}

test "a press that nothing waited for isn't swallowed" {
  keymap =
    keymap_with('f', [Routine().wait_for(:other_pressed, 100).press(codes.x), press(codes.f)])
  expect play(keymap, "+f 10 -f 20 +f 30 +a") == "20 +f -f 30 +x +a"
}
