// Which layers are on, and what a key means on them.

import tryboth { Keymap, Routine }
import tryboth/codes
import ./helpers { bind_letters, everyday_keymap, key, play, press }

// Keys l and m hold layer 1, n holds layer 2, and t toggles layer 1.
fn layered() -> Keymap {
  var keymap = Keymap(delay: 200)
  keymap.bind(1, key('a'), press(codes.x))
  bind_letters(edit keymap, "a")
  keymap.bind(2, key('a'), press(codes.y))
  bind_letters(edit keymap, "b")
  keymap.bind(2, key('b'), Routine())
  keymap.bind(0, key('l'), Routine().hold_layer(1))
  keymap.bind(0, key('m'), Routine().hold_layer(1))
  keymap.bind(0, key('n'), Routine().hold_layer(2))
  keymap.bind(0, key('t'), Routine().toggle_layer(1))
  keymap
}

test "a key releases what it pressed, even if the layer changed in between" {
  expect play(layered(), "+l +a -l -a") == "+x -x"
  expect play(layered(), "+a +l -a -l") == "+a -a"
  expect play(layered(), "+b +n -b -n") == "+b -b"
}

test "the highest layer that binds a key is the one that counts" {
  expect play(layered(), "+n +l +a -a -n +a -a -l +a") == "+y -y +x -x +a"
  expect play(layered(), "+l +b -b +n +b -b") == "+b -b"
}

test "a layer on two keys stays on until both are let go" {
  expect play(layered(), "+l +m -l +a -a -m +a") == "+x -x +a"
}

test "a toggled layer stays on until it's toggled again" {
  expect play(layered(), "+t -t +l -l +a -a +t -t +a") == "+x -x +a"
}

test "a chord holds a layer until its last key is up, where a key with no readings is silent" {
  var keymap = everyday_keymap()
  keymap.bind_chord(0, [key('j'), key('k')], 50, Routine().hold_layer(1))
  keymap.bind(1, key('e'), press(codes.digit_1))
  keymap.bind_readings(1, key('q'), [])
  expect play(keymap, "+j 10 +k 50 -j 60 +e 70 -e 80 +q 90 -q 100 -k 110 +e 120 -e 999")
    == "60 +1 70 -1 110 +e 120 -e"
}
