// What a release does while it's held back behind an undecided key.

import tryboth { Code, Keymap, Keystroke, Routine }
import tryboth/codes
import tryboth/readings { double_tap }
import ./helpers { Recorder, everyday_keymap, key, play, press }

// Besides the everyday keys, m is Shift, p is Shift and 1, x is a double tap, and j and k together
// are Escape.
fn board() -> Keymap {
  var keymap = everyday_keymap()
  keymap.bind(0, key('m'), press(codes.left_shift))
  keymap.bind(0, key('p'), press(codes.left_shift).press(codes.digit_1))
  keymap.bind_readings(0, key('x'), double_tap(press(codes.x), press(codes.y), 200))
  keymap.bind_chord(0, [key('j'), key('k')], 50, press(codes.escape))
  keymap
}

test "a key stops repeating when it's let go, though a later one is undecided" {
  expect play(board(), "+b 590 +f 600 -b 900 -f")
    == "+backspace 600 -backspace 790 +shift 900 -shift"
}

test "a release first does what a late tick would" {
  var recorder = Recorder(board())
  recorder.press(key('b'), 0)
  expect recorder.take_sent() == [:down(codes.backspace)]
  recorder.press(key('f'), 590)
  expect recorder.sent().is_empty()
  recorder.release(key('b'), 790)
  expect recorder.sent() == [:down(codes.left_shift), :up(codes.backspace)]
}

test "a modifier's release waits its turn behind an undecided key" {
  expect play(board(), "+m 100 +f 120 -m 160 -f") == "+shift 160 +f -shift -f"
  expect play(board(), "+p 300 +f 320 -p 360 -f") == "+shift +1 320 -1 360 +f -shift -f"
}

test "a code stays down while another key holds it" {
  expect play(board(), "+j 10 +k 400 +f 410 -j 420 -k 700 -f")
    == "10 +esc 420 -esc 600 +shift 700 -shift"
}

test "a key that's let go and pressed again behind an undecided key is held back" {
  expect play(board(), "+b 590 +f 600 -b 620 +b 640 -b 700 -f")
    == "+backspace 600 -backspace 640 +shift +backspace -backspace 700 -shift"
}

test "a key's letter goes up at once if its press takes effect in the call that lets it go" {
  expect play(board(), "+f 10 +e 20 +x 30 -e 300 -f 310 -x")
    == "30 +shift +e -e 220 +x 300 -shift 310 -x"
}

test "the whole release waits if its press is still held back, and a second one doesn't hurry it" {
  var keymap = board()
  keymap.bind_readings(0, key('h'), [press(codes.left_control).unless(:let_go), press(codes.h)])
  expect play(keymap, "+h 10 +e 20 +x 30 -e 210 -e 999") == "200 +ctrl +e 220 +x -e"
}

test "a release that frees a letter early keeps its layer until its turn, and rules readings out" {
  var keymap = board()
  keymap.bind(0, key('l'), press(codes.l).hold_layer(1))
  keymap.bind(1, key('e'), press(codes.digit_2))
  keymap.bind_readings(1, key('x'), double_tap(press(codes.u), press(codes.v), 200))
  expect play(keymap, "+l 200 +f 210 +e 220 -l 230 -f") == "+l 220 -l 230 +f +2 -f"
  expect play(keymap, "+l 10 +x 20 -l") == "+l 20 +u -l"
}

test "every code but the eight modifiers goes up at once, lowest first" {
  var keymap = board(), routine = Routine()
  for code in reverse 0..256 { routine = routine.press(Code(code)) }
  keymap.bind(0, 127, routine)

  // These and the release are one short of a full backlog.
  var recorder = Recorder(keymap)
  recorder.press(127, 0)
  recorder.press(key('f'), 500)
  for unbound in 90..119 { recorder.press(unbound, 500) }
  _ = recorder.take_sent()

  recorder.release(127, 500)
  ups = List.filled_by(256, code => Keystroke.up(Code(code)))
  expect recorder.take_sent() == ups[..0xe0] + ups[0xe8..]

  // F becomes Shift, and so keeps that one down.
  recorder.tick(700)
  expect recorder.sent() == [ups[0xe0]] + ups[0xe2..0xe8]
}
