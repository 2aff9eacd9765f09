// What becomes of an undecided key when the layer that its readings come from is left.

import tryboth { Keymap, Machine, Routine }
import tryboth/codes
import tryboth/readings { double_tap, tap_hold }
import ./helpers { bind_letters, everyday_keymap, key, play, press, record }

// Keys l and m hold layer 1, t toggles it, and n holds layer 2. Key g has a double tap on layer 0.
// On layer 1, f has a double tap, j and k are a chord, and s is a tap-hold.
fn layered(l_readings: [Routine] = [Routine().hold_layer(1)]) -> Keymap {
  var keymap = Keymap(delay: 200)
  keymap.bind_readings(0, key('l'), l_readings)
  keymap.bind(0, key('m'), Routine().hold_layer(1))
  keymap.bind(0, key('n'), Routine().hold_layer(2))
  keymap.bind(0, key('t'), Routine().toggle_layer(1))
  bind_letters(edit keymap, "fjk")
  keymap.bind_readings(0, key('g'), double_tap(press(codes.g), press(codes.h), 200))

  keymap.bind_readings(1, key('f'), double_tap(press(codes.x), press(codes.y), 200))
  keymap.bind(1, key('j'), press(codes.digit_1))
  keymap.bind(1, key('k'), press(codes.digit_2))
  keymap.bind_chord(1, [key('j'), key('k')], 50, press(codes.escape))
  keymap.bind_readings(1, key('s'), tap_hold(press(codes.s), press(codes.left_shift), 200))
  keymap
}

// On layer 1, key a is y if it meets the conditions, and otherwise x.
fn with_a(conditions: Routine) -> Keymap {
  var keymap = layered()
  bind_letters(edit keymap, "a")
  keymap.bind_readings(1, key('a'), [conditions.press(codes.y), press(codes.x)])
  keymap
}

test "leaving a layer rules out its double tap" {
  expect play(layered(), "+l 100 +f 150 -f 170 -l 240 +f 300 -f 999") == "170 +x -x 240 +f 300 -f"
}

test "a layer that's left during its double tap goes off, and nothing is held back" {
  var machine = Machine(layered())
  machine.press(key('l'), 0, _ => {})
  machine.press(key('f'), 100, _ => {})
  machine.release(key('f'), 150, _ => {})
  machine.release(key('l'), 170, _ => {})
  expect not machine.is_layer_on(1) and machine.next_tick() is none
}

test "leaving a layer rules out its chord" {
  expect play(layered(), "+l 100 +j 110 -l 120 +k 160 -j 180 -k 999")
    == "110 +1 120 +k 160 -1 180 -k"
}

test "a second press or a whole chord that came before the layer was left still counts" {
  expect play(layered(), "+l 100 +f 150 -f 200 +f 220 -l 260 -f 999") == "200 +y 260 -y"

  // Here the larger chord keeps the smaller one waiting.
  var keymap = layered()
  keymap.bind_chord(1, [key('j'), key('k'), key('s')], 50, press(codes.z))
  expect play(keymap, "+l +j 10 +k 20 -l 30 -j -k 999") == "20 +esc 30 -esc"
}

test "leaving a layer and a press at the same time count in the order of their calls" {
  expect play(layered(), "+l +f -f 50 -l +f -f 999") == "50 +x -x +f -f"
  expect play(layered(), "+l +f -f 50 +f -l -f 999") == "50 +y -y"
}

test "a layer isn't left while another key holds it, or while it's locked" {
  other = each("50 +m", "30 +t 60 -t")
  expect play(layered(), "+l {other} 100 +f 150 -f 170 -l 240 +f 300 -f 999") == "240 +y 300 -y"
}

test "unlocking a layer doesn't count as leaving it" {
  var keymap = everyday_keymap()
  twice = Routine().wait_for(:pressed_again, 200).press(codes.q)
  keymap.bind(0, key('t'), Routine().toggle_layer(1))
  keymap.bind_readings(1, key('w'), [twice, press(codes.r)])

  recorder = record(keymap, "+t 5 -t 10 +w 15 -w 30 +t 35 -t 40 +w 45 -w 999")
  expect recorder.timed == [(40, :down(codes.q)), (45, :up(codes.q))]
  expect not recorder.machine.is_layer_on(1)
}

test "a layer is left with the last key that held it" {
  expect play(layered(), "+l +m +f -f 10 -l 20 -m 30 +f -f 999") == "20 +x -x 30 +f -f"
}

test "leaving a layer that a key's readings don't come from rules nothing out" {
  expect play(layered(), "+l 100 +g 150 -g 170 -l 240 +g 300 -g 999") == "240 +h 300 -h"
  expect play(layered(), "+l +n +f -f 10 -n 20 +f -f 999") == "20 +y -y"
}

test "layer 0 is never left, even by a key that holds it" {
  expect play(layered([Routine().hold_layer(0)]), "+l +g -g 10 -l 20 +g -g 999") == "20 +h -h"
}

test "a tap-hold keeps its meaning from a layer that was left" {
  expect play(layered(), "+l 100 +s 150 -l 400 -s 999") == "300 +shift 400 -shift"
  expect play(layered(), "+l 100 +s 150 -l 160 -s 999") == "160 +s -s"
  expect play(layered(), "+l 100 +s 150 -l 160 +f 170 -f 180 -s") == "170 +shift +f -f 180 -shift"
}

test "leaving a layer that a tap-hold turned on rules out its double tap" {
  keymap = layered(tap_hold(press(codes.space), Routine().hold_layer(1), 200))
  expect play(keymap, "+l 100 +f 150 -f 170 -l 240 +f 300 -f 999") == "170 +x -x 240 +f 300 -f"
}

test "a held-back key's double tap counts only if its second press came before the layer was left" {
  keymap = with_a(Routine().unless(:let_go))
  expect play(keymap, "+l +a 10 +f -f 20 -l 30 +f -f 40 -a 999") == "40 +x -x +x +f -f -x"
  expect play(keymap, "+l +a 10 +f -f 20 +f 30 -l -f 40 -a 999") == "40 +x +y -y -x"
}

test "once its layer is left, a reading is ruled out when it comes to wait for a press" {
  keymap = with_a(Routine().wait_for(:let_go, 200).wait_for(:pressed_again, 200))
  expect play(keymap, "+l +a 10 -l 20 -a 30 +a -a 999") == "20 +x -x 30 +a -a"
}

test "a layer key that's pressed after the key's turn came doesn't keep the layer for it" {
  keymap = with_a(Routine().wait_for(:let_go, 200).wait_for(:pressed_again, 200))
  typing = each("+l +a -l +l", "+l +a +m -l", "+l +m +a -l +l -m", "+l +a +t -t -l")
  expect play(keymap, "{typing} 20 -a 30 +a -a 999") == "20 +x -x 230 +x -x"
}

test "the release that leaves a layer waits its turn to free a modifier or turn the layer off" {
  keymap = layered([press(codes.left_shift).hold_layer(1)])
  expect play(keymap, "+l +f -f 10 -l 999") == "+shift 10 +x -x -shift"
  expect play(keymap, "+l +s 10 -l 20 -s 999") == "+shift 20 +s -shift -s"

  var machine = Machine(keymap)
  machine.press(key('l'), 0, _ => {})
  machine.press(key('s'), 0, _ => {})
  machine.release(key('l'), 10, _ => {})
  expect machine.is_layer_on(1)
}
