// Which of a key's readings wins, and what becomes of the keys that are held back behind it.

import tryboth { Keymap, Machine, Routine }
import tryboth/codes
import ./helpers { bind_letters, key, play, press }

// Key f is Shift if it's held, and key l is layer 1, where a types x and f types y.
fn dual_role_keys() -> Keymap {
  var keymap = Keymap(delay: 200)
  shift = press(codes.left_shift).unless(:let_go)
  layer = Routine().hold_layer(1).unless(:let_go).settle_after(150)
  keymap.bind_readings(0, key('f'), [shift, press(codes.f)])
  keymap.bind_readings(0, key('l'), [layer, press(codes.l)])
  bind_letters(edit keymap, "a")
  keymap.bind(1, key('a'), press(codes.x))
  keymap.bind(1, key('f'), press(codes.y))
  keymap
}

test "the last survivor is committed at once, and the other reading is never seen" {
  expect play(dual_role_keys(), "+f 80 -f 999") == "80 +f -f"
  expect play(dual_role_keys(), "+l 10 +a 20 -a 30 -l 999") == "30 +l +a -a -l"
}

test "the highest priority wins at the deadline" {
  expect play(dual_role_keys(), "+f 500 -f") == "200 +shift 500 -shift"

  var keymap = Keymap(delay: 200)
  readings = [codes.x, codes.y, codes.z].map(code => press(code).unless(:let_go))
  keymap.bind_readings(0, key('a'), [readings[0].unless(:other_pressed), readings[1], readings[2]])
  expect play(keymap, "+a 999") == "200 +x"
  expect play(keymap, "+a 10 +b 999") == "200 +y"
  expect play(keymap, "+a 10 -a 999") == ""
}

test "an event exactly at the deadline is too late" {
  expect play(dual_role_keys(), "+f 199 -f") == "199 +f -f"
  expect play(dual_role_keys(), "+f 200 -f") == "200 +shift -shift"
}

test "keys that were held back take effect on the winner's layers" {
  expect play(dual_role_keys(), "+l 10 +a 20 +f 30 -f 300 -l 310 -a") == "150 +x +y -y 310 -x"
}

test "a key that was held back keeps its own deadline" {
  expect play(dual_role_keys(), "+l 50 +f 100 -l 999") == "100 +l -l 250 +shift"
}

test "a release doesn't overtake an undecided press" {
  expect play(dual_role_keys(), "+f 300 +l 310 -f 320 -l") == "200 +shift 320 +l -shift -l"
}

test "with no delay, the highest priority wins at once" {
  var keymap = Keymap(delay: 0)
  keymap.bind_readings(0, key('a'), [press(codes.x).unless(:let_go), Routine().tap(codes.y)])
  expect play(keymap, "+a -a") == "+x -x"
}

test "a full backlog brings the deadline forward, and loses nothing" {
  expect play(dual_role_keys(), "+f" + " +a -a".repeat(15)) == ""
  expect play(dual_role_keys(), "+f" + " +a -a".repeat(40)) == "+shift" + " +a -a".repeat(40)
}

test "a layer isn't on until its reading has won" {
  var machine = Machine(dual_role_keys())
  machine.press(key('l'), 1000, _ => {})
  expect not machine.is_layer_on(1) and machine.next_tick() == 1150
  machine.tick(1150, _ => {})
  expect machine.is_layer_on(1) and machine.next_tick() is none
}
