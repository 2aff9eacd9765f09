// When a chord fires, and how it ranks. binding.tests has which chords are accepted.

import tryboth { Keymap, Routine }
import tryboth/codes
import tryboth/readings { double_tap, tap_hold }
import ./helpers { bind_letters, key, play, press }

// Keys a, j, k and l type themselves, j is Shift if it's held, and on layer 1, which n holds, k
// types y.
fn letters() -> Keymap {
  var keymap = Keymap(delay: 200)
  shift = press(codes.left_shift)
  keymap.bind_readings(0, key('j'), tap_hold(press(codes.j), shift, 200))
  bind_letters(edit keymap, "akl")
  keymap.bind(0, key('n'), Routine().hold_layer(1))
  keymap.bind(1, key('k'), press(codes.y))
  keymap
}

fn with_jk(readings: [Routine] = [press(codes.escape)]) -> Keymap {
  var keymap = letters()
  keymap.bind_chord_readings(0, [key('j'), key('k')], 50, readings)
  keymap
}

test "one key can be a tap, a hold or a chord" {
  expect play(with_jk(), "+j 20 -j") == "20 +j -j"
  expect play(with_jk(), "+j 300 -j") == "200 +shift 300 -shift"
  expect play(with_jk(), "+j 20 +k 30 -j 40 -k") == "20 +esc 40 -esc"
}

test "a chord's keys can go down and come up in any order" {
  presses = each("+j 49 +k", "+k 49 +j")
  releases = each("-j 70 -k", "-k 70 -j")
  expect play(with_jk(), "{presses} 60 {releases}") == "49 +esc 70 -esc"
}

test "a chord is ruled out by time, by a release, or by a key in between" {
  expect play(with_jk(), "+k 50 +j 60 -j") == "50 +k 60 +j -j"
  expect play(with_jk(), "+k 10 -k 20 +j 30 -j") == "10 +k -k 30 +j -j"
  expect play(with_jk(), "+k 10 +a 20 +j 30 -j") == "10 +k +a 30 +j -j"
}

test "rolling off an earlier key doesn't spoil a chord" {
  expect play(with_jk(), "+a 10 +k 20 -a 30 +j") == "+a 20 -a 30 +esc"
}

test "a key that's pressed again after its chord is on its own" {
  expect play(with_jk(), "+j +k 10 -k 20 +k 100 -j 110 -k") == "+esc 70 +k 100 -esc 110 -k"
}

test "a larger chord outranks a smaller one that was bound first" {
  var keymap = with_jk()
  keymap.bind_chord(0, [key('j'), key('k'), key('l')], 80, press(codes.x))
  expect play(keymap, "+k 10 +j 20 +l 30 -j -k 40 -l") == "20 +x 40 -x"
  expect play(keymap, "+k 10 +j 999") == "80 +esc"
  expect play(keymap, "+k 10 +l 20 -k -l") == "20 +k +l -k -l"
}

test "a chord can be tapped or held" {
  keymap = with_jk(tap_hold(press(codes.escape), press(codes.left_shift), 150))
  expect play(keymap, "+j 10 +k 90 -k 95 -j") == "90 +esc 95 -esc"
  expect play(keymap, "+j 10 +k 20 +a 30 -a 40 -j -k") == "30 +shift +a -a 40 -shift"
}

test "a chord's double tap needs all of its keys again" {
  keymap = with_jk(double_tap(press(codes.escape), press(codes.x), 200))
  expect play(keymap, "+j +k 20 -j -k 90 +k 95 +j 300 -j -k") == "95 +x 300 -x"
  expect play(keymap, "+j +k 20 -j -k 90 +k 95 -k") == "95 +esc -esc +k -k"
}

test "a chord is off while a higher layer covers one of its keys" {
  expect play(with_jk(), "+n +j 10 +k 20 -j -k") == "20 +j +y -j -y"
  expect play(with_jk(), "+n +k 10 +j 20 -j -k") == "+y 20 +j -j -y"
}
