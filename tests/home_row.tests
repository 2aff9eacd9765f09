// When a home-row key or chord is its tap, and when it's its hold.

import random
import tryboth { Keymap, Millis }
import tryboth/codes
import ./helpers { Term, bind_letters, home, key, play, press }

// Keys c, d, e, f and v are on the left hand, j, k and u are on the right, and s, which is
// Space, is on neither. Keys d and f, and the chord of c and v, are home-row keys.
fn board(term: Millis = 200, delay: Millis = 200) -> Keymap {
  var keymap = Keymap(delay)
  keymap.set_hand("cdefv".bytes.map(key), :left)
  keymap.set_hand("jku".bytes.map(key), :right)
  bind_letters(edit keymap, "cejkuv")
  keymap.bind(0, key('s'), press(codes.space))
  keymap.bind_readings(0, key('d'), home(codes.d, codes.left_control, term))
  keymap.bind_readings(0, key('f'), home(codes.f, codes.left_shift, term))
  keymap.bind_chord(0, [key('j'), key('k')], 50, press(codes.escape).not_in_streak(150))
  keymap.bind_chord_readings(0, [key('c'), key('v')], 50, home(codes.tab, codes.left_alt, term))
  keymap
}

test "in a streak, a home-row key is its letter at once" {
  expect play(board(), "+u 40 -u 149 +f 170 +u 200 -u 220 -f")
    == "+u 40 -u 149 +f 170 +u 200 -u 220 -f"
  expect play(board(), "+u 40 -u 150 +f 170 +u 200 -u 220 -f")
    == "+u 40 -u 200 +shift +u -u 220 -shift"
}

test "a tap on a home-row key's hand makes it the letter, and any other tap the modifier" {
  expect play(board(), "+f 40 +e 90 -e 120 -f") == "90 +f +e -e 120 -f"
  expect play(board(), "+f 40 +u 90 -u 120 -f") == "90 +shift +u -u 120 -shift"
  expect play(board(), "+f 40 +s 90 -s 120 -f") == "90 +shift +space -space 120 -shift"
  expect play(board(), "+f 40 +e 200 -e 220 -f") == "200 +shift +e -e 220 -shift"
}

test "two home-row modifiers stack on one hand" {
  expect play(board(), "+d 30 +f 80 +u 130 -u 160 -f 170 -d")
    == "130 +ctrl +shift +u -u 160 -shift 170 -ctrl"
}

test "tapping a home-row key and then holding it repeats the letter" {
  expect play(board(), "+f 60 -f 249 +f 900 -f") == "60 +f -f 249 +f 900 -f"
  expect play(board(), "+f 60 -f 250 +f 900 -f") == "60 +f -f 450 +shift 900 -shift"
  expect play(board(), "+f 60 -f 70 +u 80 -u 249 +f 900 -f")
    == "60 +f -f 70 +u 80 -u 449 +shift 900 -shift"
}

test "a home-row chord goes by the hand that all of its keys are on" {
  var keymap = board()
  script = "+c 10 +v 40 +e 80 -e 100 -c 110 -v"
  expect play(keymap, script) == "80 +tab +e -e 110 -tab"
  keymap.set_hand([key('v')], :right)
  expect play(keymap, script) == "80 +alt +e -e 110 -alt"
}

test "in a streak or on a repeat, a home-row chord is its tap as soon as it's complete" {
  expect play(board(), "+u 149 +c 160 +v 999") == "+u 160 +tab"
  expect play(board(), "+c +v 60 -c -v 249 +v 260 +c 999") == "60 +tab -tab 260 +tab"
  expect play(board(), "+c +v 60 -c -v 250 +v 260 +c 999") == "60 +tab -tab 450 +alt"
}

test "whichever comes first decides a home-row key, right up to its term" (term: Term) {
  keymap = board(term, delay: 2047)
  expect play(keymap, "+f +e +u {term - 1} -f -u") == "{term - 1} +f +e +u -f -u"
  expect play(keymap, "+f +e +u {term - 1} -e -u") == "{term - 1} +f +e +u -e -u"
  expect play(keymap, "+f +e +u {term - 1} -u -e") == "{term - 1} +shift +e +u -u -e"
  expect play(keymap, "+f +e +u {term} -e") == "{term} +shift +e +u -e"
}

// Each press comes within the streak time of the last, and keys overlap in any way.
test "unbroken prose comes out just as it's typed, with no modifier and no delay" (seed: u32) {
  var rng = random.new(seed), is_down = [false; 26], script = "+u -u", at = 0, pressed_at = 0
  for _ in 0..200 {
    letter = "defjku"[rng.below(6)]
    if at + 1 < pressed_at + 150 and rng.below(2) == 0 {
      at += 1 + rng.below(pressed_at + 149 - at)
      script.add(" {at}")
    }

    was_down = replace(edit is_down[key(letter)], not is_down[key(letter)])
    if not was_down { pressed_at = at }
    script.add(" {if was_down { "-" } else { "+" }}{Char(letter)}")
  }

  expect play(board(), script) == script
}
