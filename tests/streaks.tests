// Streaks and repeats: what they rule out, what counts as typing, and which press they count from.

import tryboth { Code, Keymap, Millis, Routine, Time }
import tryboth/codes
import tryboth/readings { double_tap, tap_hold }
import ./helpers { Recorder, Term, bind_letters, everyday_keymap, home, key, play, press }

// Key f is x if it meets the conditions. Key a has the readings, b and j are plain, and l holds
// layer 1, on which f is y.
fn x_or_f(conditions: Routine, a_readings: [Routine] = [press(codes.a)]) -> Keymap {
  var keymap = Keymap(delay: 200)
  keymap.bind_readings(0, key('f'), [conditions.press(codes.x), press(codes.f)])
  keymap.bind_readings(0, key('a'), a_readings)
  bind_letters(edit keymap, "bj")
  keymap.bind(0, key('l'), Routine().hold_layer(1))
  keymap.bind(1, key('f'), press(codes.y))
  keymap
}

// Keys a, d and f are home-row keys, l holds layer 1, x is a double tap, and j and k are a chord.
// Key h is y if it's pressed twice, whatever comes between.
fn mixed_keys(chord: Routine = press(codes.escape)) -> Keymap {
  var keymap = Keymap(delay: 200)
  bind_letters(edit keymap, "jknu")
  twice = Routine().wait_for(:pressed_again, 200).press(codes.y)
  keymap.bind_readings(0, key('a'), home(codes.a, codes.left_gui))
  keymap.bind_readings(0, key('d'), home(codes.d, codes.left_control))
  keymap.bind_readings(0, key('f'), home(codes.f, codes.left_shift))
  keymap.bind_readings(0, key('h'), [twice, press(codes.x)])
  keymap.bind_readings(0, key('x'), double_tap(press(codes.x), press(codes.y), 200))
  keymap.bind(0, key('l'), Routine().hold_layer(1))
  keymap.bind_chord(0, [key('j'), key('k')], 50, chord)
  keymap
}

fn streak(millis: Millis = 100) -> Routine { Routine().not_in_streak(millis) }
fn repeat(millis: Millis = 100) -> Routine { Routine().not_on_repeat(millis) }

// ---- What a streak or a repeat rules out

test "a streak ends exactly at its time, even one that's past the delay" (term: Term) {
  keymap = x_or_f(streak(term))
  expect play(keymap, "+a -a {term - 1} +f") == "+a -a {term - 1} +f"
  expect play(keymap, "+a -a {term} +f") == "+a -a {term} +x"
}

test "a repeat ends exactly at its time, even one that's past the delay" (term: Term) {
  keymap = x_or_f(repeat(term))
  expect play(keymap, "+f -f {term - 1} +f") == "+x -x {term - 1} +f"
  expect play(keymap, "+f -f {term} +f") == "+x -x {term} +x"
}

test "a new machine has typed nothing" {
  expect play(x_or_f(streak(2047).then(repeat(2047))), "+f") == "+x"
}

test "a streak or a repeat time of 0 rules nothing out" {
  expect play(x_or_f(streak(0).then(repeat(0))), "+f -f +f") == "+x -x +x"
}

test "a repeat is only of the last key that typed, on whichever layer" {
  expect play(x_or_f(repeat()), "+a -a +f") == "+a -a +x"
  expect play(x_or_f(repeat()), "+f -f +a -a +f") == "+x -x +a -a +x"
  expect play(x_or_f(repeat()), "+f -f +l -l +f") == "+x -x +f"
  expect play(x_or_f(repeat()), "+l +f -f -l +f") == "+y -y +f"
}

test "each of a routine's streak and repeat times applies" {
  keymap = x_or_f(
    each(
      streak(50).not_in_streak(20).not_on_repeat(90).not_on_repeat(0),
      repeat(30).not_on_repeat(90).not_in_streak(0).not_in_streak(50),
    )
  )

  expect play(keymap, "+a 49 +f") == "+a 49 +f" and play(keymap, "+a 50 +f") == "+a 50 +x"
  expect play(keymap, "+f -f 89 +f") == "+x -x 89 +f"
  expect play(keymap, "+f -f 90 +f") == "+x -x 90 +x"
}

test "a streak rules a reading out from the start, even if the condition follows a wait" {
  keymap = x_or_f(Routine().wait_for(:let_go, 200).not_in_streak(100))
  expect play(keymap, "+a 99 +f 150 -f") == "+a 99 +f 150 -f"
  expect play(keymap, "+a 100 +f 150 -f") == "+a 150 +x -x"
}

test "a key whose only reading is ruled out does nothing, and doesn't prolong the streak" {
  keymap = x_or_f(streak(), [press(codes.a).not_in_streak(100)])
  expect play(keymap, "+b 99 +a -a 100 +f") == "+b 100 +x"
}

test "a chord that a streak rules out holds nothing back" {
  keymap = mixed_keys(chord: press(codes.escape).not_in_streak(150))
  expect play(keymap, "+j 20 +k 60 -j 70 -k") == "20 +esc 70 -esc"
  expect play(keymap, "+u 30 -u 100 +j 120 +k 160 -j 170 -k")
    == "+u 30 -u 100 +j 120 +k 160 -j 170 -k"
}

// ---- What counts as typing

test "a key types if it presses any code but a modifier" {
  code = Code(each(0..256))
  var recorder = Recorder(x_or_f(streak(), [Routine().tap(code)]))
  for letter in "af".bytes { recorder.press(key(letter), 0) }
  expect recorder.sent().last() == :down(if 0xe0 <= code <= 0xe7 { codes.x } else { codes.f })
}

test "a shifted letter counts as typing" {
  keymap = x_or_f(streak(), [press(codes.left_shift).press(codes.a).press(codes.left_shift)])
  expect play(keymap, "+a +f") == "+shift +a +f"
}

test "Space starts a streak, so a home-row Shift misses a quick capital unless its time is 0" {
  script = "+s 40 -s 100 +f 130 +e 160 -e 190 -f"
  expect play(everyday_keymap(), script) == "+space 40 -space 100 +f 130 +e 160 -e 190 -f"
  expect play(everyday_keymap(streak: 0), script) == "+space 40 -space 160 +shift +e -e 190 -shift"
}

test "a key that doesn't type neither starts nor ends a streak" {
  routine = each(Routine(), Routine().release(codes.c), Routine().toggle_layer(2))
  other = each("+a -a", "+l -l", "+z -z")
  expect play(x_or_f(streak(), [routine]), "{other} +f") == "+x"
  expect play(x_or_f(streak(), [routine]), "+b 50 {other} 99 +f") == "+b 99 +f"
}

test "a layer key neither starts nor ends a streak" {
  expect play(mixed_keys(), "40 +l 100 +f 400 -f") == "300 +shift 400 -shift"
  expect play(mixed_keys(), "+u 20 -u 40 +l 100 +f 400 -f") == "+u 20 -u 100 +f 400 -f"
}

test "a rejected reading doesn't count as typing" {
  keymap = x_or_f(streak(), [press(codes.a).unless(:other_pressed), press(codes.left_shift)])
  expect play(keymap, "+a 10 +f") == "10 +shift +x"
}

// ---- Which press a streak counts from

test "a streak counts from the press, however late its letter is sent" {
  expect play(mixed_keys(), "+f 140 -f 160 +d 400 -d") == "140 +f -f 360 +ctrl 400 -ctrl"
  expect play(mixed_keys(), "+f 100 +d 180 -f 400 -d") == "180 +f +d -f 400 -d"
}

test "a key that's held back is judged after the earlier one, by when each was pressed" {
  keymap = x_or_f(streak(), tap_hold(press(codes.a), press(codes.left_shift), 200))
  expect play(keymap, "+a 99 +f 190 -a") == "190 +a +f -a"
  expect play(keymap, "+a 100 +f 190 -a") == "190 +a +x -a"
  expect play(keymap, "+a 99 +f 200") == "200 +shift +x"
}

test "a streak counts from a double tap's second press" {
  keymap = x_or_f(streak(), double_tap(press(codes.a), press(codes.d), 200))
  expect play(keymap, "+a -a 90 +a 189 +f") == "90 +d 189 +f"
  expect play(keymap, "+a -a 90 +a 190 +f") == "90 +d 190 +x"
}

test "a home-row key is its letter until the streak from a double tap's second press ends" {
  keymap = mixed_keys()
  (typed, sent) = ("+x 40 -x 120 +x 150 -x", "120 +y 150 -y")
  expect play(keymap, "{typed} 170 +a 200 +n 240 -n 250 -a") == "{sent} 170 +a 200 +n 240 -n 250 -a"
  expect play(keymap, "{typed} 269 +a 600 -a") == "{sent} 269 +a 600 -a"
  expect play(keymap, "{typed} 270 +a 600 -a") == "{sent} 470 +gui 600 -gui"
}

test "a repeat counts from a double tap's second press" {
  twice = repeat().wait_for(:pressed_again, 200).press(codes.d)
  keymap = x_or_f(Routine(), [twice, press(codes.a)])
  expect play(keymap, "+a -a 90 +a -a 189 +a -a +a") == "90 +d -d 189 +a -a +a"
  expect play(keymap, "+a -a 90 +a -a 190 +a -a +a") == "90 +d -d 190 +d"
}

test "a streak only counts from a later press if the winner waited for that press" {
  // Here the second press is one that a rejected reading waited for.
  thrice = Routine().wait_for(:pressed_again, 200).wait_for(:pressed_again, 200)
  var keymap = x_or_f(streak(), [thrice.unless(:let_go), repeat().press(codes.a)])
  expect play(keymap, "+a -a 90 +a 100 +f 999") == "200 +a -a 290 +x"

  // Here the winner goes on to wait for something else.
  tapped_twice = Routine().wait_for(:pressed_again, 200).wait_for(:let_go, 200).press(codes.d)
  keymap = x_or_f(streak(), [tapped_twice])
  expect play(keymap, "+a -a 50 +a 90 -a 149 +f") == "90 +d -d 149 +f"
  expect play(keymap, "+a -a 50 +a 90 -a 150 +f") == "90 +d -d 150 +x"
}

test "a key between a double tap's presses is 0 ms into the streak, and then starts its own" {
  twice = [Routine().wait_for(:pressed_again, 200).press(codes.d)]
  expect play(x_or_f(streak(1), twice), "+a -a 10 +f 190 +a") == "190 +d +f"
  expect play(x_or_f(streak(0), twice), "+a -a 10 +f 190 +a") == "190 +d +x"
  expect play(x_or_f(streak(), twice), "+a -a 10 +b 90 +a 109 +f") == "90 +d +b 109 +f"
  expect play(x_or_f(streak(), twice), "+a -a 10 +b 90 +a 110 +f") == "90 +d +b 110 +x"
}

test "a home-row key between a double tap's two presses is in its streak" {
  expect play(mixed_keys(), "+h 40 -h 160 +a 180 +h 220 -h 500 -a") == "180 +y +a 220 -y 500 -a"
}

test "a chord starts a streak at its last press, and is judged by one at its first" {
  var keymap = x_or_f(streak())
  keymap.bind_chord_readings(0, [key('a'), key('j')], 50, [streak().press(codes.y), press(codes.c)])
  expect play(keymap, "+a 40 +j 139 +f") == "40 +y 139 +f"
  expect play(keymap, "+a 40 +j 140 +f") == "40 +y 140 +x"
  expect play(keymap, "+b 99 +a 140 +j") == "+b 140 +c"
}

test "a home-row key is its letter until the streak from a chord's last press ends" {
  keymap = mixed_keys()
  expect play(keymap, "+j 40 +k 80 -j 90 -k 189 +a 600 -a") == "40 +esc 90 -esc 189 +a 600 -a"
  expect play(keymap, "+j 40 +k 80 -j 90 -k 190 +a 600 -a") == "40 +esc 90 -esc 390 +gui 600 -gui"
}

test "a chord only repeats the same chord, in any order, and a key only itself" {
  var keymap = x_or_f(repeat())
  readings = [repeat().press(codes.y), press(codes.c)]
  keymap.bind_chord_readings(0, [key('f'), key('j')], 5, readings)
  keymap.bind_chord_readings(0, [key('f'), key('j'), key('a')], 5, readings)
  expect play(keymap, "+f +j -f -j 10 +j +f -f -j") == "+y -y 10 +c -c"
  expect play(keymap, "+f +j -f -j 10 +f -f") == "+y -y 10 +x -x"
  expect play(keymap, "+f -f 10 +f +j -f -j") == "+x -x 10 +y -y"
  expect play(keymap, "+f +j +a -f -j -a 10 +f +j -f -j 20 +f +j +a") == "+y -y 10 +y -y 20 +y"
}

test "a late tick changes no streak, however long the clock has run" {
  start: Time = each(0, (1 << 32) - 100, (1 << 56) - 2000)
  (gap, code) = each((999, codes.f), (1000, codes.x))
  var recorder = Recorder(x_or_f(streak(1000), double_tap(press(codes.a), Routine(), 200)))
  recorder.press(key('a'), start)
  if each(true, false) { recorder.tick(start + each(200, 999)) }

  recorder.press(key('f'), start + gap)
  expect recorder.sent() == [:down(codes.a), :down(code)]
}
