// Readings that look back at what was typed just before them.

import tryboth { Code, Keymap, Millis, Routine, Time }
import tryboth/codes
import tryboth/readings { double_tap, tap_hold }
import ./helpers { Recorder, Term, bind_letters, key, play, press }

// Key f is x if it meets the conditions. Key a has the readings, b and j are plain, and l holds
// layer 1, on which f is y.
fn x_or_f(conditions: Routine, a_readings: [Routine] = [press(codes.a)]) -> Keymap {
  var keymap = Keymap(delay: 200)
  keymap.bind_readings(0, key('f'), [conditions.press(codes.x), press(codes.f)])
  keymap.bind_readings(0, key('a'), a_readings)
  bind_letters(edit keymap, "bj")
  keymap.bind(0, key('l'), Routine().hold_layer(1))
  keymap.bind(1, key('f'), press(codes.y))
  keymap
}

fn streak(millis: Millis = 100) -> Routine { Routine().not_in_streak(millis) }
fn repeat(millis: Millis = 100) -> Routine { Routine().not_on_repeat(millis) }

test "a streak ends exactly at its time, even one that's past the delay" (term: Term) {
  keymap = x_or_f(streak(term))
  expect play(keymap, "+a -a {term - 1} +f") == "+a -a {term - 1} +f"
  expect play(keymap, "+a -a {term} +f") == "+a -a {term} +x"
}

test "so does a repeat" (term: Term) {
  keymap = x_or_f(repeat(term))
  expect play(keymap, "+f -f {term - 1} +f") == "+x -x {term - 1} +f"
  expect play(keymap, "+f -f {term} +f") == "+x -x {term} +x"
}

test "a new machine has typed nothing" {
  expect play(x_or_f(streak(2047).then(repeat(2047))), "+f") == "+x"
}

test "a time of 0 rules nothing out" {
  expect play(x_or_f(streak(0).then(repeat(0))), "+f -f +f") == "+x -x +x"
}

test "a repeat is only of the last key that typed, on whichever layer" {
  expect play(x_or_f(repeat()), "+a -a +f") == "+a -a +x"
  expect play(x_or_f(repeat()), "+f -f +a -a +f") == "+x -x +a -a +x"
  expect play(x_or_f(repeat()), "+f -f +l -l +f") == "+x -x +f"
  expect play(x_or_f(repeat()), "+l +f -f -l +f") == "+y -y +f"
}

test "each of a routine's conditions applies" {
  keymap = x_or_f(
    each(
      streak(50).not_in_streak(20).not_on_repeat(90).not_on_repeat(0),
      repeat(30).not_on_repeat(90).not_in_streak(0).not_in_streak(50),
    )
  )

  expect play(keymap, "+a 49 +f") == "+a 49 +f" and play(keymap, "+a 50 +f") == "+a 50 +x"
  expect play(keymap, "+f -f 89 +f") == "+x -x 89 +f"
  expect play(keymap, "+f -f 90 +f") == "+x -x 90 +x"
}

test "a condition that follows a wait still applies from the start" {
  keymap = x_or_f(Routine().wait_for(:let_go, 200).not_in_streak(100))
  expect play(keymap, "+a 99 +f 150 -f") == "+a 99 +f 150 -f"
  expect play(keymap, "+a 100 +f 150 -f") == "+a 150 +x -x"
}

test "a key whose only reading is ruled out does nothing, and doesn't prolong the streak" {
  keymap = x_or_f(streak(), [press(codes.a).not_in_streak(100)])
  expect play(keymap, "+b 99 +a -a 100 +f") == "+b 100 +x"
}

test "a key types if it presses any code but a modifier" {
  code = Code(each(0..256))
  var recorder = Recorder(x_or_f(streak(), [Routine().tap(code)]))
  for letter in "af".bytes { recorder.press(key(letter), 0) }
  expect recorder.sent().last() == :down(if 0xe0 <= code <= 0xe7 { codes.x } else { codes.f })
}

test "a shifted letter types" {
  keymap = x_or_f(streak(), [press(codes.left_shift).press(codes.a).press(codes.left_shift)])
  expect play(keymap, "+a +f") == "+shift +a +f"
}

test "other keys neither start nor end a streak" {
  routine = each(Routine(), Routine().release(codes.c), Routine().toggle_layer(2))
  other = each("+a -a", "+l -l", "+z -z")
  expect play(x_or_f(streak(), [routine]), "{other} +f") == "+x"
  expect play(x_or_f(streak(), [routine]), "+b 50 {other} 99 +f") == "+b 99 +f"
}

test "a rejected reading doesn't type" {
  keymap = x_or_f(streak(), [press(codes.a).unless(:other_pressed), press(codes.left_shift)])
  expect play(keymap, "+a 10 +f") == "10 +shift +x"
}

test "a key that's held back is judged after the earlier one, by when each was pressed" {
  keymap = x_or_f(streak(), tap_hold(press(codes.a), press(codes.left_shift), 200))
  expect play(keymap, "+a 99 +f 190 -a") == "190 +a +f -a"
  expect play(keymap, "+a 100 +f 190 -a") == "190 +a +x -a"
  expect play(keymap, "+a 99 +f 200") == "200 +shift +x"
}

test "a double tap is dated at its second press" {
  keymap = x_or_f(streak(), double_tap(press(codes.a), press(codes.d), 200))
  expect play(keymap, "+a -a 90 +a 189 +f") == "90 +d 189 +f"
  expect play(keymap, "+a -a 90 +a 190 +f") == "90 +d 190 +x"
}

test "that goes for a repeat too" {
  twice = repeat().wait_for(:pressed_again, 200).press(codes.d)
  keymap = x_or_f(Routine(), [twice, press(codes.a)])
  expect play(keymap, "+a -a 90 +a -a 189 +a -a +a") == "90 +d -d 189 +a -a +a"
  expect play(keymap, "+a -a 90 +a -a 190 +a -a +a") == "90 +d -d 190 +d"
}

test "only a press of its own that the winner waited for moves the date" {
  // Here the second press is one that a rejected reading waited for.
  thrice = Routine().wait_for(:pressed_again, 200).wait_for(:pressed_again, 200)
  var keymap = x_or_f(streak(), [thrice.unless(:let_go), repeat().press(codes.a)])
  expect play(keymap, "+a -a 90 +a 100 +f 999") == "200 +a -a 290 +x"

  // Here the winner goes on to wait for something else.
  tapped_twice = Routine().wait_for(:pressed_again, 200).wait_for(:let_go, 200).press(codes.d)
  keymap = x_or_f(streak(), [tapped_twice])
  expect play(keymap, "+a -a 50 +a 90 -a 149 +f") == "90 +d -d 149 +f"
  expect play(keymap, "+a -a 50 +a 90 -a 150 +f") == "90 +d -d 150 +x"
}

test "a press from before the date is 0 ms after it, and then has its own date" {
  twice = [Routine().wait_for(:pressed_again, 200).press(codes.d)]
  expect play(x_or_f(streak(1), twice), "+a -a 10 +f 190 +a") == "190 +d +f"
  expect play(x_or_f(streak(0), twice), "+a -a 10 +f 190 +a") == "190 +d +x"
  expect play(x_or_f(streak(), twice), "+a -a 10 +b 90 +a 109 +f") == "90 +d +b 109 +f"
  expect play(x_or_f(streak(), twice), "+a -a 10 +b 90 +a 110 +f") == "90 +d +b 110 +x"
}

test "a chord is dated at its last press, and judged at its first" {
  var keymap = x_or_f(streak())
  keymap.bind_chord_readings(0, [key('a'), key('j')], 50, [streak().press(codes.y), press(codes.c)])
  expect play(keymap, "+a 40 +j 139 +f") == "40 +y 139 +f"
  expect play(keymap, "+a 40 +j 140 +f") == "40 +y 140 +x"
  expect play(keymap, "+b 99 +a 140 +j") == "+b 140 +c"
}

test "a chord only repeats the same chord, in any order, and a key only itself" {
  var keymap = x_or_f(repeat())
  readings = [repeat().press(codes.y), press(codes.c)]
  keymap.bind_chord_readings(0, [key('f'), key('j')], 5, readings)
  keymap.bind_chord_readings(0, [key('f'), key('j'), key('a')], 5, readings)
  expect play(keymap, "+f +j -f -j 10 +j +f -f -j") == "+y -y 10 +c -c"
  expect play(keymap, "+f +j -f -j 10 +f -f") == "+y -y 10 +x -x"
  expect play(keymap, "+f -f 10 +f +j -f -j") == "+x -x 10 +y -y"
  expect play(keymap, "+f +j +a -f -j -a 10 +f +j -f -j 20 +f +j +a") == "+y -y 10 +y -y 20 +y"
}

test "a late tick changes no streak, however long the clock has run" {
  start: Time = each(0, (1 << 32) - 100, (1 << 56) - 2000)
  (gap, code) = each((999, codes.f), (1000, codes.x))
  var recorder = Recorder(x_or_f(streak(1000), double_tap(press(codes.a), Routine(), 200)))
  recorder.press(key('a'), start)
  if each(true, false) { recorder.tick(start + each(200, 999)) }

  recorder.press(key('f'), start + gap)
  expect recorder.sent() == [:down(codes.a), :down(code)]
}
