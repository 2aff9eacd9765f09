// When a ready-made tap-hold is its tap, and when it's its hold.

import random { Rng }
import tryboth { Keymap, Routine, Trigger }
import tryboth/codes
import tryboth/readings { Flavor, home_row, tap_hold }
import ./helpers { Term, key, keymap_with, play, press }

fn shift_or_f(flavor: Flavor) -> Keymap {
  keymap_with('f', tap_hold(press(codes.f), press(codes.left_shift), 200, flavor))
}

// A streak rules out the tap.
fn control_or_escape(flavor: Flavor) -> List<Routine> {
  tap_hold(press(codes.escape).not_in_streak(150), press(codes.left_control), 200, flavor)
}

test "every flavor has a tap and a hold" {
  keymap = shift_or_f(each(Flavor.all))
  expect play(keymap, "+f 199 -f") == "199 +f -f"
  expect play(keymap, "+f 999 -f") == "200 +shift 999 -shift"

  // A key that was down beforehand doesn't make it a hold.
  expect play(keymap, "+a 10 +f 20 -a 30 -f") == "+a 20 -a 30 +f -f"
}

test "a tap becomes a hold exactly at the term, whatever that is" (term: Term, flavor: Flavor) {
  readings = tap_hold(press(codes.f), press(codes.left_shift), term, flavor)
  keymap = keymap_with('f', readings, delay: 2047)
  expect play(keymap, "+f {term - 1} -f 2048") == "{term - 1} +f -f"
  expect play(keymap, "+f 2048 -f") == "{term} +shift 2048 -shift"
}

test "another key makes a tap-hold its hold right up to the term" (term: Term) {
  flavor = each(Flavor.balanced, Flavor.hold_preferred)
  readings = tap_hold(press(codes.f), press(codes.left_shift), term, flavor)
  expect play(keymap_with('f', readings, delay: 2047), "+f {term - 1} +a -a -f")
    == "{term - 1} +shift +a -a -shift"
}

test "the flavors differ on a roll" {
  roll = "+f 10 +a 20 -f 30 -a"
  expect play(shift_or_f(:tap_preferred), roll) == "20 +f +a -f 30 -a"
  expect play(shift_or_f(:balanced), roll) == "20 +f +a -f 30 -a"
  expect play(shift_or_f(:hold_preferred), roll) == "10 +shift +a 20 -shift 30 -a"
}

test "the flavors differ on a key that's tapped inside the hold" {
  nested = "+f 10 +a 20 -a 30 -f"
  expect play(shift_or_f(:tap_preferred), nested) == "30 +f +a -a -f"
  expect play(shift_or_f(:balanced), nested) == "20 +shift +a -a 30 -shift"
  expect play(shift_or_f(:hold_preferred), nested) == "10 +shift +a 20 -a 30 -shift"
}

test "a quick tap that a streak rules out does nothing, and makes no shortcut" {
  keymap =
    keymap_with('c', control_or_escape(each(Flavor.balanced, Flavor.tap_preferred)), delay: 200)
  expect play(keymap, "+e 30 -e 60 +c 80 +w 90 -c 120 -w 999") == "+e 30 -e 90 +w 120 -w"
}

test "a key whose tap a streak rules out is its hold at its term, and its tap after the streak" {
  keymap = keymap_with('c', control_or_escape(each(Flavor.all)), delay: 200)
  expect play(keymap, "+e 30 -e 60 +c 390 -c") == "+e 30 -e 260 +ctrl 390 -ctrl"
  expect play(keymap, "+e 30 -e 150 +c 180 -c") == "+e 30 -e 180 +esc -esc"
}

test "a chord that's let go too soon, with its tap ruled out, leaves its keys to themselves" {
  var keymap = keymap_with('c', [], delay: 200)
  keymap.bind_chord_readings(0, [key('j'), key('k')], 50, control_or_escape(each(Flavor.all)))
  expect play(keymap, "+e -e 60 +j 70 +k 90 -j 95 -k") == "+e -e 90 +j +k -j 95 -k"
}

test "once the hold is ruled out, the tap waits for nothing" {
  tap = each(press(codes.escape), press(codes.escape).unless(:other_pressed))
  hold = press(codes.left_control).not_in_streak(150)
  keymap = keymap_with('c', tap_hold(tap, hold, 200, each(Flavor.all)), delay: 200)
  expect play(keymap, "+c 30 -c") == "30 +esc -esc"
  expect play(keymap, "+e -e 60 +c 90 -c") == "+e -e 60 +esc 90 -esc"
}

test "leaving a tap-hold's layer doesn't hurry its hold" {
  var keymap = keymap_with('c', [], delay: 200)
  keymap.bind(0, key('l'), Routine().hold_layer(1))
  keymap.bind_readings(1, key('c'), control_or_escape(each(Flavor.all)))
  expect play(keymap, "+e -e +l 60 +c 70 -l 999") == "+e -e 260 +ctrl"
}

test "an early deadline makes a tap-preferred key its hold before its term" {
  keymap = keymap_with('c', control_or_escape(:tap_preferred), delay: 200)
  taps = " +w -w".repeat(15)
  expect play(keymap, "+e -e 60 +c{taps} 70 +w") == "+e -e 70 +ctrl{taps} +w"
  expect play(keymap, "+e -e 60 +c 70 same", Map.of_pairs([("same", keymap)])) == "+e -e 70 +ctrl"
}

fn random_tap(edit rng: Rng) -> Routine {
  var tap = press(codes.escape)
  for _ in 0..rng.below(4) {
    trigger = Trigger.all[rng.below(Trigger.all.size)]
    millis = rng.below(40)
    tap = match rng.below(5) {
      0 => tap.unless(trigger)
      1 => tap.wait_for(trigger, millis)
      2 => tap.settle_after(millis)
      3 => tap.not_in_streak(millis)
      else => tap.not_on_repeat(millis)
    }
  }

  tap
}

// Returns when a script's output first has Ctrl go down.
fn time_of_control(sent: Str) -> Int? {
  var now = 0
  for word in sent.words() {
    if word == "+ctrl" { return now }
    now = word.to_int() else now
  }

  none
}

// No flavor means a home-row key. The chord is of x and y, which mean nothing alone.
test "whatever its tap, a key or chord is its hold just at its term or its trigger" (seed: u32) {
  var rng = random.new(seed)
  flavor: Flavor? = each(:tap_preferred, :balanced, :hold_preferred, none)
  (tap, hold, term) = (random_tap(edit rng), press(codes.left_control), rng.below(40))
  readings = match flavor {
    some(kind) => tap_hold(tap, hold, term, kind)
    none => home_row(tap, hold, term, streak: 0, repeat: 0)
  }

  var keymap = keymap_with('c', readings, delay: 200)
  for letter in "xy".bytes { keymap.bind_readings(0, key(letter), []) }
  keymap.bind_chord_readings(0, [key('x'), key('y')], 5, readings)

  (presses, release) = each(("+c", "-c"), ("+x +y", "-y"))
  start = rng.below(40)
  var script = "+e -e {start} {presses}", now = start, due = start + term, is_down = [false; 26]
  for _ in 0..rng.below(5) {
    now += rng.below(12)
    letter = "jw"[rng.below(2)]
    is_press = not is_down[key(letter)]
    is_down[key(letter)] = is_press
    script.add(" {now} {if is_press { "+" } else { "-" }}{Char(letter)}")
    if flavor != :tap_preferred and is_press == (flavor == :hold_preferred) { due = min(due, now) }
  }

  now += rng.below(20)
  expect time_of_control(play(keymap, "{script} {now} {release} 400"))
    == if due <= now { due } else { none }
}
