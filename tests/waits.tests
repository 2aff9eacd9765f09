import tryboth { Keymap, Millis, Routine }
import tryboth/codes
import tryboth/readings { Flavor, double_tap, tap_hold }
import ./helpers { Term, bind_letters, key, play, press }

// Key f has the readings, and key a is plain.
fn with_f(readings: [Routine], delay: Millis = 300) -> Keymap {
  var keymap = Keymap(delay)
  keymap.bind_readings(0, key('f'), readings)
  bind_letters(edit keymap, "a")
  keymap
}

fn shift_or_f(flavor: Flavor) -> Keymap {
  with_f(tap_hold(press(codes.f), press(codes.left_shift), 200, flavor))
}

fn escape_or_f() -> Keymap { with_f(double_tap(press(codes.f), press(codes.escape), 250)) }

test "every flavor has a tap and a hold" {
  keymap = shift_or_f(each(Flavor.all))
  expect play(keymap, "+f 199 -f") == "199 +f -f"
  expect play(keymap, "+f 999 -f") == "200 +shift 999 -shift"

  // A key that was down beforehand doesn't make it a hold.
  expect play(keymap, "+a 10 +f 20 -a 30 -f") == "+a 20 -a 30 +f -f"
}

test "a tap becomes a hold exactly at the term, whatever that is" (term: Term, flavor: Flavor) {
  readings = tap_hold(press(codes.f), press(codes.left_shift), term, flavor)
  keymap = with_f(readings, delay: 2047)
  expect play(keymap, "+f {term - 1} -f 2048") == "{term - 1} +f -f"
  expect play(keymap, "+f 2048 -f") == "{term} +shift 2048 -shift"
}

test "another key makes it a hold right up to the term" (term: Term) {
  flavor = each(Flavor.balanced, Flavor.hold_preferred)
  readings = tap_hold(press(codes.f), press(codes.left_shift), term, flavor)
  expect play(with_f(readings, delay: 2047), "+f {term - 1} +a -a -f")
    == "{term - 1} +shift +a -a -shift"
}

test "the flavors differ on a roll" {
  roll = "+f 10 +a 20 -f 30 -a"
  expect play(shift_or_f(:tap_preferred), roll) == "20 +f +a -f 30 -a"
  expect play(shift_or_f(:balanced), roll) == "20 +f +a -f 30 -a"
  expect play(shift_or_f(:hold_preferred), roll) == "10 +shift +a 20 -shift 30 -a"
}

test "the flavors differ on a key that's tapped inside the hold" {
  nested = "+f 10 +a 20 -a 30 -f"
  expect play(shift_or_f(:tap_preferred), nested) == "30 +f +a -a -f"
  expect play(shift_or_f(:balanced), nested) == "20 +shift +a -a 30 -shift"
  expect play(shift_or_f(:hold_preferred), nested) == "10 +shift +a 20 -a 30 -shift"
}

test "a double tap is held until its second press is let go" {
  expect play(escape_or_f(), "+f 50 -f 100 +f 999 -f") == "100 +esc 999 -esc"
}

test "a second press that's late, or follows another key, is a single tap" {
  expect play(escape_or_f(), "+f 50 -f 250 +f 260 -f 999") == "250 +f -f 500 +f -f"
  expect play(escape_or_f(), "+f 10 -f 20 +a 30 -a 40 +f 999") == "20 +f -f +a 30 -a 290 +f"
}

test "a second press counts right up to the term, whatever that is" (term: Term) {
  readings = double_tap(press(codes.f), press(codes.escape), term)
  keymap = with_f(readings, delay: 2047)
  expect play(keymap, "+f -f {term - 1} +f -f") == "{term - 1} +esc -esc"
  expect play(keymap, "+f -f {term} +f -f 4096") == "{term} +f -f {term * 2} +f -f"
}

test "a triple tap swallows both extra presses, and keeps another key's release" {
  thrice = Routine().wait_for(:pressed_again, 100).wait_for(:pressed_again, 200).press(codes.x)
  var keymap = with_f([thrice])
  keymap.bind(0, key('s'), press(codes.left_shift))
  expect play(keymap, "+a +f -f 90 +f -a -f 190 +f 400 -f") == "+a 90 -a 190 +x 400 -x"
  expect play(keymap, "+s +f -f 90 +f -s -f 190 +f 400 -f") == "+shift 190 +x -shift 400 -x"
}

test "a reading that waited for its key to be let go still releases what it pressed" {
  expect play(with_f([Routine().wait_for(:let_go, 100).press(codes.x)]), "+f 50 -f") == "50 +x -x"
}

test "a reading can't win while it waits, even alone or at the deadline" {
  keymap = with_f([press(codes.x).hold_layer(1).wait_for(:other_pressed, 300)])
  expect play(keymap, "+f 300 +a") == "300 +a"
  expect play(keymap, "+f 299 +a") == "299 +x +a"
}

test "a full backlog rules out a reading that's still waiting, even the only one" {
  keymap = with_f([Routine().wait_for(:let_go, 300).press(codes.x)])
  fifteen = " +a -a".repeat(15)
  expect play(keymap, "+f{fifteen} -f") == "+x{fifteen} -x"
  expect play(keymap, "+f{fifteen} +a -f") == "{fifteen.trim()} +a"
}

test "a veto ends with the wait that follows it" {
  reading = Routine().unless(:let_go).wait_for(:other_pressed, 100).wait_for(:other_tapped, 200)
  keymap = with_f([reading.press(codes.x), press(codes.f)])
  expect play(keymap, "+f 10 +a 20 -f 30 -a") == "30 +x +a -x -a"
  expect play(keymap, "+f 10 -f") == "10 +f -f"
}

test "a press that nothing waited for isn't swallowed" {
  keymap = with_f([Routine().wait_for(:other_pressed, 100).press(codes.x), press(codes.f)])
  expect play(keymap, "+f 10 -f 20 +f 30 +a") == "20 +f -f 30 +x +a"
}
