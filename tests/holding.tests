// When a ready-made key is its hold, if its tap can be ruled out.

import tryboth { Code, Keymap, Routine }
import tryboth/codes
import tryboth/readings { Flavor, tap_hold }
import ./typing { key, play }

fn press(code: Code) -> Routine { Routine().press(code) }

// Key c has the readings, and the others are plain.
fn with_c(readings: [Routine]) -> Keymap {
  var keymap = Keymap(delay: 200)
  keymap.bind_readings(0, key('c'), readings)
  for letter in "ejkw".bytes {
    keymap.bind(0, key(letter), press(codes.a + Code(key(letter))))
  }

  keymap
}

fn control_or_escape(flavor: Flavor) -> List<Routine> {
  tap_hold(press(codes.escape).not_in_streak(150), press(codes.left_control), 200, flavor)
}

test "a quick tap that a streak rules out does nothing, and makes no shortcut" {
  keymap = with_c(control_or_escape(each(Flavor.balanced, Flavor.tap_preferred)))
  expect play(keymap, "+e 30 -e 60 +c 80 +w 90 -c 120 -w 999") == "+e 30 -e 90 +w 120 -w"
}

test "in a streak, the key is still its hold at its term, and after one it's still its tap" {
  keymap = with_c(control_or_escape(each(Flavor.all)))
  expect play(keymap, "+e 30 -e 60 +c 390 -c") == "+e 30 -e 260 +ctrl 390 -ctrl"
  expect play(keymap, "+e 30 -e 150 +c 180 -c") == "+e 30 -e 180 +esc -esc"
}
