// Plays some typing on a three-key keyboard, and prints when the computer hears of it.
//
//   F  types f, or is Shift if it's held
//   J  types j, or turns on the arrow layer if it's held
//   K  types k, or Up on the arrow layer
//   J and K together are Escape

import tryboth { Code, Key, Keymap, Keystroke, Machine, Routine, Time }
import tryboth/codes
import tryboth/readings { tap_hold }

table Switch | key: Key {
  f          | 0
  j          | 1
  k          | 2
}

type Finger = press(Switch) | release(Switch)

const arrows = 1

fn keymap() -> Keymap {
  (f, j, k) = (Switch.f.key, Switch.j.key, Switch.k.key)
  var keymap = Keymap(delay: 200)
  keymap.bind_readings(0, f, tap_hold(press(codes.f), press(codes.left_shift), term: 200))
  keymap.bind_readings(0, j, tap_hold(press(codes.j), Routine().hold_layer(arrows), term: 200))
  keymap.bind(0, k, press(codes.k))
  keymap.bind(arrows, k, press(codes.up))
  keymap.bind_chord(0, [j, k], window: 50, routine: press(codes.escape))
  keymap
}

fn press(code: Code) -> Routine { Routine().press(code) }

fn play(title: Str, typing: [(Time, Finger)]) {
  Console.print(title)
  var machine = Machine(keymap())
  for (at, finger) in typing {
    // A real keyboard would set a timer for next_tick, or just tick on every scan.
    while machine.next_tick() is some(due) and due <= at {
      print_row(due, "(timer)")
      machine.tick(due, print_keystroke)
    }

    match finger {
      :press(switch) => {
        print_row(at, "press {switch.name.upper_ascii()}")
        machine.press(switch.key, at, print_keystroke)
      }
      :release(switch) => {
        print_row(at, "let go of {switch.name.upper_ascii()}")
        machine.release(switch.key, at, print_keystroke)
      }
    }
  }

  Console.print("")
}

fn print_row(at: Time, what: Str) { Console.print("{"{at}".pad_start(5)} ms  {what}") }

fn print_keystroke(stroke: Keystroke) {
  text = match stroke {
    :down(code) => "{name(code)} down"
    :up(code) => "{name(code)} up"
  }

  Console.print("{" ".repeat(22)}-> {text}")
}

fn name(code: Code) -> Text {
  if code == codes.left_shift { return "Shift" }
  if code == codes.escape { return "Escape" }
  if code == codes.up { return "Arrow" }
  "{Char(u8(code - codes.a) + 'a')}"
}

fn main() {
  play("A tap: letting go rules out the hold", [(0, :press(:f)), (80, :release(:f))])
  play("A hold: both readings reach the deadline", [(0, :press(:f)), (350, :release(:f))])
  play("A chord", [(0, :press(:k)), (20, :press(:j)), (90, :release(:k)), (95, :release(:j))])
  play("A fast roll: no Shift slips out", [
    (0, :press(:f)),
    (40, :press(:k)),
    (70, :release(:f)),
    (120, :release(:k)),
  ])

  play("The layer goes off first, and the arrow still comes up", [
    (0, :press(:j)),
    (120, :press(:k)),
    (300, :release(:j)),
    (340, :release(:k)),
  ])
}
