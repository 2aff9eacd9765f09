# tryboth
A small keyboard script machine, as a Stet package. Give a key several readings, such as a tap, a hold and a chord. When it's pressed, the machine runs them side by side, holds back what each would do, and sends only the output of the one that survives.

Add it with `stet add PATH/TO/THIS/FOLDER keyboard/tryboth`.

```stet
import keyboard/tryboth { Keymap, Keystroke, Machine, Routine }
import keyboard/tryboth/codes
import keyboard/tryboth/readings { tap_hold }

const f_key = 0  // Number your switches however you like, from 0 to 127.
const j_key = 1

fn send(stroke: Keystroke) {
  match stroke {
    :down(code) => Console.print("down {code}")
    :up(code) => Console.print("up {code}")
  }
}

fn main() {
  // F is f or Shift, J is j, and both together are Escape. Nothing is held back past 200 ms.
  var keymap = Keymap(delay: 200)
  shift = Routine().press(codes.left_shift)
  keymap.bind_readings(0, f_key, tap_hold(Routine().press(codes.f), shift, term: 200))
  keymap.bind(0, j_key, Routine().press(codes.j))
  keymap.bind_chord(0, [f_key, j_key], window: 50, routine: Routine().press(codes.escape))

  var machine = Machine(keymap)
  machine.press(f_key, 1000, send)    // Nothing is sent, since it may be a tap, a hold or a chord.
  machine.tick(1200, send)            // down 225, which is Shift
  machine.release(f_key, 1300, send)  // up 225
}
```

Times are in milliseconds, and codes are USB HID keyboard usages. The machine has no clock, so **call `tick`** on every scan of the keys, or set a timer for `next_tick()`. To see five timelines, build the demo with `stet build demo/main.stet -o tmp/demo`, and run `tmp/demo`.

## Writing a reading
`tryboth/readings` has `tap_hold`, in three flavors, and `double_tap`. For anything else, chain calls on `Routine()`. They build bytecode, with 16 bits for each instruction.

| Call | What it does |
|-|-|
| `press(code)` | Keeps a code down until the key is let go |
| `release(code)`, `tap(code)` | Releases it sooner, or at once, as in a macro |
| `hold_layer(n)`, `toggle_layer(n)` | Turns a layer on until the key is let go, or locks and unlocks it |
| `wait_for(trigger, within)` | Waits, and rules the reading out if the trigger hasn't come that long after the key's press |
| `unless(trigger)` | Rules the reading out if the trigger comes before its next wait is over, or with no more waits, before the key is decided |
| `settle_after(ms)` | Makes that last kind of `unless` lapse before the deadline |
| `then(routine)` | Carries on with another routine |

The triggers are `:let_go`, `:pressed_again`, `:other_pressed` and `:other_tapped`. List a key's readings with the highest priority first. This key is Escape if it's pressed twice, layer 1 if it's held, and otherwise a:

```stet
keymap.bind_readings(0, 2, [
  Routine().unless(:other_pressed).wait_for(:pressed_again, 200).press(codes.escape),
  Routine().unless(:let_go).hold_layer(1),
  Routine().press(codes.a),
])
```

The best reading that's alive wins as soon as it has met its waits, and it's either alone or can no longer be ruled out. At the deadline, it wins regardless. Keys that were pressed in the meantime then take effect, on the layers that it left. NOTES.md has the fine points.

## Size and speed
There are 128 keys, 16 layers, 16 readings for a key (counting its chords), and a delay of up to 2,047 ms. A routine can be any length. A machine takes about 10 KiB, plus its bindings.

On ten million events, bench/main.stet measured about 60 ns an event for plain keys, 100 ns when each key is a tap, a hold and a chord, and 1.2 µs with all 16 threads running and the backlog full.

## What's proved
These hold for any keymap and any typing. The proofs are checked with the `emit` functions in this package.
- **No key sticks.** Each code's presses and releases alternate. Once a key's release has taken effect, it holds no code or layer, and when every key is up and nothing is held back, the computer has no code down.
- **The delay is kept.** After any call, no event that's as old as the delay is still held back, and `next_tick` is never later than that.
- **The right reading wins.** A reading that's ruled out never comes back or wins, a winner has met its waits, and every reading that outranks it is ruled out. So the deadline goes to the highest priority that's alive.
- **A call never allocates, panics or hangs,** unless your `emit` does.

## What's only tested
- Which events rule a reading out, how chords and layers choose and rank a key's readings, and that the winner's effects, and no others, are the ones carried out.
- That keys take effect in order, that none is dropped, and that a code stays down for as long as its key does.
- That late ticks change only the timing.

Besides worked examples, the tests type at random on random keymaps, and compare each keystroke and its time with a slow, plain version (tests/model.tests).
