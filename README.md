# tryboth
tryboth is a Stet package for people who write keyboard software. It lets one key have several meanings, such as a letter when it's tapped, Shift when it's held, and Escape when it's pressed along with another key. You tell it when each key goes down and up, and it tells you which keystrokes to send to the computer.

Each meaning is called a *reading*. When a key is pressed, the machine tries all of its readings side by side, and holds back their output until what you do next shows which one you meant. It never waits past the key's *deadline*, which comes a set *delay* after the press.

## Getting started
Make a program, and add this package to it:

```sh
stet new my-keyboard tool empty
cd my-keyboard
stet add PATH/TO/THIS/FOLDER keyboard/tryboth
```

Replace src/main.stet with this:

```stet
import keyboard/tryboth { Keymap, Keystroke, Machine, Routine }
import keyboard/tryboth/codes
import keyboard/tryboth/readings { tap_hold }

const f_key = 0  // Number your switches however you like, from 0 to 127.
const j_key = 1

fn send(stroke: Keystroke) {
  match stroke {
    :down(code) => Console.print("down {code}")
    :up(code) => Console.print("up {code}")
  }
}

fn main() {
  // F is f or Shift, J is j, and both together are Escape. Nothing is held back past 200 ms.
  var keymap = Keymap(delay: 200)
  shift = Routine().press(codes.left_shift)
  keymap.bind_readings(0, f_key, tap_hold(Routine().press(codes.f), shift, term: 200))
  keymap.bind(0, j_key, Routine().press(codes.j))
  keymap.bind_chord(0, [f_key, j_key], window: 50, routine: Routine().press(codes.escape))

  var machine = Machine(keymap)
  machine.press(f_key, 1000, send)    // Nothing is sent, since it may be a tap, a hold or a chord.
  machine.tick(1200, send)            // F has been held for 200 ms, so Shift goes down.
  machine.release(f_key, 1300, send)  // Shift goes up.

  machine.press(f_key, 2000, send)
  machine.release(f_key, 2080, send)  // F was let go in time, so f goes down and up.
}
```

`stet run` then prints these lines. The numbers are *codes*, which are USB HID keyboard usages, so 225 is left Shift and 9 is f.

```text
down 225
up 225
down 9
up 9
```

Times are in milliseconds. The machine has no clock, so **call `tick`** on every scan of the keys, or set a timer for `next_tick()`, which is none while nothing is held back. A call whose time is earlier than the last one's is refused, and changes nothing. Repeat it with `machine.now`, since a lost release would leave its key down.

For five longer examples, run `stet run demo/main.stet` in this folder.

## What's proved
Stet proves these promises for any keymap and any typing.
- **Only the winning reading takes effect.** Nothing from a rejected reading reaches the computer or changes a layer.
- **The right reading wins.** At the deadline, that's the highest priority among those that are left and aren't still waiting for something. One only wins sooner if it's the last one left, or can no longer lose.
- **No key sticks.** Each code's presses and releases alternate. When every key is up and nothing is held back, the computer has no code down.
- **The delay is kept.** After any call, nothing that's as old as the delay is still held back, and `next_tick()` is never later than that. A late tick changes when keystrokes are sent, but not which, or their order.
- **Presses take effect in order, and none is lost,** so long as each key has a reading with no conditions. The presses of a chord or a double tap count as one.
- **A machine's calls never allocate, panic or hang,** unless the function that you give them does, or they have to copy a keymap that you go on using.

These narrower promises are proved too.
- A key that you let go keeps nothing but modifiers down, unless its own press is still held back.
- A home-row key or chord is never its hold in a streak or on a repeat, and only what was really sent to the computer starts one.
- A tap-preferred key or chord whose hold has no conditions is never that hold before its term, unless its deadline comes early.
- Once you leave a layer, no later press joins one of its double taps or chords.
- At a change of keymap, the old one decides all that's held back, and later presses go by the new one alone.
- Binding never panics or hangs, and a binding that's refused changes nothing.

The proofs start from a reading's bytecode, and go by the times that you give, so ticking on time is up to you. They rule out a hang, but not a slow call. They're checked with this package's own functions in the place of `send`, and say nothing of what yours does, or of a machine after yours has panicked. For the exact statements, and the finer rules that are also proved, read engine/rules/ or run `stet prove --list-claims`.

## What's only tested
- Each call on a `Routine` adds the right instruction, and `tap_hold` and `double_tap` build the right readings.
- A ready-made key or chord becomes its hold just at its term or its flavor's trigger, whatever its tap, and not if it's let go sooner. Only the tap-preferred flavor is proved not to be early.
- Outside a streak or a repeat, a home-row key is decided as described below. Inside one, a home-row chord is its tap as soon as it's complete.
- The check against the delay finds every time that a routine names, and leaves out a streak's and a repeat's.
- A chord that's accepted, of any size, fires when its keys are pressed together.
- A machine fits in 11 KiB.

Besides worked examples, the tests type at random on random keymaps, and compare each keystroke and its time with a slow model that shares no code with the machine. The numbers in `tryboth/codes` aren't checked against the USB standard. To check the package yourself, run `stet prove` and `stet test`.

## Limits
- **A shifted symbol's Shift reaches the next key of a roll,** in which you press one key before you let go of the last. So "!=" can type "!+". To avoid that, tap the digit and then release Shift, as in `Routine().press(codes.left_shift).tap(codes.digit_1).release(codes.left_shift)`.
- **Space starts a streak,** so a home-row Shift misses a capital that follows it quickly. A streak time of 0 for that key avoids this, but gives up its guard against a stray Shift in fast typing.
- **A one-shot modifier or layer can't be written.** That's one that you tap, and that then applies to just the next key.
- **A 32-bit clock has to be widened before it wraps,** since time can't go backward. Times must also stay a delay short of 2^56.
- **The deadline comes early in two cases:** for the oldest key when 32 events are held back, and for every key when the keymap is changed. The promises above still hold, but the winner may not be the one that you meant. A key that you were about to let go becomes its hold, even one that locks a layer, and a reading that's still waiting is ruled out.
- **A program that says `must not panic` can't call a machine yet,** since `stet prove` reports guards in this package. `claim never panics` on the function that makes the calls does work, and covers your `send` too.

## Letting go
When you let go of a key, its codes go up in that call, even if a later key is still undecided, so Backspace stops deleting. A code that another key also holds stays down. Its modifiers and layers wait their turn, since they still apply to the keys that you pressed before you let go.

**If the key's own press is still held back, its whole release waits.** Its code can then be down from the press's turn until the release's, which is at most the delay after you let go.

## Home-row modifiers
`home_row` is a tap-hold that you can type prose on, for a key or a chord. It stays a letter during a *streak*, which is a run of quick typing. Tell the keymap which hand presses each key, before or after you bind it, and leave your thumbs on neither.

```stet
import keyboard/tryboth { Code, Key, Keymap, Routine }
import keyboard/tryboth/codes
import keyboard/tryboth/readings { home_row }

// The letters are switches 0 to 29, in three rows of ten.
const home_keys: List<(Key, Code, Code)> = [
  (10, codes.a, codes.left_gui),
  (11, codes.s, codes.left_alt),
  (12, codes.d, codes.left_control),
  (13, codes.f, codes.left_shift),
  (16, codes.j, codes.right_shift),
  (17, codes.k, codes.right_control),
  (18, codes.l, codes.left_alt),
  (19, codes.semicolon, codes.right_gui),
]

fn add_home_row(edit keymap: Keymap) {
  for key in 0..30 { keymap.set_hand([key], if key % 10 < 5 { :left } else { :right }) }
  for (key, letter, modifier) in home_keys {
    (tap, hold) = (Routine().press(letter), Routine().press(modifier))
    keymap.bind_readings(0, key, home_row(tap, hold, term: 200, streak: 150, repeat: 250))
  }
}
```

- If you press F within 150 ms of the last key that typed, it's f at once. The same goes within 250 ms if that key was F, so tapping and then holding it repeats the letter.
- Otherwise it's f if you let it go or tap a key on the same hand, and Shift if you tap any other key or 200 ms pass, whichever comes first.
- A mere press decides nothing, so you can hold D and F together for Ctrl and Shift.

**The cost is that a modifier needs a short pause after typing:** here 150 ms from the last press that typed, or 250 ms after its own letter. Any sooner, and you get the letter, however long you hold it. Space, Backspace and the arrows type too, as does any code but a modifier, and a double tap or a chord counts from its last press. A shortcut on one hand also needs its modifier held for the whole term.

## Changing the keymap
`change_keymap` gives a running machine any other keymap, or the same one again. Like the other calls, it may send keystrokes, and is refused only if its time goes backward.

For example, add these lines to the end of the first example's `main`:

```stet
var game = Keymap(delay: 0)
game.bind(0, f_key, Routine().press(codes.g))

machine.change_keymap(game, 3000, send)
machine.press(f_key, 3100, send)  // This prints "down 10", which is g.
```

It first does what a tick would, and then starts afresh with the new bindings, chords, hands and delay. Locked layers stay locked, and what you last typed still counts for a streak or a repeat, by the new times. If you're in the middle of typing:
- **What's held back is decided at once, by the old keymap,** as if you typed nothing more until its deadline. So a home-row key that's still down and undecided becomes its modifier. To avoid that, make the change when `next_tick()` is none.
- **A code that's down stays down** until you let go of its key, which has its new meaning from its next press.
- **A layer that's only held goes off.**

## Writing a reading
`tryboth/readings` has ready-made readings: `tap_hold`, `home_row` and `double_tap`. A tap-hold is its hold once it has been down for its *term*. Its flavor says what else makes it the hold: nothing for `:tap_preferred`, another key's tap for `:balanced`, which is the default, and another key's press for `:hold_preferred`.

`tap_hold` and `home_row` each take three of a key's 16 readings. Whatever conditions you give their tap, a hold that has none waits for its term, its flavor's trigger or an early deadline. If you let go sooner, and the tap is ruled out, a key does nothing, and a chord's keys take their own meanings.

For anything else, chain calls on `Routine()`. They build bytecode, with 16 bits for each instruction.

| Call | What it does |
|-|-|
| `press(code)` | Keeps a code down until the key is let go |
| `release(code)`, `tap(code)` | Releases it sooner, or at once, as in a macro |
| `hold_layer(n)`, `toggle_layer(n)` | Turns a layer on until the key is let go, or locks and unlocks it |
| `wait_for(trigger, within)` | Waits, and rules the reading out if the trigger hasn't come that long after the key's press |
| `unless(trigger)` | Rules the reading out if the trigger comes before its next wait is over, or with no more waits, before the key is decided |
| `settle_after(ms)` | Makes that last kind of `unless` lapse before the deadline |
| `not_in_streak(ms)` | Rules the reading out from the start, wherever it stands, if the last key or chord that typed had its last press less than that long before this one's first |
| `not_on_repeat(ms)` | Does the same, but only if that was this same key or chord |
| `then(routine)` | Carries on with another routine |

The triggers are `:let_go`, `:pressed_again`, `:other_pressed`, `:other_tapped`, `:same_hand_pressed` and `:same_hand_tapped`. A key on the same hand is also another key. List a key's readings with the highest priority first. This key is Escape if it's pressed twice, layer 1 if it's held, and otherwise a:

```stet
keymap.bind_readings(0, 2, [
  Routine().unless(:other_pressed).wait_for(:pressed_again, 200).press(codes.escape),
  Routine().unless(:let_go).hold_layer(1),
  Routine().press(codes.a),
])
```

The best reading that's alive wins as soon as it has met its waits, and it's either alone or can no longer be ruled out. At the deadline, any that's still waiting is ruled out, and the best of the rest wins. Keys that were pressed in the meantime then take effect, on the layers that it left.

If all of a key's readings are ruled out, it does nothing, so the last one should usually have no conditions. A key that should only act when it's held needs an empty `Routine()` there, or its hold would be alone and win at once.

## Layers
The first argument of each `bind` call is a layer. Layer 0 is always on, and any other is on while it's locked or a key holds it. A key means what it was bound to on the highest layer that's on and binds it, and does nothing if there's none.

If you let go of the keys that hold a layer while one of its keys is undecided, you've left that layer, unless it's locked or is layer 0. That key's readings can then no longer wait for `:pressed_again` or for the rest of a chord, so your next press is a new one. The others, such as a tap-hold's, carry on. NOTES.md has the fine points.

## Size and speed
There are 128 keys, 16 layers, 16 readings for a key (counting its chords), and a delay of up to 2,047 ms. A chord has 2 to 32 different keys and a window of at least 1 ms, which takes presses that have the same time. A streak or a repeat can last up to 2,047 ms, whatever the delay, but a binding is refused if a window, a wait or a `settle_after` is longer than the delay. A routine can be any length.

A machine takes about 10 KiB, plus its bindings. It only ever keeps one keymap, so a change frees the old one. If you go on using a keymap that you pass in, Stet copies it for the call, which allocates.

On ten million events, bench/main.stet measured about 30 ns an event for plain keys, 55 ns when each key is a tap, a hold and a chord, and 0.6 µs with all 16 threads running and the backlog full.
