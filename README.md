# tryboth
A small keyboard script machine, as a Stet package. Give a key several readings, such as a tap, a hold and a chord. When it's pressed, the machine runs them side by side, holds back what each would do, and sends only the output of the one that survives.

Add it with `stet add PATH/TO/THIS/FOLDER keyboard/tryboth`.

```stet
import keyboard/tryboth { Keymap, Keystroke, Machine, Routine }
import keyboard/tryboth/codes
import keyboard/tryboth/readings { tap_hold }

const f_key = 0  // Number your switches however you like, from 0 to 127.
const j_key = 1

fn send(stroke: Keystroke) {
  match stroke {
    :down(code) => Console.print("down {code}")
    :up(code) => Console.print("up {code}")
  }
}

fn main() {
  // F is f or Shift, J is j, and both together are Escape. Nothing is held back past 200 ms.
  var keymap = Keymap(delay: 200)
  shift = Routine().press(codes.left_shift)
  keymap.bind_readings(0, f_key, tap_hold(Routine().press(codes.f), shift, term: 200))
  keymap.bind(0, j_key, Routine().press(codes.j))
  keymap.bind_chord(0, [f_key, j_key], window: 50, routine: Routine().press(codes.escape))

  var machine = Machine(keymap)
  machine.press(f_key, 1000, send)    // Nothing is sent, since it may be a tap, a hold or a chord.
  machine.tick(1200, send)            // down 225, which is Shift
  machine.release(f_key, 1300, send)  // up 225
}
```

Times are in milliseconds, and codes are USB HID keyboard usages. The machine has no clock, so **call `tick`** on every scan of the keys, or set a timer for `next_tick()`. To see five timelines, build the demo with `stet build demo/main.stet -o tmp/demo`, and run `tmp/demo`.

## Letting go
When you let go of a key, its codes go up in that call, even if a later key is still undecided, so Backspace stops deleting. A code that another key also holds stays down. Its modifiers and layers wait their turn, since they still apply to the keys that you pressed before you let go.

**If the key's own press is still held back, its whole release waits.** Its code can then be down from the press's turn until the release's, which is at most the delay after you let go.

## Home-row modifiers
`home_row` is a tap-hold that you can type prose on, for a key or a chord. Tell the keymap which hand presses each key, before or after you bind it, and leave your thumbs on neither.

```stet
import keyboard/tryboth { Code, Key, Keymap, Routine }
import keyboard/tryboth/codes
import keyboard/tryboth/readings { home_row }

// The letters are switches 0 to 29, in three rows of ten.
const home_keys: List<(Key, Code, Code)> = [
  (10, codes.a, codes.left_gui),
  (11, codes.s, codes.left_alt),
  (12, codes.d, codes.left_control),
  (13, codes.f, codes.left_shift),
  (16, codes.j, codes.right_shift),
  (17, codes.k, codes.right_control),
  (18, codes.l, codes.left_alt),
  (19, codes.semicolon, codes.right_gui),
]

fn add_home_row(edit keymap: Keymap) {
  for key in 0..30 { keymap.set_hand([key], if key % 10 < 5 { :left } else { :right }) }
  for (key, letter, modifier) in home_keys {
    (tap, hold) = (Routine().press(letter), Routine().press(modifier))
    keymap.bind_readings(0, key, home_row(tap, hold, term: 200, streak: 150, repeat: 250))
  }
}
```

- If you press F within 150 ms of the last key that typed, it's f at once. The same goes within 250 ms if that key was F, so tapping and then holding it repeats the letter.
- Otherwise it's f if you let it go or tap a key on the same hand, and Shift if you tap any other key or 200 ms pass, whichever comes first.
- A mere press decides nothing, so you can hold D and F together for Ctrl and Shift.

**The cost is that a modifier needs a short pause after typing:** here 150 ms from the last press that typed, or 250 ms after its own letter. Any sooner, and you get the letter, however long you hold it. Space, Backspace and the arrows type too, as does any code but a modifier, and a double tap or a chord counts from its last press. A shortcut on one hand also needs its modifier held for the whole term.

## Changing the keymap
`change_keymap` gives a running machine any other keymap, or the same one again. Like the other calls, it may send keystrokes, and is refused only if its time goes backward.

```stet
var game = Keymap(delay: 0)
game.bind(0, f_key, Routine().press(codes.g))

machine.change_keymap(game, 2000, send)
machine.press(f_key, 2100, send)  // down 10, which is g
```

It first does what a tick would, and then starts afresh with the new bindings, chords, hands and delay. Locked layers stay locked, and what you last typed still counts for a streak or a repeat, by the new times. If you're in the middle of typing:
- **What's held back is decided at once, by the old keymap,** as if you typed nothing more until its deadline. So a home-row key that's still down and undecided becomes its modifier. To avoid that, make the change when `next_tick()` is none.
- **A code that's down stays down** until you let go of its key, which has its new meaning from its next press.
- **A layer that's only held goes off.**

## Writing a reading
`tryboth/readings` has `tap_hold`, in three flavors, `home_row` and `double_tap`. The first two take three of a key's 16 readings. Whatever conditions you give their tap, a hold that has none waits for its term, its flavor's trigger or an early deadline. If you let go sooner, and the tap is ruled out, a key does nothing, and a chord's keys take their own meanings.

For anything else, chain calls on `Routine()`. They build bytecode, with 16 bits for each instruction.

| Call | What it does |
|-|-|
| `press(code)` | Keeps a code down until the key is let go |
| `release(code)`, `tap(code)` | Releases it sooner, or at once, as in a macro |
| `hold_layer(n)`, `toggle_layer(n)` | Turns a layer on until the key is let go, or locks and unlocks it |
| `wait_for(trigger, within)` | Waits, and rules the reading out if the trigger hasn't come that long after the key's press |
| `unless(trigger)` | Rules the reading out if the trigger comes before its next wait is over, or with no more waits, before the key is decided |
| `settle_after(ms)` | Makes that last kind of `unless` lapse before the deadline |
| `not_in_streak(ms)` | Rules the reading out from the start, wherever it stands, if the last key or chord that typed had its last press less than that long before this one's first |
| `not_on_repeat(ms)` | Does the same, but only if that was this same key or chord |
| `then(routine)` | Carries on with another routine |

The triggers are `:let_go`, `:pressed_again`, `:other_pressed`, `:other_tapped`, `:same_hand_pressed` and `:same_hand_tapped`. A key on the same hand is also another key. List a key's readings with the highest priority first. This key is Escape if it's pressed twice, layer 1 if it's held, and otherwise a:

```stet
keymap.bind_readings(0, 2, [
  Routine().unless(:other_pressed).wait_for(:pressed_again, 200).press(codes.escape),
  Routine().unless(:let_go).hold_layer(1),
  Routine().press(codes.a),
])
```

The best reading that's alive wins as soon as it has met its waits, and it's either alone or can no longer be ruled out. At the deadline, any that's still waiting is ruled out, and the best of the rest wins. Keys that were pressed in the meantime then take effect, on the layers that it left.

If you let go of the keys that hold a layer while one of its keys is undecided, you've left that layer, unless it's locked or is layer 0. That key's readings can then no longer wait for `:pressed_again` or for the rest of a chord, so your next press is a new one. The others, such as a tap-hold's, carry on. NOTES.md has the fine points.

## Size and speed
There are 128 keys, 16 layers, 16 readings for a key (counting its chords), and a delay of up to 2,047 ms. A chord has 2 to 32 different keys and a window of at least 1 ms, which takes presses that have the same time. A streak or a repeat can last up to 2,047 ms, whatever the delay. A routine can be any length. A machine takes about 10 KiB, plus its bindings. It only ever keeps one keymap, so a change frees the old one. If you go on using a keymap that you pass in, Stet copies it for the call, which allocates.

On ten million events, bench/main.stet measured about 30 ns an event for plain keys, 55 ns when each key is a tap, a hold and a chord, and 0.6 µs with all 16 threads running and the backlog full.

## What's proved
These hold for any keymap and any typing.
- **Nothing from a rejected reading reaches the computer, or changes a layer.** Each keystroke is one that the winner's routine asks for, or the release of a code whose key was let go. A reading that's ruled out never comes back or wins.
- **The right reading wins.** A winner has met its waits, and every reading that outranks it is ruled out. At the deadline, it's the highest priority that has met its waits. Before then, it's the last one alive, or no typing could have ruled it out.
- **A reading is only ruled out by one of these,** even if the same event also ends its wait:
  - an `unless`, a streak or a repeat
  - a wait that runs out of time, or reaches the deadline
  - a second press of its key while it's waiting for something else
  - a key of its chord being let go too soon, or covered by a higher layer
  - waiting for a press of its own keys once you've left its layer
- **A layer that you've left takes no more presses.** Once you let go of the keys that hold it, no later press joins one of its double taps or chords. Only that layer's readings which wait for such a press are ruled out. Layer 0 and a locked layer are never left, and unlocking one doesn't count.
- **A reading that a streak or a repeat rules out never wins, and holds nothing back.** Its key is decided just as it would be without that reading, and at the same time. It's ruled out just when one of its conditions says so, wherever that stands in its routine.
- **A home-row key or chord is never its hold in a streak or on a repeat.** A key is then its tap at once, if it's in no chord and its tap has no conditions.
- **A tap-preferred key or chord is never its hold before its term,** whatever its tap, if the hold has no conditions and the deadline doesn't come early.
- **Only what you really typed counts as typing.** A key or a chord counts just when its winner sends the computer a press of a code other than a modifier, and is dated at the last of its own presses that the winner used up. A press from before that date counts as 0 ms after it. A new machine has typed nothing, and a late tick changes no streak.
- **Another key is on the same hand** just when it has a hand, and all of the reading's keys are on it. A key's latest setting counts. Binding changes no hand, and setting a hand changes no binding.
- **No key sticks.** Each code's presses and releases alternate. Once a key's release has taken effect, it holds no code or layer, and when every key is up and nothing is held back, the computer has no code down. A release that's refused doesn't count, so repeat it with `machine.now`.
- **A key that you let go keeps no code but a modifier down,** from the end of that call, unless its press is still held back then. Ahead of its turn, a release does nothing else, and a code that another key holds stays down.
- **A code stays down until its key is let go,** unless that key's routine releases it. If it isn't a modifier and is pressed again meanwhile, it goes up and straight back down.
- **Keys take effect in order,** except that a code other than a modifier can go up ahead of its turn. The further presses of a chord or a double tap become part of its first, and so does a release between two presses of one of its keys.
- **No press is lost if its key has a reading with no conditions.** Without one, all of its readings may be ruled out, and it then does nothing.
- **The delay is kept.** After any call, no event that's as old as the delay is still held back. `next_tick` is never later than that, is always later than `machine.now`, and an earlier tick would have nothing to do. A late tick changes when keystrokes are sent, but not which, or their order.
- **A change of keymap first decides all that's held back,** by the old keymap, as if you typed nothing more until its deadline. It sends nothing else.
- **After a change, presses go by the new keymap alone.** Nothing is held back, no layer is held, and the clock is at the call's time. The codes that are down, the locked layers and what you last typed carry over.
- **Only a winner's `toggle_layer` locks or unlocks a layer.**
- **A key means what it was bound to** on the highest layer that's on and binds it. `bind_readings` keeps the order that it's given, and a larger chord outranks a smaller one.
- **A chord is accepted** just when it has 2 to 32 different keys and a window of at least 1 ms, it's new on its layer, each key is bound there and would have at most 16 readings, and neither its window nor any wait or `settle_after` is longer than the delay. Each key keeps its readings and gains the chord's, behind any earlier chord of that size.
- **Binding never panics or hangs,** and a binding that's refused changes nothing.
- **A machine's calls never allocate, panic or hang,** unless your `emit` does. Copying a keymap that you pass in and go on using does allocate.
- **A call is refused just when its time goes backward,** and then changes nothing.

**The deadline comes early in just two cases:** when 32 events are held back, and when the keymap is changed. The rules above still hold, but the winner may not be the one that you meant. A key that you were about to let go becomes its hold, even one that locks a layer, and a reading that's still waiting is ruled out.

Each call is proved to do exactly what the plain version in engine/plain/ says with each event, and engine/rules.stet proves the rules on typing from that. proved.stet shows that `emit` is given just those keystrokes.

The proofs stop here:
- They're checked with the `emit` functions in this package, and say nothing of what yours does with a keystroke, or of a machine whose `emit` has panicked.
- A program that says `must not panic` can't call a machine yet, since `stet prove` reports guards in this package. `claim never panics` on the function that makes the calls does work, and covers your `emit` too.
- They go by the times that you give. Ticking on time is up to you.
- They start from a reading's bytecode, and rule out a hang, but not a slow call.

## What's only tested
- That each call on a `Routine` adds the right instruction, and that `tap_hold` and `double_tap` build the right readings.
- That a ready-made key or chord becomes its hold just at its term or its flavor's trigger, whatever its tap, and not if it's let go sooner. Only the tap-preferred flavor is proved not to be early.
- What a home-row key is when it's neither in a streak nor on a repeat, and that a home-row chord in one is its tap as soon as it's complete.
- Finding the times that a routine names, when it's checked against the delay, and leaving out a streak's and a repeat's.
- That a chord that's accepted, of any size, fires when its keys are pressed together.
- That a machine fits in 11 KiB.

Besides worked examples, the tests type at random on random keymaps, with any delay and hands, and compare each keystroke and its time with a slow model that shares no code with the machine (tests/model.tests). The numbers in `tryboth/codes` aren't checked against the USB standard.
