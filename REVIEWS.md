# Reviews

## 2027-01-08, at 43094e8
**No bug found.**

### What I tried
- README.md's samples, in a program that adds the package. It runs and releases, with `claim never panics` on a function that makes all four calls. The demo and the benchmark run too.
- About 25 timelines by hand: changes of keymap in the middle of a tap-hold, a chord, a double tap and a held layer; several changes at one time; both sides of a streak's limit; double-tapped chords; and leaving a layer.
- 100,000 random runs of 400 calls in a built program, with the ready-made readings, delays from 0 to 2,047 ms, many equal times and frequent changes of keymap. Each press was heard exactly once, by the keymap that it was pressed on, and no code stuck.
- The largest keymap: 128 keys, 16 layers and 16 readings, with chords of 32. A round of 128 presses, a change with its copy, and 128 releases took 1 ms, or 32 ms with a macro of 1,000 taps in nearly every reading.

### For the owner to decide
Each of these follows README.md or NOTES.md, but could hurt a user. The delay and terms are 200 unless it says otherwise.

1. **A change of keymap can turn a quick tap into a layer lock.** T is a tap-hold of t and `toggle_layer(1)`. T down at 0 and up at 40 types t. Add a change at 20, even to the same keymap, and that call locks layer 1, and t is never typed. NOTES.md counts this as the key's doing, but you may read rule 12 ("A change of keymap doesn't") as forbidding it. Its open question only mentions modifiers.
2. **It can also turn prose into a shortcut.** A is a home-row key of a and GUI. A down at 0, E down at 10, a change at 20, A up at 30 and E up at 40 sends GUI+E in place of "ae". This is NOTES.md's open question. The caller can avoid 1 to 3 by only changing when `next_tick()` is none.
3. **It drops a key that has no reading without conditions.** O's only reading is `wait_for(:let_go, 200).tap(codes.o)`. O down at 0 and up at 40 types o. With a change at 20, nothing is sent.
4. **A refused release leaves its key down.** E down at 0, U down at 100, U up at 110, and then E up at 109, as a split keyboard might report it. That call is refused, and e stays down until the caller repeats it. Only NOTES.md says to repeat it with `machine.now`, and README.md's sample doesn't.
5. **A full backlog turns a tap into a hold.** With a delay and a term of 2,047, H is a `:tap_preferred` tap-hold of h and Shift. H goes down at 0 and up at 1,600, and B is tapped every 100 ms from 10. At 1,510, the 32nd event, Shift wins, so all 16 are capitals and h is lost. At a delay of 200, it would take a chattering switch.
6. **Unlocking a layer doesn't count as leaving it.** N toggles layer 1, which is locked. There W is q after `wait_for(:pressed_again, 200)`, and otherwise r. Tapping W at 10, N at 30 and W at 40 types q, and not r and then w. `double_tap` and chords are safe from this, since another key's press rules them out.
