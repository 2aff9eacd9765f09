# Reviews

## 2027-01-08, at 43094e8
**No bug found.**

### What I tried
- README.md's samples, in a program that adds the package. It runs and releases, with `claim never panics` on a function that makes all four calls. The demo and the benchmark run too.
- About 25 timelines by hand: changes of keymap in the middle of a tap-hold, a chord, a double tap and a held layer; several changes at one time; both sides of a streak's limit; double-tapped chords; and leaving a layer.
- 100,000 random runs of 400 calls in a built program, with the ready-made readings, delays from 0 to 2,047 ms, many equal times and frequent changes of keymap. Each press was heard exactly once, by the keymap that it was pressed on, and no code stuck.
- The largest keymap: 128 keys, 16 layers and 16 readings, with chords of 32. A round of 128 presses, a change with its copy, and 128 releases took 1 ms, or 32 ms with a macro of 1,000 taps in nearly every reading.

### For the owner to decide
Each of these follows README.md or NOTES.md, but could hurt a user. The delay and terms are 200 unless it says otherwise.

1. **A change of keymap can turn a quick tap into a layer lock.** T is a tap-hold of t and `toggle_layer(1)`. T down at 0 and up at 40 types t. Add a change at 20, even to the same keymap, and that call locks layer 1, and t is never typed. NOTES.md counts this as the key's doing, but you may read rule 12 ("A change of keymap doesn't") as forbidding it. Its open question only mentions modifiers.
2. **It can also turn prose into a shortcut.** A is a home-row key of a and GUI. A down at 0, E down at 10, a change at 20, A up at 30 and E up at 40 sends GUI+E in place of "ae". This is NOTES.md's open question. The caller can avoid 1 to 3 by only changing when `next_tick()` is none.
3. **It drops a key that has no reading without conditions.** O's only reading is `wait_for(:let_go, 200).tap(codes.o)`. O down at 0 and up at 40 types o. With a change at 20, nothing is sent.
4. **A refused release leaves its key down.** E down at 0, U down at 100, U up at 110, and then E up at 109, as a split keyboard might report it. That call is refused, and e stays down until the caller repeats it. Only NOTES.md says to repeat it with `machine.now`, and README.md's sample doesn't.
5. **A full backlog turns a tap into a hold.** With a delay and a term of 2,047, H is a `:tap_preferred` tap-hold of h and Shift. H goes down at 0 and up at 1,600, and B is tapped every 100 ms from 10. At 1,510, the 32nd event, Shift wins, so all 16 are capitals and h is lost. At a delay of 200, it would take a chattering switch.
6. **Unlocking a layer doesn't count as leaving it.** N toggles layer 1, which is locked. There W is q after `wait_for(:pressed_again, 200)`, and otherwise r. Tapping W at 10, N at 30 and W at 40 types q, and not r and then w. `double_tap` and chords are safe from this, since another key's press rules them out.

## 2027-01-08, at 6bf4b0e
**No bug found.** This review looked where the one above didn't.

### What I tried
All of it was from a program that adds the package.
- 40,000 random runs of 300 calls, with hand-written routines, overlapping chords, full backlogs, refused calls, changes of keymap, and clocks that pass 2^31, 2^32 and 2^53. Both an optimized and a development build gave the same keystrokes and layers as a model in Python, which I wrote after reading the code.
- 12,000 known characters, with rolls, ties and capitals, on README.md's home row. They came out right, and at the same times, whatever the delay (200 to 2,047), the first time or the keys' numbers.
- Misuse. An `emit` that fails or calls its own machine doesn't compile. Nor does catching its panic with `tasks.isolated` around the call, setting `now` or `delay`, or forging a routine.
- A million rounds of copying a machine, a refused change of keymap and an accepted one. Memory didn't grow. Routines of up to a million taps are built, bound and run in about linear time.
- About 15 timelines by hand, the refusals' messages, and `stet prove deps`, which passes. I read `tryboth/codes` against the USB usages from memory, with no copy of the standard.

### For the owner to decide
These go on from the list above, and also follow README.md or NOTES.md. The delay and terms are 200. Home-row keys have a streak of 150 and a repeat of 250, and chords a window of 50.

7. **A `:tap_preferred` key whose tap has a condition can be its hold at once.** C is a tap-hold of `not_in_streak(150).press(codes.escape)` and Ctrl. E is tapped at 0. C down at 60, W down at 80, C up at 90 and W up at 120 sends Ctrl+W, though C was only down for 30 ms. `:balanced` sends just w. This comes closest to a bug. NOTES.md says that a lone reading doesn't wait out its `unless`, but readings.stet says that nothing makes this flavor a hold before its term.
8. **A shifted symbol shifts the next key of a roll.** S is `press(codes.left_shift).press(codes.digit_1)`, and Q is `=`. S down at 0, Q down at 60, S up at 80 and Q up at 120 types `!+` for `!=`. Tapping the digit and then releasing Shift in the routine avoids it, but README.md doesn't say so.
9. **A double tap leaves less of a streak than two plain presses.** X is a double tap, and A is a home-row key of a and GUI. X is tapped at 0 and at 120. A down at 170, N down at 200, N up at 240 and A up at 250 sends GUI+N, 50 ms after the last press. With a plain key in X's place, it types "an".
10. **A key that was let go can go on auto-repeating.** Backspace down at 0, home-row F down at 590, and Backspace up at 600. The computer has Backspace down until 790, so it goes on deleting for 190 ms, and for longer with a longer term.
11. **A clock that wraps never recovers.** A 32-bit count of milliseconds wraps after 49.7 days. E down at 4,294,967,290 and up at 20 is refused, and so is each call with an earlier time. Repeating them with `machine.now`, as advised, stops time: once anything is typed, a home-row key is never its modifier, and a single tap of a double-tap key isn't sent until another press. README.md doesn't say to widen the count. At the other end, within a delay of 2^56, `next_tick()` can give a time that panics if it's passed to `tick`.
12. **Repeating a chord unevenly types its letters.** J and K are Escape. J down at 0, K down at 10, J up at 80, J down at 100, K up at 105, K down at 115, and both up by 190 gives Escape and then "jk", though the second presses were 15 ms apart.
