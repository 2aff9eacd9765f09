# Notes

## Rules that must always hold
1. Nothing from a reading that was ruled out reaches my computer, changes my layers or counts as typing. Only what I really typed counts.
2. If several readings are alive at the deadline, the one with the highest priority wins.
3. No key sticks. Every press that's sent gets exactly one release once I let go of its key, even if the layer changed in between.
4. Nothing that I type is held back for longer than the delay that I set.
5. However fast I type, my keys take effect in the order that I pressed them. None is dropped, so long as it has a reading with no conditions.
6. The machine runs in a fixed amount of memory, and no typing can crash it or hang it.
7. A press that I make after leaving a layer never becomes part of one of that layer's double taps or chords.
8. A chord whose window or size means that it can never complete is refused, and my keymap stays as it was.
9. A reading that a streak or a repeat rules out never wins, and never holds a key back. So a home-row key in a streak is never its modifier.
10. At a change of keymap, the old keymap decides all that's held back, as if I typed nothing more until every deadline had passed. A later press takes its meaning from the new keymap alone, and joins no earlier double tap or chord. A code stays down until its key is let go, and only then can that key take its new meaning. A layer that's only held goes off, even if the keymap is the same one. Only my keys ever lock or unlock a layer, or count as typing, and that includes the keys that a change decides.
11. Once I let go of a key whose press has taken effect, it keeps no code but a modifier down, whatever else is undecided. The call that lets it go ends by releasing those codes, while its modifiers and layers wait their turn. If its press is still held back at the end of that call, the whole release waits its turn, even once the press has taken effect.
12. A late tick changes when keystrokes are sent, but not which, or their order, and it changes no streak.
13. A ready-made tap-preferred key's tap has no say in when the key is its hold. If that hold has no conditions, the key is never its hold before its term, unless its deadline comes early.

## Other rules

### Time
- A key's deadline counts from its own press, even if it was held back behind another key.
- Events with the same time count in the order of their calls, and one that comes exactly at a deadline or a time limit is too late.
- A second press of a key that's down, or a release of one that's up, only moves the clock.

### Codes
- A key that's let go releases its codes from the lowest to the highest, so letters go up before modifiers.
- A code other than a modifier that's pressed while it's down goes up and straight back down. A modifier just stays down.

### Readings
- Nothing rules a reading out but an `unless`, a streak or a repeat, a wait that runs out of time, leaving its layer, or the rules here on second presses and chords.
- An event that both ends a reading's wait and rules it out, rules it out.
- A second press that a winner waited for belongs to that winner, as does the release before it, so its output is held until that press is let go. A second press rules out a reading that's waiting for anything else.

### Layers
- An undecided key's layer is left once every key that held it, when the undecided key's turn came, has been let go. No later press undoes that, and unlocking a layer isn't leaving it.
- Leaving that layer also rules out a reading that only later comes to wait for a press of its own keys. Leaving any other layer rules nothing out.

### Chords
- A key or a chord can be bound only once on each layer. A chord that's given no readings doesn't count as bound.
- A chord's size is reported first, then its window, and then any other error. The first two are checked even when it's given no readings. A window is the only time that can't be 0.
- A chord's keys have to be bound on its layer first. A chord is off while a higher layer covers any of them.
- A chord is ruled out if one of its keys is let go, or another key is pressed, before it's complete. That includes a key that was already down, even from before a change of keymap.
- A larger chord outranks a smaller one, and both outrank a key's own readings. Among chords of one size, the first to be bound ranks higher.
- A chord's codes and layers are held until the last of its keys is let go.

### Hands
- A key is on the left hand, the right hand or, by default, neither. That goes for all layers, and the latest setting counts.
- A chord is on a hand only if all of its keys are. A key or chord on neither hand shares a hand with nothing.

### Streaks and repeats
- A key or chord types if its winner presses any code but the eight modifiers, even if it then releases it. Other keys neither start nor end a streak, and a new machine has typed nothing.
- A streak or a repeat counts from the last of its own presses that the winner waited for, or else from its first press, however late it's sent. A key that was pressed before that time counts as 0 ms after it, and if it types, the count starts again from its own, earlier press.
- A repeat needs just the same keys, on any layer or keymap and whatever they mean there. So a chord doesn't repeat one of its keys, nor a key its chord.
- Both are judged when the key's turn comes, and rule a reading out even if it's the only one. If a reading has several such conditions, each applies.
