# Notes

## Open questions
- **Should a tap-hold chord do nothing if it's let go early with its tap ruled out?** A key does nothing then. A chord's keys take their own meanings, as after any chord that's ruled out, so J and K type "jk". That's how it has always been, and it drops no press (rule 5). For nothing at all, add an empty reading below the chord's others.

## Rules that must always hold
1. Nothing from a reading that was ruled out reaches my computer, and it changes none of my layers.
2. If several readings are alive at the deadline, the one with the highest priority wins.
3. No key sticks. Every press that's sent gets exactly one release once I let go of its key, even if the layer changed in between.
4. Nothing that I type is held back for longer than the delay that I set.
5. However fast I type, my keys take effect in the order that I pressed them, and none is dropped.
6. The machine runs in a fixed amount of memory, and no typing can crash it or hang it.
7. A press that I make after leaving a layer never becomes part of one of that layer's double taps or chords.
8. A chord whose window or size means that it can never complete is refused, and my keymap stays as it was.
9. A reading that a streak or a repeat rules out never wins, and never holds a key back. So a home-row key in a streak is never its modifier.
10. Only what I really typed counts as typing. A rejected reading never does, and a late tick changes no streak.
11. A key that I press after a change of keymap takes its meaning from the new keymap alone.
12. Only my keys lock or unlock a layer. A change of keymap doesn't, and a lock by a key that it decides counts as that key's doing.
13. At a change of keymap, the old keymap decides what's held back as at its deadline, a code stays down until its key is let go, and a layer that's only held goes off.
14. Once I let go of a key whose press has taken effect, it keeps no code but a modifier down, whatever else is undecided.
15. A late tick changes when keystrokes are sent, but not which, or their order.
16. A ready-made tap-preferred key whose hold has no conditions is never that hold before its term, unless its deadline comes early.

## Other rules
- A key's deadline counts from its own press, even if it was held back behind another key.
- Events with the same time count in the order of their calls.
- An event that comes exactly at a deadline or a time limit is too late.
- A reading that's still waiting isn't alive at the deadline, and can't win before it, even if it's the only one left.
- A key whose readings are all ruled out does nothing. A last reading with no conditions prevents that.
- The machine can hold back 32 events. When the 32nd comes, the oldest key is decided as if its deadline had come. That rules out any reading that's still waiting, so rule 5 needs each key to have one with no conditions.
- A reading that's the only one left doesn't wait out its last `unless`. So a hand-written key that should only act when it's held needs an empty reading below that one.
- A tap-preferred key's tap has no say in when it's the hold, even if that hold has conditions of its own.
- A release waits its turn behind an undecided key too, so that a Shift which is let go early still applies to it. But if the key's press has taken effect by the end of the call that lets it go, that call ends by releasing its codes other than the eight modifiers, lowest first.
- If its press is still held back then, the whole release waits its turn, even once the press has taken effect.
- A second press of a key that's down, or a release of one that's up, only moves the clock.
- A call whose time is earlier than the last one's is refused, and changes nothing. The caller can repeat it with `machine.now`.
- A code that several keys hold, as a chord's do, goes up with the last of them.
- A code other than a modifier that's pressed while it's down goes up and straight back down. A modifier just stays down.
- A key that's let go releases its codes from the lowest to the highest, so letters go up before modifiers.
- Layer 0 is always on. A key that isn't bound on a layer takes its meaning from the next one down, and does nothing if it has none.
- A layer is on while it's locked or any key holds it.
- An undecided key's readings come from one layer, which is *left* once every key that held it, when the undecided key's turn came, has been let go. No later press undoes that. Layer 0 and a locked layer are never left.
- Leaving that layer at once rules out each reading that's waiting for a further press of its own key, or for the rest of its chord, and later any that comes to such a wait. The others carry on, and leaving any other layer rules nothing out.
- The release that leaves a layer still waits its turn before it releases a modifier or turns the layer off.
- A chord is refused if it has fewer than 2 or more than 32 different keys, or a window of 0, even when it's given no readings. Its size is reported first, then its window, and then any other error. A time of 0 is accepted anywhere else.
- A chord's keys have to be bound on its layer first. A chord is off while a higher layer covers any of them.
- A chord is ruled out if one of its keys is let go, or another key is pressed, before it's complete.
- A larger chord outranks a smaller one, and both outrank a key's own readings. Among chords of one size, the first to be bound ranks higher.
- A key or a chord can be bound only once on each layer. A chord that's given no readings doesn't count as bound.
- A second press that a winner waited for belongs to that winner, whose output is held until that press is let go. A second press rules out a reading that's waiting for anything else.
- A key is on the left hand, the right hand or, by default, neither. That goes for all layers, and the latest setting counts, whether it came before or after binding.
- A chord is on a hand only if all of its keys are. A key or chord on neither hand shares a hand with nothing.
- Another key's press or tap on the same hand also counts as `:other_pressed` or `:other_tapped`. An event that both ends a reading's wait and rules it out, rules it out.
- A key or chord *types* if its winning reading presses any code but the eight modifiers, even if it then releases it. That's dated at the last of its own presses that its winner waited for, such as a double tap's second or the one that completes a chord, or else at its first press, however late it's sent. Other keys neither start nor end a streak, and a new machine has typed nothing.
- `not_in_streak` rules a reading out if the last key or chord that typed is dated less than that long before this reading's first press. `not_on_repeat` does so only if that had just the same keys as this reading, on any layer. So a chord doesn't repeat one of its keys, nor a key its chord.
- A press that came before that date counts as 0 ms after it. If it types, it has its own date as usual, even though that's earlier.
- Both are judged when the key's turn comes, and rule the reading out from the start, wherever they stand in its routine, even if it's the only reading. If there are several, each applies. A time of 0 rules nothing out, and a time may be longer than the delay.
- A home-row key is its tap at once in a streak or on a repeat. Otherwise the first of these decides it: it's the tap if it's let go or a key on its hand is tapped, and the hold if any other key is tapped or the term is up. A mere press decides nothing.
- A home-row chord still waits for the rest of its keys in a streak, since its tap isn't ruled out.
- A change of keymap first has the old keymap decide all that's held back, as if I typed nothing more until every deadline had passed. That call sends the keystrokes. Those keys lock layers and count as typing as usual, and no later press joins their double taps or chords.
- A change of keymap, even to the same one, then ends every key's hold on a layer. Locked layers and what I last typed carry over, and a repeat goes by the key, whatever it now means.
- A key that's down at a change of keymap is still down after it, so it only takes its new meaning once it's let go and pressed again. Its release is like any other: a modifier waits its turn, and it rules out an incomplete chord that has that key.
