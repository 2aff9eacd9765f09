# Notes

## Open questions
- **Is a reading that's still waiting for something "alive" at the deadline?** Taken as no. Every wait has a time limit that ends by the deadline, so a chord can't win when its other key never came. For the same reason, a lone survivor isn't committed until its waits are met.
- **What if every reading is ruled out?** The key does nothing, since rejected output may never be sent. A last reading with no conditions prevents that.
- **Which is "its key" when several keys hold one code?** A computer has one state for each code, so the code goes up when the last of those keys is let go. That covers a chord's keys too. If an ordinary code is pressed while it's down, it's released and pressed again, so that no letter is lost. A modifier just stays down.

## Rules that must always hold
1. Nothing from a reading that was ruled out reaches my computer, and it changes none of my layers.
2. If several readings are alive at the deadline, the one with the highest priority wins.
3. No key sticks. Every press that's sent gets exactly one release once I let go of its key, even if the layer changed in between.
4. Nothing that I type is held back for longer than the delay that I set.
5. However fast I type, my keys take effect in the order that I pressed them, and none is dropped.
6. The machine runs in a fixed amount of memory, and no typing can crash it or hang it.
