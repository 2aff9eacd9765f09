// Builds the bytecode for one reading of a key, a call at a time.

must not panic

import ./bytecode { Code, Instruction, Layer, Millis, Trigger, Word, decode, encode }

pub type Routine { pub readonly words: List<Word> }

// Returns a routine that does nothing.
pub fn Routine.new() -> Routine { Routine { words: [] } }

// Presses a code, and keeps it down until the key is let go.
pub fn Routine.press(take self, code: Code) -> Routine { @followed_by(:effect(:press(code))) }

// Releases a code that this routine pressed, without waiting for the key to be let go.
pub fn Routine.release(take self, code: Code) -> Routine { @followed_by(:effect(:release(code))) }

// Presses a code and releases it at once.
pub fn Routine.tap(take self, code: Code) -> Routine { @press(code).release(code) }

// Keeps a layer on until the key is let go.
pub fn Routine.hold_layer(take self, layer: Layer) -> Routine {
  @followed_by(:effect(:hold_layer(layer)))
}

// Locks a layer on, or unlocks it if it's locked.
pub fn Routine.toggle_layer(take self, layer: Layer) -> Routine {
  @followed_by(:effect(:toggle_layer(layer)))
}

// Pauses this reading until the trigger comes. It can't win while it waits, and it's ruled out
// if the trigger hasn't come `within` milliseconds of the key's press.
//
// A second press that it waited for counts as part of the first, and doesn't run the key again.
// One that comes while it's waiting for something else rules it out. A chord's wait for
// `:pressed_again` is over once all of its keys are down.
pub fn Routine.wait_for(take self, trigger: Trigger, within: Millis) -> Routine {
  @followed_by(:wait_for(trigger, within))
}

// Rules this reading out if the trigger comes before its next wait is over. If it has no more
// waits, that lasts until the key is decided.
pub fn Routine.unless(take self, trigger: Trigger) -> Routine { @followed_by(:unless(trigger)) }

// Makes any `unless` that follows the last wait lapse this long after the key's press, so that the
// key can be decided before the deadline.
pub fn Routine.settle_after(take self, millis: Millis) -> Routine {
  @followed_by(:settle_after(millis))
}

// Rules this reading out from the start, wherever this stands in it, if the last key or chord that
// typed was pressed less than this long before. To type is to press any code but a modifier. A
// double tap or a chord that typed counts from the last press that it waited for.
pub fn Routine.not_in_streak(take self, millis: Millis) -> Routine {
  @followed_by(:not_in_streak(millis))
}

// Does the same, but only if what typed last was this same key or chord, on any layer.
pub fn Routine.not_on_repeat(take self, millis: Millis) -> Routine {
  @followed_by(:not_on_repeat(millis))
}

// Carries on with all of another routine.
pub fn Routine.then(take self, next: Routine) -> Routine {
  claim result.words == old @words + next.words

  @words.extend(next.words)
  self
}

// Whether the routine names a time that's later than this. Looking back holds nothing back, so
// those times don't count.
internal fn Routine.outlasts(self, delay: Millis) -> Bool {
  @words.any(word => match decode(word) {
    :settle_after(millis) | :wait_for(_, millis) => millis > delay
    :effect(_) | :unless(_) | :not_in_streak(_) | :not_on_repeat(_) => false
  })
}

fn Routine.followed_by(take self, instruction: Instruction) -> Routine {
  @words.push(encode(instruction))
  self
}
