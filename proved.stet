// This file is only here for its proofs, and the package's users can't import it. Its claims would
// cover a caller's `emit` if they were on the machine's own methods, so they're made of calls with
// an `emit` of their own.

import ./engine/rules  // This is so that its proofs ship with the package.
import ./tryboth { Key, Keymap, Keystroke, Machine, Time }

pub type Call = press(Key) | release(Key) | tick

// Any call, on any keymap and after any typing, ends without panicking or touching the heap.
pub fn make_call(edit machine: Machine, call: Call, at: Time) -> Int? {
  claim never allocates
  claim never frees
  claim never panics
  claim terminates

  match call {
    :press(key) => machine.press(key, at, _ => {})
    :release(key) => machine.release(key, at, _ => {})
    :tick => machine.tick(at, _ => {})
  }

  machine.next_tick()
}

// So does a change of keymap, except that it frees the keymap that it's finished with.
pub fn make_change(edit machine: Machine, take keymap: Keymap, at: Time) {
  claim never allocates
  claim never panics
  claim terminates

  machine.change_keymap(keymap, at, _ => {})
}

// In these four, `emit` is given exactly the keystrokes in `machine.sent()`, in the same order. So
// every claim about that record is a claim about what a caller's computer gets.
pub fn hear_press(edit machine: Machine, key: Key, at: Time, edit heard: List<Keystroke>) {
  proved require heard == machine.sent()
  claim heard == machine.sent()

  machine.press(key, at, keystroke => {
    invariant heard == machine.sent()

    heard.push(keystroke)
  })
}

pub fn hear_release(edit machine: Machine, key: Key, at: Time, edit heard: List<Keystroke>) {
  proved require heard == machine.sent()
  claim heard == machine.sent()

  machine.release(key, at, keystroke => {
    invariant heard == machine.sent()

    heard.push(keystroke)
  })
}

pub fn hear_tick(edit machine: Machine, at: Time, edit heard: List<Keystroke>) {
  proved require heard == machine.sent()
  claim heard == machine.sent()

  machine.tick(at, keystroke => {
    invariant heard == machine.sent()

    heard.push(keystroke)
  })
}

pub fn hear_change(
  edit machine: Machine,
  take keymap: Keymap,
  at: Time,
  edit heard: List<Keystroke>,
) {
  proved require heard == machine.sent()
  claim heard == machine.sent()

  machine.change_keymap(keymap, at, keystroke => {
    invariant heard == machine.sent()

    heard.push(keystroke)
  })
}
