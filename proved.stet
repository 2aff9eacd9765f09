// This file is only here for its proofs, and the package's users can't import it. Its claims would
// cover a caller's `emit` if they were on the machine's own methods, so they're made of calls whose
// `emit` does nothing.

import ./tryboth { Key, Machine, Time }

pub type Call = press(Key) | release(Key) | tick

// Any call, on any keymap and after any typing, ends without panicking or touching the heap.
pub fn make_call(edit machine: Machine, call: Call, at: Time) -> Int? {
  claim never allocates
  claim never frees
  claim never panics
  claim terminates

  match call {
    :press(key) => machine.press(key, at, _ => {})
    :release(key) => machine.release(key, at, _ => {})
    :tick => machine.tick(at, _ => {})
  }

  machine.next_tick()
}
