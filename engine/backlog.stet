// The events that haven't taken effect yet, because the key at the front is still undecided.

import ./keys { Key, KeySet }

pub const backlog_capacity = 32

// Milliseconds since any fixed moment, such as when the keyboard started.
pub type Time = Size

pub data Event { key: Key, is_press: Bool, at: Time }

pub type Backlog {
  slots: [Event; backlog_capacity] = [Event { key: 0, is_press: false, at: 0 }; backlog_capacity],
  pub readonly size: Size = 0,
} where size <= backlog_capacity

pub fn Backlog.new() -> Backlog { Backlog {} }

// Returns the events, with the oldest first.
pub fn Backlog.events(self) -> [Event] { @slots[..@size] }

pub fn Backlog.is_full(self) -> Bool { @size == backlog_capacity }

pub fn Backlog.push(edit self, event: Event) {
  require not @is_full()

  @slots[@size] = event
  @size += 1
}

// There are seldom more than three events to move, so a ring would gain nothing.
pub fn Backlog.remove_first(edit self) {
  require @size > 0

  for at in 1..@size { @slots[at - 1] = @slots[at] }
  @size -= 1
}

// Removes the presses of these keys from among the first `count` events, and any release of theirs
// that lies between two of those presses. What's left is as if each key had been pressed just once,
// before the backlog began.
pub fn Backlog.swallow(edit self, keys: KeySet, count: Size) {
  require count <= @size

  var kept = 0
  for at in 0..@size {
    event = @slots[at]
    is_swallowed = at < count
      and keys.has(event.key)
      and @slots[at..count].any(later => later.key == event.key and later.is_press)
    if is_swallowed { continue }
    @slots[kept] = event
    kept += 1
  }

  @size = kept
}
