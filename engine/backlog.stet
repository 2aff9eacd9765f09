// The events that haven't taken effect yet, because the key at the front is still undecided.

import ./bytecode { max_millis }
import ./keys { Key, KeySet }
import ./plain/swallowing { events_left, holding_keys, keys_pressed }
import ./plain/typing { dating_press }

pub const backlog_capacity = 32

// Milliseconds since any fixed moment, such as when the keyboard started.
pub type Time = Size

// A time up to which keys are decided. It reaches the deadline of a press at the very last `Time`.
pub type Horizon = Int where 0 <= it <= Size.largest() + max_millis

pub data Event { key: Key, is_press: Bool, at: Time }

pub type Backlog {
  slots: [Event; backlog_capacity] = [Event { key: 0, is_press: false, at: 0 }; backlog_capacity],
  pub readonly size: Size = 0,
} where size <= backlog_capacity
  claim every later in 0..@size {
    every earlier in 0..later { @slots[earlier].at <= @slots[later].at }
  }

pub fn Backlog.new() -> Backlog { Backlog {} }

// Returns the events, with the oldest first.
pub fn Backlog.events(self) -> [Event] { @slots[..@size] }

pub fn Backlog.is_full(self) -> Bool { @size == backlog_capacity }

pub fn Backlog.has_press_of(self, key: Key) -> Bool {
  @events().any(event => event.key == key and event.is_press)
}

// Returns the time of the last press that `swallow` would remove.
pub fn Backlog.last_press_time(self, keys: KeySet, count: Size) -> Time {
  require 0 < @size, count <= @size
  claim result == @events()[dating_press(@events(), keys, count)].at

  (@slots[..count].last_where(event => event.is_press and keys.has(event.key)) else @slots[0]).at
}

internal fn Backlog.push(edit self, event: Event) {
  require not @is_full()
  proved require @has_nothing_after(event.at)
  claim @events() == (old self).events() + [event]
  claim @size == old @size + 1 and @has_nothing_after(event.at)
  claim @mentions(event.key) and @will_release(event.key) == not event.is_press
  claim every key: Key {
    if key != event.key { @agrees_on(key, old self) }
  }

  @slots[@size] = event
  @size += 1
}

// There are seldom more than three events to move, so a ring would gain nothing.
pub fn Backlog.remove(edit self, position: Size) {
  require position < @size
  claim @size == old @size - 1
  claim @events() == (old self).events().without(position)
  claim every at in 0..@size {
    @slots[at] == (old @slots)[if at < position { at } else { at + 1 }]
  }

  claim every key: Key {
    if (old self).last_of(key) != position { @agrees_on(key, old self) }
  }

  for at in position..@size - 1 { @slots[at] = @slots[at + 1] }
  @size -= 1
}

// Removes the press at the front. Among the first `count` events, it also removes the other presses
// of these keys, and any release that lies between two of one key's presses. Returns the keys whose
// presses it removed. What's left is as if each of them had been pressed once, before the backlog.
pub fn Backlog.swallow(edit self, keys: KeySet, count: Size) -> KeySet {
  require 0 < @size, count <= @size, @slots[0].is_press
  spec before = (old self).events()

  claim @events() == events_left(before, keys, count, 1)
  claim result == holding_keys(before, keys, count)
  claim @size < old @size and not result.is_empty()
  claim every time: Horizon {
    if (old self).has_nothing_after(time) { @has_nothing_after(time) }
  }

  claim every key: Key {
    if result.has(key) or @mentions(key) { (old self).mentions(key) }
  }

  // A key's final release is never swallowed.
  claim every key: Key {
    if (old self).will_release(key) { @will_release(key) }
  }

  var swallowed = KeySet()
  for at in reverse 1..count {
    invariant @size > 0 and @slots[0] == old @slots[0]
    invariant @events() == before[..at] + events_left(before, keys, count, at)
    invariant swallowed == keys_pressed(before, keys, count, at)
    invariant every time: Horizon {
      if (old self).has_nothing_after(time) { @has_nothing_after(time) }
    }

    invariant every key: Key {
      if (old self).will_release(key) {
        @will_release(key) and (@last_of(key) >= at or not swallowed.has(key))
      }
    }

    event = @slots[at]
    if event.is_press and keys.has(event.key) { swallowed.add(event.key) }
    if swallowed.has(event.key) { @remove(at) }
  }

  swallowed.add(@slots[0].key)
  @remove(0)
  swallowed
}

pub spec fn Backlog.has_nothing_after(self, time: Horizon) -> Bool {
  every at in 0..@size { @slots[at].at <= time }
}

pub spec fn Backlog.mentions(self, key: Key) -> Bool { @last_of(key) >= 0 }

// Whether a key's latest event is a release.
pub spec fn Backlog.will_release(self, key: Key) -> Bool {
  @mentions(key) and not @slots[@last_of(key)].is_press
}

pub spec fn Backlog.agrees_on(self, key: Key, other: Backlog) -> Bool {
  @mentions(key) == other.mentions(key) and @will_release(key) == other.will_release(key)
}

// The position of a key's latest event, or -1 if it has none.
pub spec fn Backlog.last_of(self, key: Key) -> Int { last_before(@slots, @size, key) }

spec fn last_before(events: [Event], end: Int, key: Key) -> Int {
  require 0 <= end <= events.size
  claim -1 <= result < end and (result == -1 or events[result].key == key)
  claim every at in result + 1..end { events[at].key != key }

  if end == 0 or events[end - 1].key == key { end - 1 } else { last_before(events, end - 1, key) }
}
