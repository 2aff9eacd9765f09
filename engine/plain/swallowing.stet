// Which of the waiting events a winner uses up, for the proofs. It's never built.
//
// The winner belongs to `keys`, and waited through the first `count` events.

import ../backlog { Event }
import ../keys { Key, KeySet }

// Whether an event is a press of one of the winner's keys that it waited through, or a release that
// came before such a press of the same key.
pub spec fn is_swallowed(events: [Event], keys: KeySet, count: Int, at: Int) -> Bool {
  require 0 <= at < events.size, count <= events.size

  keys_pressed(events, keys, count, at).has(events[at].key)
}

// The events from `start` on that still have to take effect, in the order that they came.
pub spec fn events_left(events: [Event], keys: KeySet, count: Int, start: Int) -> [Event] {
  require 0 <= start <= events.size, count <= events.size
  decreases events.size - start
  claim result.size <= events.size - start

  if start >= count { return events[start..] }
  later = events_left(events, keys, count, start + 1)
  if is_swallowed(events, keys, count, start) { later } else { [events[start]] + later }
}

// The winner's keys that were pressed in `start..count`.
pub spec fn keys_pressed(events: [Event], keys: KeySet, count: Int, start: Int) -> KeySet {
  require 0 <= start, count <= events.size
  decreases count - start
  claim every key: Key {
    result.has(key)
      == (keys.has(key)
        and any at in start..count { events[at].is_press and events[at].key == key })
  }

  if start >= count { return KeySet() }
  later = keys_pressed(events, keys, count, start + 1)
  event = events[start]
  if event.is_press and keys.has(event.key) { later.union(KeySet.only(event.key)) } else { later }
}

// The keys that hold the winner's codes and layers.
pub spec fn holding_keys(events: [Event], keys: KeySet, count: Int) -> KeySet {
  require 0 < events.size, count <= events.size

  keys_pressed(events, keys, count, 1).union(KeySet.only(events[0].key))
}
