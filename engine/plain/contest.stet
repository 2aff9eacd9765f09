// Which reading of a key has to win, going by the events alone, for the proofs. It's never built.
//
// It keeps nothing from one call to the next. Each reading is run by itself, from the key's press,
// which is the first of the events.

import ../backlog { Event, Horizon, Time, backlog_capacity }
import ../bytecode { Millis, max_millis }
import ../hands { Hands }
import ../keymap { Binding, Keymap, Reading }
import ../keys { KeySet }
import ../layers { LayerHolders, Layers }
import ../race { Verdict, judge }
import ../streaks { Typed }
import ../thread { Thread }
import ./typing { is_too_soon }

pub spec data Contest {
  binding: Binding,
  covered_keys: KeySet,
  layer_holders: LayerHolders,
  hands: Hands,
  last_typed: Typed?,
  delay: Millis,
}

pub spec fn Contest.of(
  binding: Binding,
  keymap: Keymap,
  layers: Layers,
  last_typed: Typed?,
) -> Contest {
  Contest {
    binding,
    covered_keys: keymap.covered_keys(binding.layer, layers),
    layer_holders: layers.holders_of(binding.layer),
    hands: keymap.hands,
    last_typed,
    delay: keymap.delay,
  }
}

// The first verdict stands, whatever comes after it.
pub spec fn Contest.verdict(self, events: [Event], now: Horizon) -> Verdict {
  require 0 < events.size <= backlog_capacity
  decreases events.size
  claim if result is :winner(winner) {
    winner.reading < @binding.readings.size and winner.events_used <= events.size
  }

  if events.size > 1 {
    earlier = @verdict(events[..events.size - 1], events[events.size - 1].at)
    if earlier is not :undecided { return earlier }
  }

  judge(@fates(events, now))
}

// Where each reading stands, with the highest priority first.
pub spec fn Contest.fates(self, events: [Event], now: Horizon) -> [Thread] {
  require 0 < events.size <= backlog_capacity
  claim result.size == @binding.readings.size
  claim every thread in result { thread.events_used <= events.size }

  @binding.readings.map(reading => aged(@progress(reading, events), @clock(events, now)))
}

// At the deadline, or with a full backlog, every time limit is over.
pub spec fn Contest.clock(self, events: [Event], now: Horizon) -> Int {
  require 0 < events.size

  elapsed = now - events[0].at
  if elapsed >= @delay or events.size == backlog_capacity { max_millis } else { elapsed }
}

// Where a reading stands just after the last of the events.
pub spec fn Contest.progress(self, reading: Reading, events: [Event]) -> Thread {
  require 0 < events.size <= backlog_capacity
  decreases events.size
  claim result.events_used <= events.size

  if events.size == 1 {
    return forked(reading, @covered_keys, events[0].at, @last_typed)
  }

  earlier = events[..events.size - 1]
  last = events[events.size - 1]
  thread = aged(@progress(reading, earlier), last.at - events[0].at)
  same_hand = @hands.keys_on_hand_of(last.key)
  after_any_leaving(
    shown(thread, reading, last, keys_down_after(earlier), same_hand, events.size),
    @layer_holders_after(events),
  )
}

// The keys that still hold the readings' layer. One that was let go doesn't count, even if it's
// down again.
pub spec fn Contest.layer_holders_after(self, events: [Event]) -> LayerHolders {
  last = events.last() else return @layer_holders
  earlier = @layer_holders_after(events[..events.size - 1])
  if last.is_press { earlier } else { earlier.without(last.key) }
}

// A chord is out from the start if a higher layer covers any of its keys, and so is a reading that
// a streak or a repeat rules out.
pub spec fn forked(reading: Reading, covered_keys: KeySet, at: Time, last_typed: Typed?) -> Thread {
  if is_too_soon(reading, at, last_typed) { return Thread() }
  if reading.keys.has_any(covered_keys) { Thread() } else { Thread.start(reading.words) }
}

pub spec fn shown(
  thread: Thread,
  reading: Reading,
  event: Event,
  was_down: KeySet,
  same_hand: KeySet,
  count: Size,
) -> Thread {
  var next = thread
  next.observe(reading, event, was_down, same_hand, count)
  next
}

pub spec fn aged(thread: Thread, elapsed: Int) -> Thread {
  var older = thread
  older.pass_time(elapsed)
  older
}

pub spec fn after_any_leaving(thread: Thread, layer_holders: LayerHolders) -> Thread {
  if layer_holders.have_left() { after_leaving_layer(thread) } else { thread }
}

pub spec fn after_leaving_layer(thread: Thread) -> Thread {
  var next = thread
  next.leave_layer()
  next
}

// The keys whose latest event is a press.
pub spec fn keys_down_after(events: [Event]) -> KeySet {
  last = events.last() else return KeySet()
  earlier = keys_down_after(events[..events.size - 1])
  key = KeySet.only(last.key)
  if last.is_press { earlier.union(key) } else { earlier.difference(key) }
}
