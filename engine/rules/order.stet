// The rules that events take effect in order, that none is lost, and that a tick may be late.

part of rules

// A turn uses up the oldest event, and the rest keep their order. Only a winner that waits for a
// further press, as a chord or a double tap does, uses up more, and those are of its own keys.
pub proof fn no_event_is_lost(state: State, next: State, keymap: Keymap, now: Horizon) {
  require state.after_turn(keymap, now) == next
  claim state.waiting.size > 0
  claim if winner_of(state, keymap, now) is some(reading) and waits_for_press(reading.words) {
    of_other_keys(next.waiting, reading.keys) == of_other_keys(state.waiting[1..], reading.keys)
  } else {
    next.waiting == state.waiting[1..]
  }

  if winner_of(state, keymap, now) is some(reading) {
    used = events_used(state, keymap, now)
    others_are_left(state.waiting, reading.keys, used, 1)
    if not waits_for_press(reading.words) {
      prove every at in 1..used { not is_press_of(state.waiting[at], reading.keys) } by {
        a_swallowed_press_was_awaited(state, keymap, now, at)
      }

      all_are_left(state.waiting, reading.keys, used, 1)
    }
  }
}

// Each further press that a winner uses up came while it was waiting for one.
pub proof fn a_swallowed_press_was_awaited(state: State, keymap: Keymap, now: Horizon, at: Int) {
  require 0 < at < events_used(state, keymap, now)
  claim if winner_of(state, keymap, now) is some(reading)
      and is_press_of(state.waiting[at], reading.keys) {
    waits_for_press(reading.words)
      and state.contest(keymap) is some(contest)
      and contest.progress(reading, state.waiting[..at]).stage is :waiting(:pressed_again)
  }

  if state.contest(keymap) is some(contest) { winner_awaited(contest, state.waiting, now, at) }
  if state.contest(keymap) is some(contest) and winner_of(state, keymap, now) is some(reading) {
    waits_are_written(contest, reading, state.waiting[..at])
  }
}

// A press always has a winner if one of its key's own readings has no conditions, however late its
// turn comes and however full the backlog is.
pub proof fn a_fallback_is_never_dropped(
  state: State,
  next: State,
  keymap: Keymap,
  now: Horizon,
  fallback: Size,
) {
  require state.after_turn(keymap, now) == next, state.waiting.size > 0, state.waiting[0].is_press
  claim if state.contest(keymap) is some(contest)
      and contest.binding.readings.get(fallback) is some(reading)
      and reading.keys == KeySet.only(state.waiting[0].key)
      and has_only_effects(reading.words) {
    winner_of(state, keymap, now) is not none
  } by {
    if state.contest(keymap) is some(contest) {
      fallback_survives(contest, state.waiting, now, fallback)
    }
  }
}

// Leaving out a tick changes nothing by the end of the next call, whether that brings an event or
// not. So a late tick changes when keystrokes are sent, but not which, or their order.
pub proof fn a_missed_tick_is_made_up(
  state: State,
  keymap: Keymap,
  missed: Horizon,
  now: Horizon,
  coming: Event?,
) {
  require missed <= now, if coming is some(event) { event.at == now }
  require state.waiting.size < backlog_capacity

  spec ticked = state.after_call(keymap, none, missed)

  claim ticked.waiting.size <= state.waiting.size
  claim ticked.after_call(keymap, coming, now) == state.after_call(keymap, coming, now)

  turns_are_made_up(state, keymap, missed, now, if coming is some(event) { [event] } else { [] })
}

spec fn waits_for_press(words: [Word]) -> Bool {
  any word in words { decode(word) is :wait_for(:pressed_again, _) }
}

spec fn is_press_of(event: Event, keys: KeySet) -> Bool { event.is_press and keys.has(event.key) }

spec fn of_other_keys(events: [Event], keys: KeySet) -> [Event] {
  events.filter(event => not keys.has(event.key))
}
