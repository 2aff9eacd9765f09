// The lemmas behind rules/order.stet.

part of rules

proof fn others_are_left(events: [Event], keys: KeySet, count: Int, start: Int) {
  require 0 <= start <= events.size, count <= events.size
  decreases events.size - start
  claim of_other_keys(events_left(events, keys, count, start), keys)
    == of_other_keys(events[start..], keys)

  if start < count { others_are_left(events, keys, count, start + 1) }
}

proof fn all_are_left(events: [Event], keys: KeySet, count: Int, start: Int) {
  require 0 <= start <= events.size, count <= events.size
  require every at in start..count { not is_press_of(events[at], keys) }
  decreases events.size - start
  claim events_left(events, keys, count, start) == events[start..]

  if start < count { all_are_left(events, keys, count, start + 1) }
}

proof fn winner_awaited(contest: Contest, events: [Event], now: Horizon, at: Int) {
  require 0 < at < events.size <= backlog_capacity
  decreases events.size
  claim if contest.verdict(events, now) is :winner(winner) and at < winner.events_used {
    was_awaited(contest, contest.binding.readings[winner.reading], events, at)
  }

  earlier = events[..events.size - 1]
  prove earlier[..at] == events[..at]
  if at < earlier.size {
    winner_awaited(contest, earlier, events[events.size - 1].at, at)
  }

  if contest.verdict(events, now) is :winner(winner) {
    thread_awaited(contest, contest.binding.readings[winner.reading], events, at)
  }
}

// A thread that has finished was waiting up to the last event that it used.
proof fn thread_awaited(contest: Contest, reading: Reading, events: [Event], at: Int) {
  require 0 < at < events.size <= backlog_capacity
  decreases events.size

  spec thread = contest.progress(reading, events)

  claim if thread.stage is :waiting(_) or (thread.stage is :finished and at < thread.events_used) {
    was_awaited(contest, reading, events, at)
  }

  earlier = events[..events.size - 1]
  if at < earlier.size { thread_awaited(contest, reading, earlier, at) }
}

spec fn was_awaited(contest: Contest, reading: Reading, events: [Event], at: Int) -> Bool {
  require 0 < at < events.size <= backlog_capacity

  not is_press_of(events[at], reading.keys)
    or contest.progress(reading, events[..at]).stage is :waiting(:pressed_again)
}

proof fn waits_are_written(contest: Contest, reading: Reading, events: [Event]) {
  require 0 < events.size <= backlog_capacity
  decreases events.size
  claim if contest.progress(reading, events).stage is :waiting(:pressed_again) {
    waits_for_press(reading.words)
  }

  if events.size > 1 {
    waits_are_written(contest, reading, events[..events.size - 1])
  }
}

proof fn fallback_survives(contest: Contest, events: [Event], now: Horizon, fallback: Size) {
  require 0 < events.size <= backlog_capacity, fallback < contest.binding.readings.size

  spec reading = contest.binding.readings[fallback]

  require has_only_effects(reading.words), not reading.keys.has_any(contest.covered_keys)
  decreases events.size

  claim contest.progress(reading, events).is_settled()
  claim contest.verdict(events, now) is not :no_survivor

  if events.size > 1 {
    fallback_survives(contest, events[..events.size - 1], events[events.size - 1].at, fallback)
  }
}

spec fn joined(state: State, coming: [Event]) -> State {
  require state.waiting.size + coming.size <= backlog_capacity

  State { ..state, waiting: state.waiting + coming }
}

proof fn turns_are_made_up(
  state: State,
  keymap: Keymap,
  missed: Horizon,
  now: Horizon,
  coming: [Event],
) {
  require missed <= now, coming.size <= 1, every event in coming { event.at == now }
  require state.waiting.size + coming.size <= backlog_capacity
  decreases state.waiting.size

  spec ticked = state.after_turns(keymap, missed)

  claim ticked.waiting.size <= state.waiting.size
  claim joined(ticked, coming).after_turns(keymap, now)
    == joined(state, coming).after_turns(keymap, now)

  if state.after_turn(keymap, missed) is some(next) {
    turn_stands(state, next, keymap, missed, now, coming)
    turns_are_made_up(next, keymap, missed, now, coming)
  }
}

// A turn that could be taken at one time is the same at a later one, with another event behind it.
proof fn turn_stands(
  state: State,
  next: State,
  keymap: Keymap,
  now: Horizon,
  later: Horizon,
  coming: [Event],
) {
  require now <= later, coming.size <= 1, every event in coming { event.at == later }
  require state.waiting.size + coming.size <= backlog_capacity
  require state.after_turn(keymap, now) == next
  claim joined(state, coming).after_turn(keymap, later) == joined(next, coming)

  events = state.waiting
  if events[0].is_press and state.contest(keymap) is some(contest) {
    verdict_stands(contest, events, now, later)
    prove contest.verdict(events + coming, later) == contest.verdict(events, now)
    if contest.verdict(events, now) is :winner(winner) {
      keys = contest.binding.readings[winner.reading].keys
      later_events_are_left(events, coming, keys, winner.events_used, 1)
    }
  }
}

proof fn verdict_stands(contest: Contest, events: [Event], now: Horizon, later: Horizon) {
  require 0 < events.size <= backlog_capacity, now <= later
  require contest.verdict(events, now) is not :undecided
  claim contest.verdict(events, later) == contest.verdict(events, now)

  before = contest.fates(events, now)
  after = contest.fates(events, later)
  prove every at, thread in before { after[at] == aged(thread, contest.clock(events, later)) }
}

proof fn later_events_are_left(
  events: [Event],
  coming: [Event],
  keys: KeySet,
  count: Int,
  start: Int,
) {
  require 0 <= start <= events.size, count <= events.size
  decreases events.size - start
  claim keys_pressed(events + coming, keys, count, start)
    == keys_pressed(events, keys, count, start)
  claim events_left(events + coming, keys, count, start)
    == events_left(events, keys, count, start) + coming

  if start < count {
    later_events_are_left(events, coming, keys, count, start + 1)
  }
}
