// The lemmas behind rules/streaks.stet.

part of rules

proof fn routine_types(world: World, words: [Word], keys: KeySet) {
  decreases words.size
  claim has_typed_since(world.codes, world.after_routine(words, keys).codes) == types(words)

  if words.size > 0 {
    earlier = words[..words.size - 1]
    routine_types(world, earlier, keys)
    routine_sends(world, earlier, keys)
  }
}

proof fn dating_press_is_last(events: [Event], keys: KeySet, count: Int) {
  require 0 < events.size, count <= events.size, events[0].is_press

  spec at = dating_press(events, keys, count)

  claim is_time_of_last_press(events[at].at, events, keys, count)
}

proof fn never_starts(contest: Contest, reading: Reading, events: [Event]) {
  require 0 < events.size <= backlog_capacity
  decreases events.size
  claim if is_too_soon(reading, events[0].at, contest.last_typed) {
    contest.progress(reading, events).stage is :ruled_out
  }

  if events.size > 1 { never_starts(contest, reading, events[..events.size - 1]) }
}

proof fn winner_began_alive(contest: Contest, events: [Event], now: Horizon) {
  require 0 < events.size <= backlog_capacity
  decreases events.size
  claim if contest.verdict(events, now) is :winner(winner) {
    not is_too_soon(contest.binding.readings[winner.reading], events[0].at, contest.last_typed)
  }

  if events.size > 1 {
    winner_began_alive(contest, events[..events.size - 1], events[events.size - 1].at)
  }

  if contest.verdict(events, now) is :winner(winner) {
    never_starts(contest, contest.binding.readings[winner.reading], events)
  }
}

proof fn a_too_soon_reading_changes_no_verdict(
  contest: Contest,
  events: [Event],
  now: Horizon,
  at: Size,
  without: Binding,
) {
  require 0 < events.size <= backlog_capacity, at < contest.binding.readings.size
  require is_too_soon(contest.binding.readings[at], events[0].at, contest.last_typed)
  require without.readings == contest.binding.readings.without(at)
  decreases events.size

  spec other = Contest { ..contest, binding: without }

  claim contest.verdict(events, now) == renumbered(other.verdict(events, now), at)

  if events.size > 1 {
    a_too_soon_reading_changes_no_verdict(
      contest,
      events[..events.size - 1],
      events[events.size - 1].at,
      at,
      without,
    )
  }

  never_starts(contest, contest.binding.readings[at], events)
  judge_skips(contest.fates(events, now), other.fates(events, now), at)
}

proof fn judge_skips(threads: [Thread], others: [Thread], at: Size) {
  require at < threads.size <= max_readings, threads[at].stage is :ruled_out
  require others == threads.without(at)
  claim judge(threads) == renumbered(judge(others), at)
}
