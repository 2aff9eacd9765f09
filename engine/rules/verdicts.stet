// The rules on which of a key's readings wins, and when.

part of rules

// A reading that's ruled out after `count` events, with its key still undecided, never wins.
pub proof fn a_rejected_reading_never_wins(
  contest: Contest,
  events: [Event],
  now: Horizon,
  count: Int,
  reading: Size,
) {
  require 0 < count <= events.size <= backlog_capacity, reading < contest.binding.readings.size

  spec until = events.get(count)?.at else now

  require was_undecided_until(contest, events, count)
  require contest.fates(events[..count], until)[reading].stage is :ruled_out
  decreases events.size

  claim if contest.verdict(events, now) is :winner(winner) { winner.reading != reading }

  stays_out(contest, events, now, count, reading)
}

// If a key is still undecided at its deadline, the highest priority that has met its waits wins.
pub proof fn the_deadline_goes_to_the_highest_priority(
  contest: Contest,
  events: [Event],
  now: Horizon,
) {
  require 0 < events.size <= backlog_capacity, now - events[0].at >= contest.delay
  require was_undecided_until(contest, events, events.size)

  spec readings = contest.binding.readings

  claim match readings.find_where(reading => contest.progress(reading, events).stage is :finished) {
    some(best) => contest.verdict(events, now) is :winner(winner) and winner.reading == best
    none => contest.verdict(events, now) is :no_survivor
  }
}

// A reading that wins after `count` events, ahead of its deadline, is either the last one alive, or
// one that no typing could have gone on to rule out.
pub proof fn an_early_winner_could_not_have_lost(
  contest: Contest,
  events: [Event],
  now: Horizon,
  count: Int,
) {
  require 0 < count < events.size <= backlog_capacity
  require now <= events[count].at, now - events[0].at < contest.delay
  require was_undecided_until(contest, events, count)

  spec fates = contest.fates(events[..count], now)

  claim if contest.verdict(events[..count], now) is :winner(winner) {
    (every at, thread in fates { at == winner.reading or thread.stage is :ruled_out })
      or contest.progress(contest.binding.readings[winner.reading], events).stage is :finished
  }

  if contest.verdict(events[..count], now) is :winner(winner) {
    if fates[winner.reading].is_settled() {
      stays_settled(contest, contest.binding.readings[winner.reading], events, now, count)
    }
  }
}

// Before the deadline, a wait gets all of its time, unless 32 events are held back.
pub proof fn a_wait_is_not_cut_short(contest: Contest, events: [Event], now: Horizon, at: Size) {
  require 0 < events.size < promised_capacity, at < contest.binding.readings.size

  spec thread = contest.progress(contest.binding.readings[at], events)

  claim if thread.timer() is some(limit) and now - events[0].at < min(limit, contest.delay) {
    contest.fates(events, now)[at] == thread
  }
}

// Whether the key was still undecided when the last of the first `count` events came.
spec fn was_undecided_until(contest: Contest, events: [Event], count: Int) -> Bool {
  require 0 < count <= events.size <= backlog_capacity

  count == 1 or contest.verdict(events[..count - 1], events[count - 1].at) is :undecided
}
