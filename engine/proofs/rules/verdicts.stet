// The lemmas behind rules/verdicts.stet.

part of rules

proof fn stays_out(contest: Contest, events: [Event], now: Horizon, count: Int, reading: Size) {
  require 0 < count <= events.size <= backlog_capacity, reading < contest.binding.readings.size

  spec until = events.get(count)?.at else now

  require was_undecided_until(contest, events, count)
  require contest.fates(events[..count], until)[reading].stage is :ruled_out
  decreases events.size

  claim match contest.verdict(events, now) {
    :winner(winner) => winner.reading != reading
    :undecided => contest.fates(events, now)[reading].stage is :ruled_out
    :no_survivor => true
  }

  if count < events.size {
    earlier = events[..events.size - 1]
    last = events[events.size - 1]
    stays_out(contest, earlier, last.at, count, reading)
    decided_by_deadline(contest, earlier, last.at)
    if contest.verdict(earlier, last.at) is :undecided {
      prove contest.progress(contest.binding.readings[reading], events).stage is :ruled_out
    }
  }
}

proof fn decided_by_deadline(contest: Contest, events: [Event], now: Horizon) {
  require 0 < events.size <= backlog_capacity
  claim if contest.verdict(events, now) is :undecided { contest.clock(events, now) < max_millis }
}

proof fn stays_settled(
  contest: Contest,
  reading: Reading,
  events: [Event],
  now: Horizon,
  count: Int,
) {
  require 0 < count < events.size <= backlog_capacity, now <= events[count].at
  require aged(contest.progress(reading, events[..count]), now - events[0].at).is_settled()
  decreases events.size
  claim contest.progress(reading, events).is_settled()

  earlier = events[..events.size - 1]
  if count < earlier.size {
    stays_settled(contest, reading, earlier, now, count)
  } else {
    prove earlier == events[..count]
  }
}
