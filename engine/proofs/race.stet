// Shows that a race, which is run a piece at a time, gives the verdict in plain/contest.stet.

part of race

// Whether the race had no verdict before the last event that it saw, and each thread stands where
// its reading would by itself, once it's told the time.
pub spec fn Race.follows(self, contest: Contest, events: [Event], now: Horizon) -> Bool {
  opaque

  readings = contest.binding.readings
  if not (0 < @events_seen <= events.size <= backlog_capacity) { return false }
  seen = events[..@events_seen]
  elapsed = @until(events, now) - events[0].at
  @thread_count == readings.size
    and @keys_down == keys_down_after(seen)
    and @layer_holders == contest.layer_holders_after(seen)
    and was_undecided(contest, seen)
    and every at, reading in readings {
      aged(@threads[at], elapsed) == aged(contest.progress(reading, seen), elapsed)
    }
}

// The time of the next event that the race will see, or else the present.
spec fn Race.until(self, events: [Event], now: Horizon) -> Horizon {
  events.get(@events_seen)?.at else now
}

spec fn was_undecided(contest: Contest, seen: [Event]) -> Bool {
  require 0 < seen.size <= backlog_capacity

  seen.size == 1 or contest.verdict(seen[..seen.size - 1], seen[seen.size - 1].at) is :undecided
}

pub spec fn Race.is_forked(
  self,
  press: Event,
  binding: Binding,
  covered_keys: KeySet,
  layer_holders: LayerHolders,
  last_typed: Typed?,
) -> Bool {
  @thread_count == binding.readings.size
    and @events_seen == 1
    and @keys_down == KeySet.only(press.key)
    and @layer_holders == layer_holders
    and every at, reading in binding.readings {
      @threads[at] == forked(reading, covered_keys, press.at, last_typed)
    }
}

spec fn Race.is_after_time(self, earlier: Race, elapsed: Int) -> Bool {
  self == Race { ..earlier, threads: @threads }
    and every at in 0..@thread_count { @threads[at] == aged(earlier.threads[at], elapsed) }
}

spec fn Race.is_after_event(
  self,
  earlier: Race,
  binding: Binding,
  hands: Hands,
  event: Event,
) -> Bool {
  key = KeySet.only(event.key)
  was_down = earlier.keys_down
  same_hand = hands.keys_on_hand_of(event.key)
  @events_seen == earlier.events_seen + 1
    and @thread_count == earlier.thread_count
    and @keys_down == (if event.is_press { was_down.union(key) } else { was_down.difference(key) })
    and @layer_holders
      == (if event.is_press {
        earlier.layer_holders
      } else {
        earlier.layer_holders.without(event.key)
      })
    and every at, reading in binding.readings {
      @threads[at] == after_any_leaving(
        shown(earlier.threads[at], reading, event, was_down, same_hand, @events_seen),
        @layer_holders,
      )
    }
}

// A new race follows its contest.
pub proof fn starts(race: Race, contest: Contest, events: [Event], now: Horizon) {
  require 0 < events.size <= backlog_capacity and events[0].is_press
  require race.is_forked(
    events[0],
    contest.binding,
    contest.covered_keys,
    contest.layer_holders,
    contest.last_typed,
  )
  claim race.follows(contest, events, now)
}

// A race goes on following its contest when another event joins the backlog.
pub proof fn a_race_follows_a_longer_backlog(
  race: Race,
  contest: Contest,
  events: [Event],
  event: Event,
) {
  require race.follows(contest, events, event.at), events.size < backlog_capacity
  claim race.follows(contest, events + [event], event.at)
}

// An undecided race stays that way until an event comes, or one of its timers ends.
pub proof fn stays_undecided(
  race: Race,
  contest: Contest,
  events: [Event],
  now: Horizon,
  later: Horizon,
) {
  require race.follows(contest, events, now), race.events_seen == events.size, now <= later
  require events.size < backlog_capacity, contest.verdict(events, now) is :undecided
  require later - events[0].at < contest.delay, race.is_up_to(later - events[0].at)
  claim contest.verdict(events, later) is :undecided

  prove contest.fates(events, now) == race.threads[..race.thread_count]
}

proof fn judged(earlier: Race, race: Race, contest: Contest, events: [Event], now: Horizon) {
  require earlier.follows(contest, events, now), events[0].at <= earlier.until(events, now)

  spec seen = events[..earlier.events_seen]
  spec until = earlier.until(events, now)
  spec verdict = judge(race.threads[..race.thread_count])

  require race.is_after_time(earlier, contest.clock(seen, until))

  claim verdict == contest.verdict(seen, until)
  claim if verdict is not :undecided { verdict == contest.verdict(events, now) }
  claim if contest.clock(seen, until) == until - events[0].at { race.follows(contest, events, now) }
}

proof fn showed(earlier: Race, race: Race, contest: Contest, events: [Event], now: Horizon) {
  require earlier.follows(contest, events, now), earlier.events_seen < events.size

  spec seen = events[..earlier.events_seen]
  spec event = events[earlier.events_seen]

  require earlier.is_up_to(event.at - events[0].at)
  require contest.verdict(seen, event.at) is :undecided
  require race.is_after_event(earlier, contest.binding, contest.hands, event)

  claim race.follows(contest, events, now)
}
