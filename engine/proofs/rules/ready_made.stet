// The lemmas behind rules/ready_made.stet.

part of rules

spec fn HomeRow.has_shape(self, routines: [Routine]) -> Bool {
  routines.size == 3 and routines[2].words == @tap.words and every at in 0..2 {
    routines[at].words.size >= 2
      and decode(routines[at].words[0]) == :not_in_streak(@streak)
      and decode(routines[at].words[1]) == :not_on_repeat(@repeat)
  }
}

// A reading with no conditions wins at once, if all that outrank it come too soon.
proof fn fallback_wins(contest: Contest, events: [Event], now: Horizon, fallback: Size) {
  require 0 < events.size <= backlog_capacity, fallback < contest.binding.readings.size

  spec readings = contest.binding.readings

  require has_only_effects(readings[fallback].words),
    not readings[fallback].keys.has_any(contest.covered_keys)
  require every at in 0..fallback { is_too_soon(readings[at], events[0].at, contest.last_typed) }
  decreases events.size

  claim contest.verdict(events, now) is :winner(winner) and winner.reading == fallback

  if events.size > 1 {
    fallback_wins(contest, events[..events.size - 1], events[events.size - 1].at, fallback)
  } else {
    fates = contest.fates(events, now)
    prove every at in 0..fallback { fates[at].stage is :ruled_out }
  }
}

// Whether a routine ends, from a position on, with an `unless` that lapses at `term`, and effects.
spec fn ends_with_timed_unless(words: [Word], ending: Int, term: Millis) -> Bool {
  0 <= ending <= words.size - 2
    and decode(words[ending]) == :unless(:let_go)
    and decode(words[ending + 1]) == :settle_after(term)
    and every at in ending + 2..words.size { decode(words[at]) is :effect(_) }
}

// Whether a thread of such a routine is short of that ending, or can still be ruled out until
// `term`.
spec fn is_in_doubt(thread: Thread, ending: Int, term: Millis) -> Bool {
  match thread.stage {
    :waiting(_) => thread.next_word <= ending
    :finished => thread.timer() == term
    :ruled_out => true
  }
}

proof fn stays_in_doubt(
  contest: Contest,
  reading: Reading,
  events: [Event],
  ending: Int,
  term: Millis,
) {
  require 0 < events.size <= backlog_capacity, ends_with_timed_unless(reading.words, ending, term)
  require every event in events { event.at - events[0].at < term }
  decreases events.size
  claim is_in_doubt(contest.progress(reading, events), ending, term)

  if events.size > 1 {
    earlier = events[..events.size - 1]
    last = events[events.size - 1]
    stays_in_doubt(contest, reading, earlier, ending, term)
    thread = aged(contest.progress(reading, earlier), last.at - events[0].at)
    same_hand = contest.hands.keys_on_hand_of(last.key)
    prove is_in_doubt(thread, ending, term)
    next = shown(thread, reading, last, keys_down_after(earlier), same_hand, events.size)
    prove is_in_doubt(next, ending, term)
  }
}

// Neither of two such readings that are alike wins before then, since it's never the only one left.
proof fn twins_wait_to_settle(
  contest: Contest,
  events: [Event],
  now: Horizon,
  first: Size,
  ending: Int,
  term: Millis,
) {
  require 0 < events.size < backlog_capacity, every event in events { event.at <= now }
  require now - events[0].at < term <= contest.delay, first + 1 < contest.binding.readings.size

  spec reading = contest.binding.readings[first]
  spec twin = contest.binding.readings[first + 1]

  require twin.keys == reading.keys, twin.words == reading.words
  require ends_with_timed_unless(reading.words, ending, term)
  decreases events.size

  claim contest.progress(twin, events) == contest.progress(reading, events)
  claim every until: Horizon {
    if until <= now and contest.verdict(events, until) is :winner(winner) {
      winner.reading != first and winner.reading != first + 1
    }
  }

  stays_in_doubt(contest, reading, events, ending, term)
  if events.size > 1 {
    twins_wait_to_settle(contest, events[..events.size - 1], now, first, ending, term)
  }
}
