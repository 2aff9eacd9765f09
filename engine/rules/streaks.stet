// The rules on what counts as typing, and on the readings that a streak or a repeat rules out.

part of rules

// Only what's really typed counts. A turn is remembered just when it sends the computer a press of
// something other than a modifier, and then as the winner's keys, at the last press that it used
// up.
pub proof fn only_what_is_sent_counts_as_typing(
  state: State,
  next: State,
  keymap: Keymap,
  now: Horizon,
) {
  require state.after_turn(keymap, now) == next
  claim if has_typed_since(state.world.codes, next.world.codes) {
    winner_of(state, keymap, now) is some(reading)
      and next.last_typed is some(typed)
      and typed.keys == reading.keys
      and is_time_of_last_press(
        typed.at,
        state.waiting,
        reading.keys,
        events_used(state, keymap, now),
      )
  } else {
    next.last_typed == state.last_typed
  }

  only_the_winner_is_heard(state, next, keymap, now)
  if winner_of(state, keymap, now) is some(reading) {
    routine_types(state.world, reading.words, keys_of_winner(state, keymap, now))
    dating_press_is_last(state.waiting, reading.keys, events_used(state, keymap, now))
  }
}

// A reading that a streak or a repeat rules out never wins.
pub proof fn a_reading_that_is_too_soon_never_wins(state: State, keymap: Keymap, now: Horizon) {
  claim if winner_of(state, keymap, now) is some(reading) { not breaks_a_condition(state, reading) }

  if winner_of(state, keymap, now) is some(reading) and state.contest(keymap) is some(contest) {
    winner_began_alive(contest, state.waiting, now)
  }
}

// It holds nothing back, either. At every moment, the verdict is the one that its key would get
// from a binding without it.
pub proof fn a_reading_that_is_too_soon_holds_nothing_back(
  state: State,
  keymap: Keymap,
  now: Horizon,
  contest: Contest,
  at: Size,
  without: Binding,
) {
  require state.contest(keymap) == contest, at < contest.binding.readings.size
  require breaks_a_condition(state, contest.binding.readings[at])
  require without.readings == contest.binding.readings.without(at)
  claim contest.verdict(state.waiting, now)
    == renumbered(Contest { ..contest, binding: without }.verdict(state.waiting, now), at)

  a_too_soon_reading_changes_no_verdict(contest, state.waiting, now, at, without)
}

// Nothing else rules a reading out from the start, apart from a layer that covers its chord.
pub proof fn any_other_reading_starts(
  state: State,
  keymap: Keymap,
  contest: Contest,
  reading: Reading,
) {
  require state.contest(keymap) == contest
  claim contest.progress(reading, state.waiting[..1]).is_alive()
    == not (breaks_a_condition(state, reading) or reading.keys.has_any(contest.covered_keys))
}

spec fn has_typed_since(before: Codes, after: Codes) -> Bool {
  any at in before.sent.size..after.sent.size {
    after.sent[at] is :down(code) and not is_modifier_code(code)
  }
}

// Whether a time is that of a press which a winner uses up, and it uses up no later one.
spec fn is_time_of_last_press(time: Int, events: [Event], keys: KeySet, count: Int) -> Bool {
  require 0 < events.size, count <= events.size

  any at, event in events {
    event.at == time
      and event.is_press
      and (at == 0 or is_swallowed(events, keys, count, at))
      and every later in at + 1..events.size { not is_swallowed(events, keys, count, later) }
  }
}

// Whether any word of a reading objects to the oldest event, for coming so soon after typing.
spec fn breaks_a_condition(state: State, reading: Reading) -> Bool {
  any word in reading.words {
    match decode(word) {
      :not_in_streak(millis) => has_just_typed(state, millis)
      :not_on_repeat(millis) =>
        has_just_typed(state, millis) and state.last_typed?.keys == reading.keys
      else => false
    }
  }
}

// Whether the last key or chord that typed is dated less than this long before the oldest event. A
// press that came before that date counts as 0 ms after it.
spec fn has_just_typed(state: State, millis: Millis) -> Bool {
  state.last_typed is some(typed)
    and state.waiting.first() is some(press)
    and max(press.at, typed.at) < typed.at + millis
}

// The same verdict, once another reading has been put in at a position.
spec fn renumbered(verdict: Verdict, at: Size) -> Verdict {
  match verdict {
    :winner(winner) if at <= winner.reading < max_readings =>
      :winner(Winner { ..winner, reading: winner.reading + 1 })
    else => verdict
  }
}
