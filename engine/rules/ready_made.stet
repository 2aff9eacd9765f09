// The rules on the home-row and tap-preferred keys in readings.stet.

part of rules

// In a streak or on a repeat, no reading of a home-row key but its tap can win. A chord's readings
// begin with a `prefix`, which waits for the rest of its keys.
pub proof fn a_home_row_key_is_never_its_hold_too_soon(
  state: State,
  keymap: Keymap,
  now: Horizon,
  home: HomeRow,
  prefix: [Word],
  at: Size,
) {
  spec routines = home_row(home.tap, home.hold, home.term, home.streak, home.repeat)

  require at < routines.size

  claim if winner_of(state, keymap, now) is some(reading)
      and reading.words == prefix + routines[at].words
      and home.is_too_soon(state, reading.keys) {
    routines[at].words == home.tap.words
  }

  prove home.has_shape(routines)
  a_reading_that_is_too_soon_never_wins(state, keymap, now)
}

// Its tap then wins at once, if that has no conditions and the key is in no chord.
pub proof fn a_home_row_key_is_its_tap_at_once(
  state: State,
  keymap: Keymap,
  now: Horizon,
  contest: Contest,
  home: HomeRow,
) {
  require state.contest(keymap) == contest, state.waiting[0].is_press

  spec keys = KeySet.only(state.waiting[0].key)
  spec readings = contest.binding.readings
  spec routines = home_row(home.tap, home.hold, home.term, home.streak, home.repeat)

  require home.is_too_soon(state, keys), has_only_effects(home.tap.words)
  require readings.size == routines.size
  require every at, reading in readings {
    reading.keys == keys and reading.words == routines[at].words
  }

  claim winner_of(state, keymap, now) is some(reading) and reading.words == home.tap.words

  prove home.has_shape(routines)

  // Both of the hold's readings are out from the start.
  prove every at in 0..2 {
    is_too_soon(readings[at], state.waiting[0].at, contest.last_typed)
  }

  prove not readings[2].keys.has_any(contest.covered_keys)
  fallback_wins(contest, state.waiting, now, 2)
}

// Before its term, no reading of a tap-preferred key but its tap can win, whatever that tap's
// conditions and the key's other readings are, unless 32 events are held back. A change of keymap
// moves `now` past the term. A chord's readings begin with a `prefix`.
pub proof fn a_tap_preferred_key_is_never_its_hold_early(
  contest: Contest,
  events: [Event],
  now: Horizon,
  tap: Routine,
  hold: Routine,
  term: Millis,
  prefix: [Word],
  start: Size,
) {
  require 0 < events.size < promised_capacity, every event in events { event.at <= now }
  require now - events[0].at < term <= contest.delay, has_only_effects(hold.words)

  spec routines = tap_hold(tap, hold, term, :tap_preferred)
  spec readings = contest.binding.readings

  require start + routines.size <= readings.size
  require every at, routine in routines {
    readings[start + at].keys == readings[start].keys
      and readings[start + at].words == prefix + routine.words
  }

  claim every at, routine in routines {
    if contest.verdict(events, now) is :winner(winner) and winner.reading == start + at {
      routine.words == tap.words
    }
  }

  // The hold's reading is there twice.
  prove readings[start + 1].words == readings[start].words
  twins_wait_to_settle(contest, events, now, start, prefix.size, term)
}

// What `home_row` is given.
pub spec data HomeRow { tap: Routine, hold: Routine, term: Millis, streak: Millis, repeat: Millis }

spec fn HomeRow.is_too_soon(self, state: State, keys: KeySet) -> Bool {
  has_just_typed(state, @streak)
    or (has_just_typed(state, @repeat) and state.last_typed?.keys == keys)
}
