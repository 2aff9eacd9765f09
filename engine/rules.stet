// The harms that must never happen, for the proofs.
//
// Each call of a machine is proved to do what plain/ says, and these rules are proved of plain/. So
// a mistake that the code shares with its plain version is still refused here. A call has up to
// three parts:
// - Every call takes turns. Most of these rules are about any one turn, or one key's contest.
// - A release then frees some codes early, which has a rule of its own here.
// - A change of keymap then ends the holds on layers, which `Machine.change_keymap` claims itself.

part rules/codes, proofs/rules/codes
part rules/layers, proofs/rules/layers
part rules/verdicts, proofs/rules/verdicts
part rules/order, proofs/rules/order
part rules/streaks, proofs/rules/streaks
part proofs/rules

import ../readings { home_row, tap_hold }
import ./backlog { Event, Horizon, backlog_capacity }
import ./bytecode { Code, Effect, Layer, Millis, Word, decode, max_millis }
import ./computer { Keystroke }
import ./keymap { Binding, Keymap, Reading, max_readings }
import ./keys { Key, KeySet }
import ./layers { Layers }
import ./output { Reach }
import ./plain/contest { Contest, aged, keys_down_after, shown }
import ./plain/effects { Codes, World }
import ./plain/swallowing { events_left, holding_keys, is_swallowed, keys_pressed }
import ./plain/turns { State }
import ./plain/typing { dating_press, is_too_soon, types }
import ./race { Verdict, Winner, judge }
import ./routine { Routine }
import ./thread { Thread }

// In a streak or on a repeat, no reading of a home-row key but its tap can win. A chord's readings
// begin with a `prefix`, which waits for the rest of its keys.
pub proof fn a_home_row_key_is_never_its_hold_too_soon(
  state: State,
  keymap: Keymap,
  now: Horizon,
  home: HomeRow,
  prefix: [Word],
  at: Size,
) {
  spec routines = home_row(home.tap, home.hold, home.term, home.streak, home.repeat)

  require at < routines.size

  claim if winner_of(state, keymap, now) is some(reading)
      and reading.words == prefix + routines[at].words
      and home.is_too_soon(state, reading.keys) {
    routines[at].words == home.tap.words
  }

  prove home.has_shape(routines)
  a_reading_that_is_too_soon_never_wins(state, keymap, now)
}

// Its tap then wins at once, if that has no conditions and the key is in no chord.
pub proof fn a_home_row_key_is_its_tap_at_once(
  state: State,
  keymap: Keymap,
  now: Horizon,
  contest: Contest,
  home: HomeRow,
) {
  require state.contest(keymap) == contest, state.waiting[0].is_press

  spec keys = KeySet.only(state.waiting[0].key)
  spec readings = contest.binding.readings
  spec routines = home_row(home.tap, home.hold, home.term, home.streak, home.repeat)

  require home.is_too_soon(state, keys), has_only_effects(home.tap.words)
  require readings.size == routines.size
  require every at, reading in readings {
    reading.keys == keys and reading.words == routines[at].words
  }

  claim winner_of(state, keymap, now) is some(reading) and reading.words == home.tap.words

  prove home.has_shape(routines)

  // Both of the hold's readings are out from the start.
  prove every at in 0..2 {
    is_too_soon(readings[at], state.waiting[0].at, contest.last_typed)
  }

  prove not readings[2].keys.has_any(contest.covered_keys)
  fallback_wins(contest, state.waiting, now, 2)
}

// Before its term, no reading of a tap-preferred key but its tap can win, whatever that tap's
// conditions and the key's other readings are, unless 32 events are held back. A change of keymap
// moves `now` past the term. A chord's readings begin with a `prefix`.
pub proof fn a_tap_preferred_key_is_never_its_hold_early(
  contest: Contest,
  events: [Event],
  now: Horizon,
  tap: Routine,
  hold: Routine,
  term: Millis,
  prefix: [Word],
  start: Size,
) {
  require 0 < events.size < promised_capacity, every event in events { event.at <= now }
  require now - events[0].at < term <= contest.delay, has_only_effects(hold.words)

  spec routines = tap_hold(tap, hold, term, :tap_preferred)
  spec readings = contest.binding.readings

  require start + routines.size <= readings.size
  require every at, routine in routines {
    readings[start + at].keys == readings[start].keys
      and readings[start + at].words == prefix + routine.words
  }

  claim every at, routine in routines {
    if contest.verdict(events, now) is :winner(winner) and winner.reading == start + at {
      routine.words == tap.words
    }
  }

  // The hold's reading is there twice.
  prove readings[start + 1].words == readings[start].words
  twins_wait_to_settle(contest, events, now, start, prefix.size, term)
}

// What `home_row` is given.
pub spec data HomeRow { tap: Routine, hold: Routine, term: Millis, streak: Millis, repeat: Millis }

spec fn HomeRow.is_too_soon(self, state: State, keys: KeySet) -> Bool {
  has_just_typed(state, @streak)
    or (has_just_typed(state, @repeat) and state.last_typed?.keys == keys)
}

// The reading that wins this turn, if the oldest event is a press and one does.
spec fn winner_of(state: State, keymap: Keymap, now: Horizon) -> Reading? {
  if not (try state.waiting.first()).is_press { return none }
  contest = try state.contest(keymap)
  :winner(winner) = contest.verdict(state.waiting, now) else return none
  contest.binding.readings[winner.reading]
}

// How many events this turn's winner waited through.
spec fn events_used(state: State, keymap: Keymap, now: Horizon) -> Int {
  claim 0 <= result <= state.waiting.size

  contest = state.contest(keymap) else return 0
  if contest.verdict(state.waiting, now) is :winner(winner) { winner.events_used } else { 0 }
}

// The key whose release takes effect this turn, if the oldest event is one.
spec fn key_let_go(state: State) -> Key? {
  first = try state.waiting.first()
  if first.is_press { none } else { first.key }
}

spec fn has_effect(words: [Word], effect: Effect) -> Bool {
  any word in words { decode(word) == :effect(effect) }
}

spec fn has_only_effects(words: [Word]) -> Bool {
  every word in words { decode(word) is :effect(_) }
}

// The eight modifiers. It's written out here, and not taken from the code or from plain/, so that a
// slip in their range breaks a rule.
spec fn is_modifier_code(code: Code) -> Bool { 0xe0 <= code <= 0xe7 }

// README.md says that a deadline only comes early when this many events are held back. It isn't
// `backlog_capacity`, so that a smaller backlog breaks the rules that rest on that.
const promised_capacity = 32
