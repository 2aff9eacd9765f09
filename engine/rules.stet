// The harms that must never happen, for the proofs.
//
// Each call of a machine is proved to do what plain/ says, and these rules are proved of plain/. So
// a mistake that the code shares with its plain version is still refused here. A call has one or
// two stages:
// - Every call first takes turns. Most of these rules are about any one turn, or one key's contest.
// - A release then frees some codes early, which has a rule of its own in rules/codes.stet.
// - A change of keymap then ends the holds on layers, which `Machine.change_keymap` claims itself.
//
// The rules are in rules/, by subject, and each file's lemmas are in proofs/rules/. This file has
// the terms that they share.

part rules/codes, proofs/rules/codes
part rules/layers, proofs/rules/layers
part rules/verdicts, proofs/rules/verdicts
part rules/order, proofs/rules/order
part rules/streaks, proofs/rules/streaks
part rules/ready_made, proofs/rules/ready_made

import ../readings { home_row, tap_hold }
import ./backlog { Event, Horizon, backlog_capacity }
import ./bytecode { Code, Effect, Layer, Millis, Word, decode, max_millis }
import ./computer { Keystroke }
import ./keymap { Binding, Keymap, Reading, max_readings }
import ./keys { Key, KeySet }
import ./layers { Layers }
import ./output { Reach }
import ./plain/contest { Contest, aged, keys_down_after, shown }
import ./plain/effects { Codes, World }
import ./plain/swallowing { events_left, holding_keys, is_swallowed, keys_pressed }
import ./plain/turns { State }
import ./plain/typing { dating_press, is_too_soon, types }
import ./race { Verdict, Winner, judge }
import ./routine { Routine }
import ./thread { Thread }

// The reading that wins this turn, if the oldest event is a press and one does.
spec fn winner_of(state: State, keymap: Keymap, now: Horizon) -> Reading? {
  if not (try state.waiting.first()).is_press { return none }
  contest = try state.contest(keymap)
  :winner(winner) = contest.verdict(state.waiting, now) else return none
  contest.binding.readings[winner.reading]
}

// How many events this turn's winner waited through.
spec fn events_used(state: State, keymap: Keymap, now: Horizon) -> Int {
  claim 0 <= result <= state.waiting.size

  contest = state.contest(keymap) else return 0
  if contest.verdict(state.waiting, now) is :winner(winner) { winner.events_used } else { 0 }
}

// The key whose release takes effect this turn, if the oldest event is one.
spec fn key_let_go(state: State) -> Key? {
  first = try state.waiting.first()
  if first.is_press { none } else { first.key }
}

spec fn has_effect(words: [Word], effect: Effect) -> Bool {
  any word in words { decode(word) == :effect(effect) }
}

spec fn has_only_effects(words: [Word]) -> Bool {
  every word in words { decode(word) is :effect(_) }
}

// The eight modifiers. It's written out here, and not taken from the code or from plain/, so that a
// slip in their range breaks a rule.
spec fn is_modifier_code(code: Code) -> Bool { 0xe0 <= code <= 0xe7 }

// README.md says that a deadline only comes early when this many events are held back. It isn't
// `backlog_capacity`, so that a smaller backlog breaks the rules that rest on that.
const promised_capacity = 32
