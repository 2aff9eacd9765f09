// Looks back at what was typed just before a press.

must not panic

import ./backlog { Time }
import ./bytecode { Millis, Word, decode, is_modifier }
import ./keys { KeySet }
import ./plain/typing { has_streak_over, has_repeat_over, types }

// A key or a chord that typed, and the time of the last press that went into it.
pub data Typed { keys: KeySet, at: Time }

// What a routine has to do with streaks: the longest time that it gives for each condition, and
// whether it types. It's worked out when it's bound, so that no press has to search a long routine.
pub data StreakSummary { streak_time: Millis = 0, repeat_time: Millis = 0, is_typing: Bool = false }

pub fn StreakSummary.of(words: [Word]) -> StreakSummary {
  claim terminates
  claim result.describes(words)

  var summary = StreakSummary {}
  for word in words {
    match decode(word) {
      :not_in_streak(millis) => summary.streak_time = max(summary.streak_time, millis)
      :not_on_repeat(millis) => summary.repeat_time = max(summary.repeat_time, millis)
      :effect(:press(code)) => if not is_modifier(code) { summary.is_typing = true }
      :effect(_) | :unless(_) | :settle_after(_) | :wait_for(_, _) => {}
    }
  }

  summary
}

// Whether the routine is ruled out from the start, for these keys and a press at this time. A
// press that came in the middle of a double tap is before its date, and counts as coming just then.
pub fn StreakSummary.rules_out(self, keys: KeySet, at: Time, last_typed: Typed?) -> Bool {
  typed = last_typed else return false
  gap = max(at - typed.at, 0)
  gap < @streak_time or (gap < @repeat_time and typed.keys == keys)
}

pub spec fn StreakSummary.describes(self, words: [Word]) -> Bool {
  @is_typing == types(words) and every gap: Millis {
    (gap < @streak_time) == has_streak_over(words, gap)
      and (gap < @repeat_time) == has_repeat_over(words, gap)
  }
}
