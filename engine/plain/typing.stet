// What counts as typing, and which readings it rules out, for the proofs. It's never built.

import ../backlog { Event, Time }
import ../bytecode { Code, Word, decode }
import ../keymap { Reading }
import ../keys { KeySet }
import ../streaks { Typed }

// The eight modifiers. If this called the code's `is_modifier`, a slip would be in both.
pub spec fn is_modifier_code(code: Code) -> Bool { 0xe0 <= code <= 0xe7 }

// Whether a routine presses any code other than a modifier.
pub spec fn types(words: [Word]) -> Bool {
  any word in words {
    decode(word) is :effect(:press(code)) and not is_modifier_code(code)
  }
}

// Where a winner that waited through `count` events is dated: at the last press of its keys among
// them, or else at the first event.
pub spec fn dating_press(events: [Event], keys: KeySet, count: Int) -> Int {
  require 0 < events.size, count <= events.size
  decreases count
  claim result == 0
    or (0 < result < count and events[result].is_press and keys.has(events[result].key))
  claim every at in result + 1..count { not (events[at].is_press and keys.has(events[at].key)) }

  if count <= 1 { return 0 }
  last = events[count - 1]
  if last.is_press and keys.has(last.key) {
    count - 1
  } else {
    dating_press(events, keys, count - 1)
  }
}

// Whether a streak or a repeat rules a reading out, for a press at this time.
pub spec fn is_too_soon(reading: Reading, at: Time, last_typed: Typed?) -> Bool {
  typed = last_typed else return false
  gap = if at < typed.at { 0 } else { at - typed.at }
  has_streak_over(reading.words, gap)
    or (typed.keys == reading.keys and has_repeat_over(reading.words, gap))
}

pub spec fn has_streak_over(words: [Word], gap: Int) -> Bool {
  any word in words { decode(word) is :not_in_streak(millis) and gap < millis }
}

pub spec fn has_repeat_over(words: [Word], gap: Int) -> Bool {
  any word in words { decode(word) is :not_on_repeat(millis) and gap < millis }
}
