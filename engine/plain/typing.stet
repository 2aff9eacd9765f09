// What counts as typing, and which readings it rules out, for the proofs. It's never built.

import ../backlog { Time }
import ../bytecode { Word, decode }
import ../keymap { Reading }
import ../streaks { Typed }

// Whether a routine presses any code other than a modifier.
pub spec fn types(words: [Word]) -> Bool {
  any word in words {
    decode(word) is :effect(:press(code)) and (code < 0xe0 or code > 0xe7)
  }
}

// Whether a streak or a repeat rules a reading out, for a press at this time.
pub spec fn is_too_soon(reading: Reading, at: Time, last_typed: Typed?) -> Bool {
  typed = last_typed else return false
  typed.at <= at
    and (has_streak_over(reading.words, at - typed.at)
      or (typed.keys == reading.keys and has_repeat_over(reading.words, at - typed.at)))
}

pub spec fn has_streak_over(words: [Word], gap: Int) -> Bool {
  any word in words { decode(word) is :not_in_streak(millis) and gap < millis }
}

pub spec fn has_repeat_over(words: [Word], gap: Int) -> Bool {
  any word in words { decode(word) is :not_on_repeat(millis) and gap < millis }
}
