// Remembers which keys hold each code down, and sends a keystroke when that changes.
//
// A release comes from this record and never from the keymap, so a change of layer can't lose one.

// `must not panic` would also apply to the caller's `emit`.
must only panic explicitly

import ./bytecode { Code, is_modifier }
import ./computer { Computer, Keystroke, is_down }
import ./keys { Key, KeySet, key_count }
import ./plain/effects { Codes }

const code_count = 256

// A range of codes, which is empty to begin with.
data Span { lowest: u8 = 255, highest: u8 = 0 }

spec fn Span.has(self, code: Int) -> Bool { @lowest <= code <= @highest }

pub type Output {
  holders: [KeySet; code_count] = [KeySet(); code_count],
  spans: [Span; key_count] = [Span {}; key_count],
  computer: Computer = Computer(),
}
  // The computer has a code down exactly while some key holds it.
  claim every code: Code {
    is_down(@computer.heard, code) == not @holders[Int(code)].is_empty()
  }
  // A key holds nothing outside its span, which is usually one code, so that's all a release scans.
  claim every code in 0..code_count, key: Key {
    if @holders[code].has(key) { @spans[key].has(code) }
  }

pub fn Output.new() -> Output {
  claim result.sent().is_empty()
  claim every code: Code, key: Key { not result.holds(key, code) }

  Output {}
}

pub spec fn Output.holds(self, key: Key, code: Code) -> Bool { @holders[Int(code)].has(key) }

pub spec fn Output.sent(self) -> [Keystroke] { @computer.heard }

pub spec fn Output.codes(self) -> Codes { Codes { holders: @holders, sent: @computer.heard } }

// Holds a code down until all of the keys have been let go.
pub fn Output.press(edit self, code: Code, keys: KeySet, emit: fn(Keystroke)) {
  require not keys.is_empty()
  claim @codes() == (old self).codes().after_press(code, keys)
  claim every other: Code, key: Key {
    @holds(key, other) == ((old self).holds(key, other) or (other == code and keys.has(key)))
  }

  if @holders[Int(code)].is_empty() {
    @computer.send(:down(code), emit)
  } else if not is_modifier(code) {
    // Without this, rolling over two keys that type the same letter would type it once. It would
    // be wrong for a modifier, since releasing Alt ends an Alt-Tab.
    @computer.send(:up(code), emit)
    @computer.send(:down(code), emit)
  }

  widen(edit @spans, keys, code)
  @holders[Int(code)] = @holders[Int(code)].union(keys)
}

// Ends these keys' hold on a code, which goes up unless another key holds it too.
pub fn Output.release(edit self, code: Code, keys: KeySet, emit: fn(Keystroke)) {
  claim @codes() == (old self).codes().after_release(code, keys)
  claim every other: Code, key: Key {
    @holds(key, other) == ((old self).holds(key, other) and not (other == code and keys.has(key)))
  }

  if @holders[Int(code)].is_empty() { return }
  remaining = @holders[Int(code)].difference(keys)
  if remaining.is_empty() { @computer.send(:up(code), emit) }
  @holders[Int(code)] = remaining
}

// Which of a key's codes to let go of.
pub type Reach = all_codes | all_but_modifiers

pub fn Reach.has(self, code: Code) -> Bool { self is :all_codes or not is_modifier(code) }

// Ends a key's holds, from the lowest code to the highest, so modifiers go up after letters.
pub fn Output.let_go(edit self, key: Key, reach: Reach, emit: fn(Keystroke)) {
  claim @codes() == (old self).codes().after_letting_go(key, reach, code_count)
  claim every code: Code, other: Key {
    @holds(other, code)
      == ((old self).holds(other, code) and not (other == key and reach.has(code)))
  }

  span = @spans[key]
  spec start = @codes()
  proof skips_other_codes(start, key, reach, 0, span.lowest)
  for at in Int(span.lowest)..Int(span.highest) + 1 {
    invariant @codes() == start.after_letting_go(key, reach, at)
    invariant every code: Code, other: Key {
      @holds(other, code)
        == ((old self).holds(other, code)
          and not (other == key and reach.has(code) and Int(code) < at))
    }

    if @holders[at].has(key) and reach.has(Code(at)) { @release(Code(at), KeySet.only(key), emit) }
  }

  proof skips_other_codes(
    start,
    key,
    reach,
    max(Int(span.lowest), Int(span.highest) + 1),
    code_count,
  )
  if reach is :all_codes { @spans[key] = Span {} }
}

proof fn skips_other_codes(codes: Codes, key: Key, reach: Reach, start: Int, end: Int) {
  require 0 <= start <= end <= code_count
  require every at in start..end { not codes.holders[at].has(key) }
  claim codes.after_letting_go(key, reach, end) == codes.after_letting_go(key, reach, start)
}

// Adds a code to each key's span.
fn widen(edit spans: [Span; key_count], keys: KeySet, code: Code) {
  claim every key: Key {
    spans[key].lowest <= (old spans)[key].lowest and spans[key].highest >= (old spans)[key].highest
  }

  claim every key: Key {
    if keys.has(key) { spans[key].has(Int(code)) }
  }

  var remaining = keys
  while remaining.first() is some(key) {
    decreases key_count - (remaining.first() else key_count)

    invariant every other: Key {
      if keys.has(other) and not remaining.has(other) { spans[other].has(Int(code)) }
    }

    spans[key] = Span {
      lowest: min(spans[key].lowest, u8(code)),
      highest: max(spans[key].highest, u8(code)),
    }

    remaining.remove(key)
  }
}
