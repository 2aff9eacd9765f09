// What a winner's effects and a key's release have to do, for the proofs. It's never built.

import ../bytecode { Code, Effect, Word, decode }
import ../computer { Keystroke }
import ../keys { Key, KeySet }
import ../layers { Layers }
import ../output { Reach }
import ./typing { is_modifier_code }

// The keys that hold each code down, and every keystroke so far.
pub spec data Codes { holders: [KeySet; 256], sent: List<Keystroke> }

// All that a reading can change.
pub spec data World { codes: Codes, layers: Layers }

pub spec fn Codes.holds(self, key: Key, code: Code) -> Bool { @holders[Int(code)].has(key) }

pub spec fn Codes.after_press(self, code: Code, keys: KeySet) -> Codes {
  var next = self
  next.holders[Int(code)] = @holders[Int(code)].union(keys)
  if @holders[Int(code)].is_empty() {
    next.sent = @sent + [Keystroke.down(code)]
  } else if not is_modifier_code(code) {
    next.sent = @sent + [Keystroke.up(code)] + [Keystroke.down(code)]
  }

  next
}

pub spec fn Codes.after_release(self, code: Code, keys: KeySet) -> Codes {
  if @holders[Int(code)].is_empty() { return self }
  var next = self
  next.holders[Int(code)] = @holders[Int(code)].difference(keys)
  if next.holders[Int(code)].is_empty() { next.sent = @sent + [Keystroke.up(code)] }
  next
}

// Releases each code in reach and below `end` that the key holds, from the lowest to the highest.
pub spec fn Codes.after_letting_go(self, key: Key, reach: Reach, end: Int) -> Codes {
  require 0 <= end <= 256

  if end == 0 { return self }
  code = Code(end - 1)
  earlier = @after_letting_go(key, reach, end - 1)
  if reach is :all_but_modifiers and is_modifier_code(code) { return earlier }
  if @holds(key, code) { earlier.after_release(code, KeySet.only(key)) } else { earlier }
}

pub spec fn World.after_letting_go(self, key: Key) -> World {
  var layers = @layers
  layers.let_go(key)
  World { codes: @codes.after_letting_go(key, :all_codes, 256), layers }
}

// Carries out the effects in a routine, in order, for the keys that it belongs to.
pub spec fn World.after_routine(self, words: [Word], keys: KeySet) -> World {
  last = words.last() else return self
  earlier = @after_routine(words[..words.size - 1], keys)
  if decode(last) is :effect(effect) { earlier.after_effect(effect, keys) } else { earlier }
}

spec fn World.after_effect(self, effect: Effect, keys: KeySet) -> World {
  var codes = @codes, layers = @layers
  match effect {
    :press(code) => codes = codes.after_press(code, keys)
    :release(code) => codes = codes.after_release(code, keys)
    :hold_layer(layer) => layers.hold(layer, keys)
    :toggle_layer(layer) => layers.toggle(layer)
  }

  World { codes, layers }
}
