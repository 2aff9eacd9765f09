// Turns presses and releases into keystrokes.

import ./bytecode { Word, decode }
import ./keymap { Keymap }
import ./keys { Key, KeySet }
import ./layers { Layers }
import ./output { Keystroke, Output }

pub type Machine {
  keymap: Keymap,
  keys_down: KeySet = KeySet(),
  layers: Layers = Layers(),
  output: Output = Output(),
}

pub fn Machine.new(take keymap: Keymap) -> Machine { Machine { keymap } }

// Reports that a key went down. If it's down already, as with auto-repeat, nothing happens.
pub fn Machine.press(edit self, key: Key, emit: fn(Keystroke)) {
  if @keys_down.has(key) { return }
  @keys_down.add(key)
  binding = @keymap.binding(key, @layers) else return
  commit(binding.routine.words, KeySet.only(key), edit @layers, edit @output, emit)
}

// Reports that a key was let go. If it wasn't down, nothing happens.
pub fn Machine.release(edit self, key: Key, emit: fn(Keystroke)) {
  if not @keys_down.has(key) { return }
  @keys_down.remove(key)
  @layers.let_go(key)
  @output.let_go(key, emit)
}

// Carries out a routine's effects on behalf of some keys.
fn commit(
  words: [Word],
  keys: KeySet,
  edit layers: Layers,
  edit output: Output,
  emit: fn(Keystroke),
) {
  require not keys.is_empty()

  for word in words {
    :effect(effect) = decode(word)
    match effect {
      :press(code) => output.press(code, keys, emit)
      :release(code) => output.release(code, keys, emit)
      :hold_layer(layer) => layers.hold(layer, keys)
      :toggle_layer(layer) => layers.toggle(layer)
    }
  }
}
