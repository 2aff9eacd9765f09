// Says what each key does on each layer. All of the machine's use of the heap is here, and is over
// by the time that the first key is pressed.

import ./bytecode { Layer, Millis }
import ./keys { Key, key_count }
import ./layers { Layers }
import ./routine { Routine }

// The machine has this many threads.
pub const max_readings = 16

pub type Keymap { pub readonly delay: Millis, bindings: [List<Binding>; key_count] }

// What one key may mean on one layer, with the highest priority first. A key's bindings are kept
// with the highest layer first.
internal type Binding { layer: Layer, internal readonly readings: List<Routine> }
  where readings.size <= max_readings

// Why a keymap refused a change, which then left it as it was. Each case names the key.
pub type KeymapError = already_bound(Key) | too_many_readings(Key) | outlasts_delay(Key)

KeymapError is Shown {
  fn text(self) -> Text {
    match self {
      :already_bound(key) => "key {key} is already bound on that layer"
      :too_many_readings(key) => "key {key} would have more than {max_readings} readings"
      :outlasts_delay(key) => "a reading of key {key} names a time that's past the keymap's delay"
    }
  }
}

// Returns an empty keymap. A key's deadline comes `delay` milliseconds after it's pressed.
pub fn Keymap.new(delay: Millis) -> Keymap {
  Keymap { delay, bindings: [List<Binding>(); key_count] }
}

// Gives a key one meaning on a layer. Where a key isn't bound, the layers below show through.
pub fn Keymap.bind(edit self, layer: Layer, key: Key, take routine: Routine) fails KeymapError {
  @bind_readings(layer, key, [routine])
}

// Gives a key several meanings on a layer, with the highest priority first. If they're all ruled
// out, the key does nothing, so the last one should usually have no conditions.
pub fn Keymap.bind_readings(edit self, layer: Layer, key: Key, readings: [Routine])
    fails KeymapError {
  if readings.size > max_readings { fail :too_many_readings(key) }
  if readings.any(routine => routine.outlasts(@delay)) { fail :outlasts_delay(key) }

  edit bindings = @bindings[key]
  if bindings.any(binding => binding.layer == layer) { fail :already_bound(key) }
  bindings.insert(bindings.count(binding => binding.layer > layer), Binding { layer, readings })
}

// Returns a key's binding on the highest layer that's on and has one.
internal fn Keymap.binding(self, key: Key, layers: Layers) -> read Binding? {
  @bindings[key].first_where(binding => layers.is_on(binding.layer))
}
