// Says what each key does on each layer. All of the machine's use of the heap is here, and is over
// by the time that the first key is pressed.

import ./bytecode { Layer }
import ./keys { Key, key_count }
import ./layers { Layers }
import ./routine { Routine }

pub type Keymap { bindings: [List<Binding>; key_count] }

// What one key does on one layer. A key's bindings are kept with the highest layer first.
internal type Binding { layer: Layer, internal readonly routine: Routine }

// Why a keymap refused a change, which then left it as it was.
pub type KeymapError = already_bound(Key)

KeymapError is Shown {
  fn text(self) -> Text {
    match self {
      :already_bound(key) => "key {key} is already bound on that layer"
    }
  }
}

pub fn Keymap.new() -> Keymap { Keymap { bindings: [List<Binding>(); key_count] } }

// Gives a key one meaning on a layer. Where a key isn't bound, the layers below show through.
pub fn Keymap.bind(edit self, layer: Layer, key: Key, take routine: Routine) fails KeymapError {
  edit bindings = @bindings[key]
  if bindings.any(binding => binding.layer == layer) { fail :already_bound(key) }
  bindings.insert(bindings.count(binding => binding.layer > layer), Binding { layer, routine })
}

// Returns a key's binding on the highest layer that's on and has one.
internal fn Keymap.binding(self, key: Key, layers: Layers) -> read Binding? {
  @bindings[key].first_where(binding => layers.is_on(binding.layer))
}
