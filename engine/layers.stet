// Which layers are on, and why.

must not panic

import ./bytecode { Layer, layer_count }
import ./keys { Key, KeySet }

pub type Layers {
  holders: [KeySet; layer_count] = [KeySet(); layer_count],
  pub readonly is_locked: [Bool; layer_count] = [false; layer_count],
}

pub fn Layers.new() -> Layers {
  claim every layer: Layer { result.is_on(layer) == (layer == 0) }

  Layers {}
}

pub fn Layers.is_on(self, layer: Layer) -> Bool {
  claim result == (layer == 0 or @is_locked[layer] or any key: Key { @holds(key, layer) })

  layer == 0 or @is_locked[layer] or not @holders[layer].is_empty()
}

pub spec fn Layers.holds(self, key: Key, layer: Layer) -> Bool { @holders[layer].has(key) }

// Keeps a layer on until all of the keys have been let go.
pub fn Layers.hold(edit self, layer: Layer, keys: KeySet) {
  claim @is_locked == old @is_locked
  claim every key: Key, other: Layer {
    @holds(key, other) == ((old self).holds(key, other) or (other == layer and keys.has(key)))
  }

  @holders[layer] = @holders[layer].union(keys)
}

pub fn Layers.toggle(edit self, layer: Layer) {
  claim @holders == old @holders
  claim every other: Layer {
    (@is_locked[other] != old @is_locked[other]) == (other == layer)
  }

  @is_locked[layer] = not @is_locked[layer]
}

pub fn Layers.let_go(edit self, key: Key) {
  claim @is_locked == old @is_locked
  claim every other: Key, layer: Layer {
    @holds(other, layer) == ((old self).holds(other, layer) and other != key)
  }

  for layer in 0..layer_count { @holders[layer].remove(key) }
}

pub fn Layers.let_go_of_all(edit self) {
  claim @is_locked == old @is_locked
  claim every key: Key, layer: Layer { not @holds(key, layer) }

  @holders = [KeySet(); layer_count]
}

// The keys that have to be let go to leave one layer. A race follows a copy of this, since the
// layers themselves can't change until it's over.
pub type LayerHolders = never_left | held_by(KeySet)

pub fn Layers.holders_of(self, layer: Layer) -> LayerHolders {
  if layer == 0 or @is_locked[layer] { :never_left } else { :held_by(@holders[layer]) }
}

pub fn LayerHolders.without(self, key: Key) -> LayerHolders {
  :held_by(keys) = self else return self
  :held_by(keys.difference(KeySet.only(key)))
}

// Whether every key that held the layer has been let go.
pub fn LayerHolders.have_left(self) -> Bool { self is :held_by(keys) and keys.is_empty() }
