// Which hand presses each key.

must not panic

import ./keys { Key, KeySet }

pub type Hand = left | right | neither

pub type Hands { left: KeySet = KeySet(), right: KeySet = KeySet() }
  claim not @left.has_any(@right)

pub fn Hands.new() -> Hands {
  claim every key: Key { result.hand_of(key) is :neither }

  Hands {}
}

pub spec fn Hands.hand_of(self, key: Key) -> Hand {
  if @left.has(key) { :left } else if @right.has(key) { :right } else { :neither }
}

pub fn Hands.set(edit self, keys: KeySet, hand: Hand) {
  claim every key: Key {
    @hand_of(key) == if keys.has(key) { hand } else { (old self).hand_of(key) }
  }

  @left = if hand is :left { @left.union(keys) } else { @left.difference(keys) }
  @right = if hand is :right { @right.union(keys) } else { @right.difference(keys) }
}

// Returns all the keys on a key's hand. A key on neither hand shares one with nothing.
pub fn Hands.keys_on_hand_of(self, key: Key) -> KeySet {
  claim every other: Key {
    result.has(other) == (@hand_of(key) is not :neither and @hand_of(other) == @hand_of(key))
  }

  if @left.has(key) { @left } else if @right.has(key) { @right } else { KeySet() }
}
