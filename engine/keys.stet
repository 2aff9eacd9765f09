// Physical keys, and sets of them that need no heap.

must not panic

// A set of this many fits in two words, and a full-size keyboard has about 105.
pub const key_count = 128

// A switch's position on the keyboard. The numbering is the caller's.
pub type Key = Int where 0 <= it < key_count

pub type KeySet { low: u64, high: u64 }

pub fn KeySet.new() -> KeySet {
  claim every key: Key { not result.has(key) }

  KeySet { low: 0, high: 0 }
}

pub fn KeySet.only(key: Key) -> KeySet {
  claim every other: Key { result.has(other) == (other == key) }

  if key < 64 {
    KeySet { low: u64(1) << key, high: 0 }
  } else {
    KeySet { low: 0, high: u64(1) << (key - 64) }
  }
}

pub fn KeySet.of(keys: [Key]) -> KeySet {
  claim every key: Key { result.has(key) == keys.has(key) }

  var set = KeySet()
  for key in keys { set.add(key) }
  set
}

pub fn KeySet.has(self, key: Key) -> Bool {
  word = if key < 64 { @low } else { @high }
  (word >> (key & 63)) & 1 == 1
}

pub fn KeySet.is_empty(self) -> Bool {
  claim result == every key: Key { not @has(key) }

  prove @low == 0 or @has(@low.trailing_zeros())
  prove @high == 0 or @has(64 + @high.trailing_zeros())
  @low == 0 and @high == 0
}

// Returns the lowest key.
pub fn KeySet.first(self) -> Key? {
  claim if result is some(key) { @has(key) } else { @is_empty() }
  claim if result is some(key) {
    every lower: Key {
      if lower < key { not @has(lower) }
    }
  }

  if @low != 0 { return @low.trailing_zeros() }
  if @high != 0 { return 64 + @high.trailing_zeros() }
  none
}

pub fn KeySet.size(self) -> Int {
  claim (result == 0) == @is_empty()

  @low.count_ones() + @high.count_ones()
}

// The claims on which chords are accepted, and on how they rank, all rest on this.
pub proof fn size_counts_keys(set: KeySet) {
  claim set.size() == count_from(set, 0)

  counts_ones_from(set, 0)
}

spec fn count_from(set: KeySet, start: Int) -> Int {
  require 0 <= start <= key_count
  decreases key_count - start

  if start == key_count { 0 } else { Int(set.has(start)) + count_from(set, start + 1) }
}

proof fn counts_ones_from(set: KeySet, start: Key) {
  decreases key_count - start
  claim count_from(set, start)
    == if start < 64 {
      (set.low >> start).count_ones() + set.high.count_ones()
    } else {
      (set.high >> (start - 64)).count_ones()
    }

  if start + 1 < key_count { counts_ones_from(set, start + 1) }
}

pub fn KeySet.has_all(self, other: KeySet) -> Bool {
  claim result == every key: Key { @has(key) or not other.has(key) }

  other.difference(self).is_empty()
}

pub fn KeySet.has_any(self, other: KeySet) -> Bool {
  claim result == any key: Key { @has(key) and other.has(key) }

  spec both = KeySet { low: @low & other.low, high: @high & other.high }
  prove if both.first() is some(key) { @has(key) and other.has(key) }
  (@low & other.low) | (@high & other.high) != 0
}

pub fn KeySet.union(self, other: KeySet) -> KeySet {
  claim every key: Key { result.has(key) == (@has(key) or other.has(key)) }

  KeySet { low: @low | other.low, high: @high | other.high }
}

pub fn KeySet.difference(self, other: KeySet) -> KeySet {
  claim every key: Key { result.has(key) == (@has(key) and not other.has(key)) }

  KeySet { low: @low & ~other.low, high: @high & ~other.high }
}

pub fn KeySet.add(edit self, key: Key) {
  claim every other: Key { @has(other) == (other == key or (old self).has(other)) }

  self = @union(KeySet.only(key))
}

pub fn KeySet.remove(edit self, key: Key) {
  claim every other: Key { @has(other) == (other != key and (old self).has(other)) }

  self = @difference(KeySet.only(key))
}
