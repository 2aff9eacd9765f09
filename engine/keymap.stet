// Says what each key does on each layer. All of the machine's use of the heap is here, and is over
// by the time that a machine is given the keymap, apart from freeing it.

must not panic

import ./backlog { backlog_capacity }
import ./bytecode { Layer, Millis, Word, encode, layer_count }
import ./hands { Hand, Hands }
import ./keys { Key, KeySet, key_count }
import ./layers { Layers }
import ./routine { Routine }
import ./streaks { StreakSummary }

// The machine has this many threads.
pub const max_readings = 16

// All of a chord's presses have to be held back together.
const max_chord_size = backlog_capacity

// A press that comes exactly at a limit is too late, so none would be in time for a window of 0.
const min_chord_window = 1

pub type Keymap {
  pub readonly delay: Millis,
  internal readonly hands: Hands = Hands(),
  bindings: [List<Binding>; key_count],
  bound_keys: [KeySet; layer_count] = [KeySet(); layer_count],
}
  // A key's bindings are kept with the highest layer first.
  claim every key: Key { is_highest_first(@bindings[key]) }
  claim every layer: Layer, key: Key {
    @bound_keys[layer].has(key) == any binding in @bindings[key] { binding.layer == layer }
  }

// What one key may mean on one layer, with the highest priority first.
internal type Binding { internal readonly layer: Layer, internal readonly readings: List<Reading> }
  where readings.size <= max_readings
  // A larger chord outranks a smaller one, and both outrank the key's own readings.
  claim every later in 0..@readings.size {
    every earlier in 0..later {
      @readings[earlier].keys.size() >= @readings[later].keys.size()
    }
  }

// A routine's bytecode, and the key or the chord that it belongs to.
internal type Reading {
  internal readonly keys: KeySet,
  internal readonly words: List<Word>,
  internal readonly streak_summary: StreakSummary,
}
  claim @streak_summary.describes(@words)

fn Reading.new(keys: KeySet, routine: Routine) -> Reading {
  Reading { keys, words: routine.words, streak_summary: StreakSummary.of(routine.words) }
}

// Why a keymap refused a change, which then left it as it was.
pub type KeymapError =
  | already_bound(Key)
  | too_many_readings(Key)
  | outlasts_delay(Key)
  | chord_too_small
  | chord_key_unbound(Key)
  | chord_already_bound
  | chord_too_large
  | chord_window_too_short

KeymapError is Shown {
  fn text(self) -> Text {
    match self {
      :already_bound(key) => "key {key} is already bound on that layer"
      :too_many_readings(key) => "key {key} would have more than {max_readings} readings"
      :outlasts_delay(key) => "a reading of key {key} names a time that's past the keymap's delay"
      :chord_too_small => "a chord needs at least two different keys"
      :chord_key_unbound(key) => "key {key} has to be bound on that layer before it joins a chord"
      :chord_already_bound => "that chord is already bound on that layer"
      :chord_too_large => "a chord can have at most {max_chord_size} different keys"
      :chord_window_too_short => "a chord needs a window of at least {min_chord_window} ms"
    }
  }
}

// Returns an empty keymap. A key's deadline comes `delay` milliseconds after it's pressed.
pub fn Keymap.new(delay: Millis) -> Keymap {
  claim result.delay == delay
  claim every layer: Layer, key: Key { result.binding_on(layer, key) is none }
  claim every key: Key { result.hands.hand_of(key) is :neither }

  Keymap { delay, bindings: [List<Binding>(); key_count] }
}

// Puts some keys on a hand, for all layers, whether they're bound yet or not. The latest setting
// counts, and a key starts on neither hand, which suits a thumb.
pub fn Keymap.set_hand(edit self, keys: [Key], hand: Hand) {
  claim terminates
  claim identical(self, Keymap { ..old self, hands: @hands })
  claim every key: Key {
    @hands.hand_of(key) == if keys.has(key) { hand } else { (old @hands).hand_of(key) }
  }

  @hands.set(KeySet.of(keys), hand)
}

// Gives a key one meaning on a layer. Where a key isn't bound, the layers below show through.
pub fn Keymap.bind(edit self, layer: Layer, key: Key, take routine: Routine) fails KeymapError {
  claim terminates
  claim if fails { identical(self, old self) }
  claim fails == (routine.outlasts(@delay) or (old self).binding_on(layer, key) is not none)
  claim @is_same_except(old self, layer, KeySet.only(key))
  claim if succeeds {
    @binding_on(layer, key) is some(binding)
      and binding.readings.size == 1
      and binding.readings[0].keys == KeySet.only(key)
      and binding.readings[0].words == routine.words
  }

  @bind_readings(layer, key, [routine])
}

// Gives a key several meanings on a layer, with the highest priority first. If they're all ruled
// out, the key does nothing, so the last one should usually have no conditions.
pub fn Keymap.bind_readings(edit self, layer: Layer, key: Key, readings: [Routine])
    fails KeymapError {
  claim terminates
  claim if fails { identical(self, old self) }
  claim fails
    == (readings.size > max_readings
      or readings.any(routine => routine.outlasts(@delay))
      or (old self).binding_on(layer, key) is not none)

  // The readings keep the priorities that they were given, and nothing else changes.
  claim if succeeds {
    @binding_on(layer, key) is some(binding)
      and binding.readings.size == readings.size
      and every at, reading in binding.readings {
        reading.keys == KeySet.only(key) and reading.words == readings[at].words
      }
  }

  claim @is_same_except(old self, layer, KeySet.only(key))

  if readings.size > max_readings { fail :too_many_readings(key) }
  if readings.any(routine => routine.outlasts(@delay)) { fail :outlasts_delay(key) }

  if @bound_keys[layer].has(key) { fail :already_bound(key) }

  binding = Binding { layer, readings: readings.map(routine => Reading(KeySet.only(key), routine)) }

  edit bindings = @bindings[key]
  bindings.insert(bindings.count(other => other.layer > layer), binding)
  @bound_keys[layer].add(key)
}

// Gives a meaning to some keys that are pressed together: in any order, within `window`
// milliseconds of the first, and with no other key pressed in between. Each key has to be bound on
// the layer already, since that's what it means when it's pressed alone.
//
// A chord has 2 to 32 different keys. The shortest window is 1, which means "at the same time".
pub fn Keymap.bind_chord(
  edit self,
  layer: Layer,
  keys: [Key],
  window: Millis,
  take routine: Routine,
) fails KeymapError {
  claim terminates
  claim if fails { identical(self, old self) }
  claim succeeds == (old self).accepts_chord(layer, keys, window, [routine])
  claim @is_same_except(old self, layer, KeySet.of(keys))
  claim if succeeds {
    every key in keys {
      @has_joined(old self, layer, key, KeySet.of(keys), window, [routine])
    }
  }

  @bind_chord_readings(layer, keys, window, [routine])
}

// Gives a chord several meanings, with the highest priority first. They all outrank those of a
// smaller chord or a single key.
pub fn Keymap.bind_chord_readings(
  edit self,
  layer: Layer,
  keys: [Key],
  window: Millis,
  readings: [Routine],
) fails KeymapError {
  claim terminates
  claim if fails { identical(self, old self) }
  claim succeeds == (old self).accepts_chord(layer, keys, window, readings)
  claim @is_same_except(old self, layer, KeySet.of(keys))
  claim if succeeds {
    every key in keys {
      @has_joined(old self, layer, key, KeySet.of(keys), window, readings)
    }
  }

  chord = KeySet.of(keys)
  if chord.size() < 2 { fail :chord_too_small }
  if chord.size() > max_chord_size { fail :chord_too_large }
  if window < min_chord_window { fail :chord_window_too_short }

  gather = Routine().unless(:let_go).unless(:other_pressed).wait_for(:pressed_again, window)
  routines = readings.map(routine => gather.then(routine))
  prove every at, routine in readings { routines[at].words == gathering(window) + routine.words }
  prove every at, routine in readings {
    routines[at].outlasts(@delay) == (window > @delay or routine.outlasts(@delay))
  }

  if routines.any(routine => routine.outlasts(@delay)) { fail :outlasts_delay(keys[0]) }

  for done, key in keys {
    invariant every earlier in keys[..done] { @can_join(layer, earlier, chord, routines.size) }

    binding = @binding_on(layer, key) else fail :chord_key_unbound(key)
    if binding.readings.any(reading => reading.keys == chord) { fail :chord_already_bound }
    if binding.readings.size + routines.size > max_readings { fail :too_many_readings(key) }
  }

  // Any of the keys may be pressed first, so each gets the readings. This goes through all the
  // keys there are, and not through `keys`, where one that's listed twice would get them twice.
  for key in 0..key_count {
    invariant every done: Key {
      if done < key and chord.has(done) {
        @has_joined(old self, layer, done, chord, window, readings)
      }
    }

    if not chord.has(key) { continue }
    edit binding = @binding_on(layer, key) else never
    binding = binding.with_chord(chord, routines)
  }
}

fn Keymap.binding_on(self, layer: Layer, key: Key) -> edit Binding? {
  @bindings[key].first_where(binding => binding.layer == layer)
}

// The limits on size and window are written out, so that a slip in the constants breaks the claims.
spec fn Keymap.accepts_chord(
  self,
  layer: Layer,
  keys: [Key],
  window: Millis,
  routines: [Routine],
) -> Bool {
  chord = KeySet.of(keys)
  2 <= chord.size() <= 32
    and window >= 1
    and (every routine in routines { window <= @delay and not routine.outlasts(@delay) })
    and every key in keys { @can_join(layer, key, chord, routines.size) }
}

// Whether a key is bound, isn't in the chord yet, and has room for this many more readings.
spec fn Keymap.can_join(self, layer: Layer, key: Key, chord: KeySet, count: Int) -> Bool {
  @binding_on(layer, key) is some(binding)
    and binding.readings.size + count <= max_readings
    and every reading in binding.readings { reading.keys != chord }
}

// Whether a key has kept all of its readings, and gained a chord's behind those of any chord that's
// as large. Each of those begins by waiting for the rest of the chord.
spec fn Keymap.has_joined(
  self,
  earlier: Keymap,
  layer: Layer,
  key: Key,
  chord: KeySet,
  window: Millis,
  routines: [Routine],
) -> Bool {
  before = earlier.binding_on(layer, key) else return false
  after = @binding_on(layer, key) else return false
  start = before.readings.count(reading => reading.keys.size() >= chord.size())
  after.readings.size == before.readings.size + routines.size
    and after.readings[..start] == before.readings[..start]
    and after.readings[start + routines.size..] == before.readings[start..]
    and every at, routine in routines {
      after.readings[start + at].keys == chord
        and after.readings[start + at].words == gathering(window) + routine.words
    }
}

spec fn gathering(window: Millis) -> [Word] {
  [
    encode(:unless(:let_go)),
    encode(:unless(:other_pressed)),
    encode(:wait_for(:pressed_again, window)),
  ]
}

// Whether a change has touched only these keys on one layer.
spec fn Keymap.is_same_except(self, earlier: Keymap, layer: Layer, keys: KeySet) -> Bool {
  @delay == earlier.delay and @hands == earlier.hands and every other: Layer, key: Key {
    (other == layer and keys.has(key)) or @binding_on(other, key) == earlier.binding_on(other, key)
  }
}

spec fn is_highest_first(bindings: [Binding]) -> Bool {
  every later in 0..bindings.size {
    every earlier in 0..later { bindings[earlier].layer > bindings[later].layer }
  }
}

fn Binding.with_chord(self, chord: KeySet, routines: [Routine]) -> Binding {
  require @readings.size + routines.size <= max_readings

  at = @readings.count(reading => reading.keys.size() >= chord.size())
  added = routines.map(routine => Reading(chord, routine))
  Binding { layer: @layer, readings: @readings[..at] + added + @readings[at..] }
}

// Returns a key's binding on the highest layer that's on and has one.
internal fn Keymap.binding(self, key: Key, layers: Layers) -> read Binding? {
  from self

  @bindings[key].first_where(binding => layers.is_on(binding.layer))
}

// A key means what it was bound to on the highest layer that's on and binds it.
pub proof fn the_highest_layer_counts(keymap: Keymap, key: Key, layers: Layers) {
  claim if keymap.binding(key, layers) is some(binding) {
    layers.is_on(binding.layer) and keymap.binding_on(binding.layer, key) == binding
  }

  claim every layer: Layer {
    if layers.is_on(layer) and keymap.binding_on(layer, key) is not none {
      keymap.binding(key, layers) is some(binding) and binding.layer >= layer
    }
  }
}

// Returns the keys whose meaning on a layer is covered by a higher layer that's on.
internal fn Keymap.covered_keys(self, layer: Layer, layers: Layers) -> KeySet {
  claim every key: Key {
    result.has(key) == any higher in layer + 1..layer_count {
      layers.is_on(higher) and @bound_keys[higher].has(key)
    }
  }

  var covered = KeySet()
  for higher in layer + 1..layer_count {
    if layers.is_on(higher) { covered = covered.union(@bound_keys[higher]) }
  }

  covered
}
