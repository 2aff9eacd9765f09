// The rules on what changes a layer, and on leaving one while a key is undecided.

part of rules

// A layer only goes on or off if the winner names it, or a key that holds it is let go.
pub proof fn only_the_winner_changes_layers(
  state: State,
  next: State,
  keymap: Keymap,
  now: Horizon,
  layer: Layer,
) {
  require state.after_turn(keymap, now) == next
  require state.world.layers.is_on(layer) != next.world.layers.is_on(layer)
  claim if winner_of(state, keymap, now) is some(reading) {
    names_layer(reading.words, layer)
  } else {
    key_let_go(state) is some(key) and state.world.layers.holds(key, layer)
  }

  if winner_of(state, keymap, now) is some(reading) {
    routine_keeps_layer(state.world, reading.words, keys_of_winner(state, keymap, now), layer)
  }
}

// A layer is only locked or unlocked by a press whose winner says so.
pub proof fn only_the_winner_changes_locks(
  state: State,
  next: State,
  keymap: Keymap,
  now: Horizon,
  layer: Layer,
) {
  require state.after_turn(keymap, now) == next
  require state.world.layers.is_locked[layer] != next.world.layers.is_locked[layer]
  claim winner_of(state, keymap, now) is some(reading)
    and has_effect(reading.words, :toggle_layer(layer))

  if winner_of(state, keymap, now) is some(reading) {
    routine_keeps_lock(state.world, reading.words, keys_of_winner(state, keymap, now), layer)
  }
}

// A press that comes after a layer is left never becomes part of one of that layer's readings.
pub proof fn a_left_layer_takes_no_press(state: State, keymap: Keymap, now: Horizon, at: Int) {
  require 0 < at < state.waiting.size, state.waiting[at].is_press
  require is_layer_left(state, keymap, at)
  claim if winner_of(state, keymap, now) is some(reading) {
    not is_swallowed(state.waiting, reading.keys, events_used(state, keymap, now), at)
  }

  if state.contest(keymap) is some(contest) and winner_of(state, keymap, now) is some(reading) {
    used = events_used(state, keymap, now)
    prove every later in at..used { not is_press_of(state.waiting[later], reading.keys) } by {
      a_swallowed_press_was_awaited(state, keymap, now, later)
      no_press_is_awaited(state, keymap, contest, reading, later)
    }
  }
}

// From the event that leaves its layer on, a reading is ruled out as soon as it's waiting for a
// press. Otherwise it goes by its own instructions, whichever layers' keys have been let go.
pub proof fn leaving_ends_just_the_waits_for_a_press(
  state: State,
  keymap: Keymap,
  contest: Contest,
  reading: Reading,
  at: Int,
) {
  require state.contest(keymap) == contest, 0 < at < state.waiting.size

  spec events = state.waiting
  spec before = aged(contest.progress(reading, events[..at]), events[at].at - events[0].at)
  spec same_hand = keymap.hands.keys_on_hand_of(events[at].key)
  spec by_itself =
    shown(before, reading, events[at], keys_down_after(events[..at]), same_hand, at + 1)
  spec after = contest.progress(reading, events[..at + 1])

  claim if is_layer_left(state, keymap, at + 1) and by_itself.stage is :waiting(:pressed_again) {
    after.stage is :ruled_out
  } else {
    after == by_itself
  }

  leaving_is_noticed(state, keymap, contest, at + 1)
}

spec fn names_layer(words: [Word], layer: Layer) -> Bool {
  has_effect(words, :hold_layer(layer)) or has_effect(words, :toggle_layer(layer))
}

// Whether the first `count` events let go of every key that holds the layer which the oldest
// event's readings come from. Layer 0 and a locked layer are never left.
spec fn is_layer_left(state: State, keymap: Keymap, count: Int) -> Bool {
  require 0 < count <= state.waiting.size

  layers = state.world.layers
  layer = keymap.binding(state.waiting[0].key, layers)?.layer else return false
  layer != 0 and not layers.is_locked[layer] and every key: Key {
    if layers.holds(key, layer) { lets_go_of(state.waiting[..count], key) }
  }
}

spec fn lets_go_of(events: [Event], key: Key) -> Bool {
  any event in events { event.key == key and not event.is_press }
}
