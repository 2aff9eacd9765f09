// The lemmas behind rules/layers.stet.

part of rules

proof fn routine_keeps_layer(world: World, words: [Word], keys: KeySet, layer: Layer) {
  decreases words.size
  claim names_layer(words, layer)
    or world.after_routine(words, keys).layers.is_on(layer) == world.layers.is_on(layer)

  if words.size > 0 {
    routine_keeps_layer(world, words[..words.size - 1], keys, layer)
  }
}

proof fn routine_keeps_lock(world: World, words: [Word], keys: KeySet, layer: Layer) {
  decreases words.size
  claim has_effect(words, :toggle_layer(layer))
    or world.after_routine(words, keys).layers.is_locked[layer] == world.layers.is_locked[layer]

  if words.size > 0 {
    routine_keeps_lock(world, words[..words.size - 1], keys, layer)
  }
}

proof fn leaving_is_noticed(state: State, keymap: Keymap, contest: Contest, count: Int) {
  require state.contest(keymap) == contest, 0 < count <= state.waiting.size
  claim contest.layer_holders_after(state.waiting[..count]).have_left()
    == is_layer_left(state, keymap, count)

  holders_lose_keys_let_go(contest, state.waiting[..count])
}

proof fn holders_lose_keys_let_go(contest: Contest, events: [Event]) {
  decreases events.size
  claim match contest.layer_holders {
    :never_left => contest.layer_holders_after(events) is :never_left
    :held_by(keys) => contest.layer_holders_after(events) is :held_by(rest) and every key: Key {
      rest.has(key) == (keys.has(key) and not lets_go_of(events, key))
    }
  }

  if events.size > 0 { holders_lose_keys_let_go(contest, events[..events.size - 1]) }
}

proof fn no_press_is_awaited(
  state: State,
  keymap: Keymap,
  contest: Contest,
  reading: Reading,
  count: Int,
) {
  require state.contest(keymap) == contest, 0 < count <= state.waiting.size
  require state.waiting[0].is_press, is_layer_left(state, keymap, count)
  claim contest.progress(reading, state.waiting[..count]).stage is not :waiting(:pressed_again)

  prove count > 1

  leaving_is_noticed(state, keymap, contest, count)
}
