// The lemmas behind rules/codes.stet.

part of rules

// The keys that are to hold this turn's winner's codes and layers.
spec fn keys_of_winner(state: State, keymap: Keymap, now: Horizon) -> KeySet {
  reading = winner_of(state, keymap, now) else return KeySet()
  holding_keys(state.waiting, reading.keys, events_used(state, keymap, now))
}

proof fn routine_sends(world: World, words: [Word], keys: KeySet) {
  decreases words.size

  spec sent = world.after_routine(words, keys).codes.sent

  claim world.codes.sent.is_prefix_of(sent)
  claim every at in world.codes.sent.size..sent.size { asks_for(words, sent[at]) }

  if words.size > 0 { routine_sends(world, words[..words.size - 1], keys) }
}

proof fn routine_keeps(world: World, words: [Word], keys: KeySet, key: Key, code: Code) {
  decreases words.size

  spec is_pressed = keys.has(key) and has_effect(words, :press(code))
  spec is_released = keys.has(key) and has_effect(words, :release(code))

  claim if (is_pressed or world.codes.holds(key, code)) and not is_released {
    world.after_routine(words, keys).codes.holds(key, code)
  }

  claim if world.after_routine(words, keys).codes.holds(key, code) {
    is_pressed or world.codes.holds(key, code)
  }

  if words.size > 0 {
    routine_keeps(world, words[..words.size - 1], keys, key, code)
  }
}

proof fn letting_go_frees(codes: Codes, key: Key, reach: Reach, end: Int) {
  require 0 <= end <= 256
  decreases end

  spec after = codes.after_letting_go(key, reach, end)

  claim every other: Key, code: Code {
    after.holds(other, code)
      == (codes.holds(other, code) and not (other == key and reach.has(code) and Int(code) < end))
  }

  claim codes.sent.is_prefix_of(after.sent)
  claim every at in codes.sent.size..after.sent.size {
    after.sent[at] is :up(code) and codes.holds(key, code) and after.holders[Int(code)].is_empty()
  }

  if end > 0 { letting_go_frees(codes, key, reach, end - 1) }
}
