// The rules on which keystrokes are sent, and how long a code stays down.

part of rules

// Each keystroke is one that the winner asked for, or else releases a code for a key that's let go.
pub proof fn only_the_winner_is_heard(state: State, next: State, keymap: Keymap, now: Horizon) {
  require state.after_turn(keymap, now) == next

  spec before = state.world.codes
  spec sent = next.world.codes.sent

  claim before.sent.is_prefix_of(sent)
  claim every at in before.sent.size..sent.size {
    if winner_of(state, keymap, now) is some(reading) {
      asks_for(reading.words, sent[at])
    } else {
      key_let_go(state) is some(key) and sent[at] is :up(code) and before.holds(key, code)
    }
  }

  if key_let_go(state) is some(key) { letting_go_frees(before, key, :all_codes, 256) }
  if winner_of(state, keymap, now) is some(reading) {
    routine_sends(state.world, reading.words, keys_of_winner(state, keymap, now))
  }
}

// A code that the winner presses, and doesn't release, is then held by the key that was pressed.
pub proof fn the_winner_is_heard(
  state: State,
  next: State,
  keymap: Keymap,
  now: Horizon,
  code: Code,
) {
  require state.after_turn(keymap, now) == next
  claim if winner_of(state, keymap, now) is some(reading)
      and has_effect(reading.words, :press(code))
      and not has_effect(reading.words, :release(code)) {
    next.world.codes.holds(state.waiting[0].key, code)
  }

  if winner_of(state, keymap, now) is some(reading) {
    routine_keeps(
      state.world,
      reading.words,
      keys_of_winner(state, keymap, now),
      state.waiting[0].key,
      code,
    )
  }
}

// A key keeps a code down until it's let go, unless a routine of that same key releases it.
pub proof fn a_code_stays_down(
  state: State,
  next: State,
  keymap: Keymap,
  now: Horizon,
  key: Key,
  code: Code,
) {
  require state.after_turn(keymap, now) == next, state.world.codes.holds(key, code)
  claim next.world.codes.holds(key, code)
    or key_let_go(state) == key
    or (winner_of(state, keymap, now) is some(reading)
      and (reading.keys.has(key) or state.waiting[0].key == key)
      and has_effect(reading.words, :release(code)))

  if key_let_go(state) is some(other) {
    letting_go_frees(state.world.codes, other, :all_codes, 256)
  }

  if winner_of(state, keymap, now) is some(reading) {
    routine_keeps(state.world, reading.words, keys_of_winner(state, keymap, now), key, code)
  }
}

// A key only comes to hold a code while one of its presses is held back. So what it gives up early
// stays given up until it's pressed again.
pub proof fn only_a_press_takes_a_code(
  state: State,
  next: State,
  keymap: Keymap,
  now: Horizon,
  key: Key,
  code: Code,
) {
  require state.after_turn(keymap, now) == next
  require next.world.codes.holds(key, code), not state.world.codes.holds(key, code)
  claim any event in state.waiting { event.key == key and event.is_press }

  if key_let_go(state) is some(other) {
    letting_go_frees(state.world.codes, other, :all_codes, 256)
  }

  if winner_of(state, keymap, now) is some(reading) {
    routine_keeps(state.world, reading.words, keys_of_winner(state, keymap, now), key, code)
  }
}

// A release that acts ahead of its turn only ends its own key's hold on codes other than modifiers,
// and only sends the releases of those that no other key holds. No undecided key can tell.
pub proof fn an_early_release_does_nothing_else(state: State, key: Key) {
  spec next = state.after_early_release(key)
  spec before = state.world.codes
  spec after = next.world.codes

  claim next.waiting == state.waiting and next.last_typed == state.last_typed
  claim next.world.layers == state.world.layers
  claim every other: Key, code: Code {
    after.holds(other, code) == before.holds(other, code)
      or (other == key and before.holds(key, code) and not is_modifier_code(code))
  }

  claim before.sent.is_prefix_of(after.sent)
  claim every at in before.sent.size..after.sent.size {
    after.sent[at] is :up(code)
      and before.holds(key, code)
      and every other: Key { not after.holds(other, code) }
  }

  letting_go_frees(before, key, :all_but_modifiers, 256)
}

// Pressing a letter that's already down releases it first.
spec fn asks_for(words: [Word], keystroke: Keystroke) -> Bool {
  match keystroke {
    :down(code) => has_effect(words, :press(code))
    :up(code) => has_effect(words, :release(code)) or has_effect(words, :press(code))
  }
}
