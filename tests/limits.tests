// The largest keymaps, routines and backlogs, and the size of a machine.

import bytes
import tryboth { Code, Key, Keymap, Keystroke, Machine, Routine, Time }
import tryboth/codes
import tryboth/readings { home_row }
import ./helpers { Recorder, press }

test "a machine fits in 11 KiB, apart from its bindings" {
  expect bytes.memory_size(Machine(Keymap(delay: 200))) is some(size) and size <= 11 * 1024
}

test "every key can be down at once, each with the most readings, on the highest layer" {
  var keymap = Keymap(delay: 2047)
  for key in 0..128 {
    keymap.bind(0, key, Routine().toggle_layer(15))
    readings = List.filled(15, press(255).wait_for(:let_go, 2047))
    keymap.bind_readings(15, key, readings + [press(Code(key))])
  }

  var recorder = Recorder(keymap)
  recorder.press(0, 0)
  recorder.release(0, 0)
  for key in 0..128 { recorder.press(key, key) }
  for key in 0..128 { recorder.release(key, 3000) }

  all_codes = List.filled_by(128, key => Code(key))
  expect recorder.sent()
    == all_codes.map(code => Keystroke.down(code)) + all_codes.map(code => Keystroke.up(code))
}

test "a reading can hold back a very long macro" {
  var macro = Routine(), keymap = Keymap(delay: 200), sent = 0
  for _ in 0..50_000 { macro = macro.tap(codes.a) }
  keymap.bind_readings(0, 0, [macro.unless(:let_go), Routine()])

  var machine = Machine(keymap)
  machine.press(0, 0, _ => { sent += 1 })
  expect sent == 0
  machine.tick(200, _ => { sent += 1 })
  expect sent == 100_000
}

test "the highest layer is left by as many keys as fit, with the most readings waiting" {
  var keymap = Keymap(delay: 2047)
  for key in 98..128 { keymap.bind(0, key, Routine().hold_layer(15)) }
  twice = Routine().wait_for(:pressed_again, 2047).press(codes.y)
  keymap.bind_readings(15, 0, List.filled(15, twice) + [press(codes.x)])

  // Key 0 and 30 releases are one short of a full backlog, which would decide the key anyway.
  var recorder = Recorder(keymap)
  for key in 98..128 { recorder.press(key, 0) }
  recorder.press(0, 0)
  for key in 98..128 {
    expect recorder.sent().is_empty()
    recorder.release(key, 0)
  }

  expect recorder.sent() == [:down(codes.x)] and not recorder.machine.is_layer_on(15)
}

test "the largest chord is a home-row key, with the longest times and every key on its hand" {
  var keymap = Keymap(delay: 2047)
  keys = List.filled_by(128, key => Key(key))
  keymap.set_hand(keys, :right)
  for key in keys { keymap.bind(0, key, Routine().tap(codes.a)) }
  readings = home_row(press(codes.x), press(codes.left_alt), 2047, 2047, 2047)
  keymap.bind_chord_readings(0, keys[96..], 2047, readings)

  // Its own presses fill the backlog, so it's decided as soon as it's complete.
  (at, code) = each((2046, codes.x), (2047, codes.left_alt))
  var recorder = Recorder(keymap)
  recorder.press(0, 0)
  expect recorder.take_sent() == [:down(codes.a), :up(codes.a)]
  for key in keys[96..] { recorder.press(key, at) }
  expect recorder.sent() == [:down(code)]
}

test "a condition at the end of a very long macro applies, and doesn't slow a press" {
  var macro = Routine(), keymap = Keymap(delay: 200), sent = 0
  for _ in 0..50_000 { macro = macro.tap(codes.a) }
  keymap.bind_readings(0, 0, List.filled(15, macro.not_on_repeat(2047)) + [Routine().tap(codes.b)])

  // Searching the macros on each press would take billions of steps.
  var machine = Machine(keymap)
  for at in 0..10_000 {
    machine.press(0, at, _ => { sent += 1 })
    machine.release(0, at, _ => { sent += 1 })
  }

  expect sent == 100_000 + 9_999 * 2
}

test "a change of keymap decides the longest backlog, with every key down, up to the last time" {
  at: Time = each(0, Size.largest())
  var keymap = Keymap(delay: 2047)
  for key in 0..128 {
    readings = List.filled(15, press(255).wait_for(:let_go, 2047))
    keymap.bind_readings(0, key, readings + [press(Code(key))])
  }

  var recorder = Recorder(keymap)
  for key in 0..128 { recorder.press(key, at) }
  expect recorder.sent().size == 128 - 31
  recorder.change_keymap(Keymap(delay: 0), at)
  expect recorder.take_sent() == List.filled_by(128, key => Keystroke.down(Code(key)))

  for key in 0..128 {
    recorder.change_keymap(keymap, at)
    recorder.release(key, at)
  }

  expect recorder.sent() == List.filled_by(128, key => Keystroke.up(Code(key)))
}

test "a streak counts from the largest chord's last press, at the end of the longest window" {
  var keymap = Keymap(delay: 2047)
  keys = List.filled_by(32, at => Key(96 + at))
  for key in keys { keymap.bind(0, key, Routine()) }
  keymap.bind_chord(0, keys, 2047, Routine().tap(codes.x))
  keymap.bind(0, 0, Routine().not_in_streak(2047).press(codes.a))

  (gap, is_typed) = each((2046, false), (2047, true))
  var recorder = Recorder(keymap)
  for key in keys {
    recorder.press(key, if key < 127 { 0 } else { 2046 })
  }

  expect recorder.take_sent() == [:down(codes.x), :up(codes.x)]

  recorder.press(0, 2046 + gap)
  expect recorder.sent().has(:down(codes.a)) == is_typed
}
