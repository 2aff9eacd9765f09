// Which sizes and windows a chord can have.

import tryboth { Code, Key, Keymap, Keystroke, Millis, Routine, Time }
import tryboth/codes
import ./helpers { Recorder, press }

fn first_keys(count: Size) -> List<Key> { List.filled_by(count, key => Key(key)) }

// Each key presses a code of its own, which isn't Escape.
fn keymap_of(keys: [Key], delay: Millis = 200) -> Keymap {
  var keymap = Keymap(delay)
  for key in keys { keymap.bind(0, key, press(code_of(key))) }
  keymap
}

fn code_of(key: Key) -> Code { Code(key + 64) }

fn escape() -> Routine { press(codes.escape) }

// Presses the keys `gap` milliseconds apart, and returns each keystroke with its time.
fn sent_by(keymap: Keymap, keys: [Key], gap: Millis) -> List<(Time, Keystroke)> {
  var recorder = Recorder(keymap)
  for at, key in keys { recorder.press(key, at * gap) }
  recorder.tick(recorder.machine.now + keymap.delay)
  recorder.timed
}

test "a window of 0 is refused, and one of 1 means the same scan" {
  var keymap = keymap_of(first_keys(33))
  expect keymap.bind_chord(0, [0, 1], 0, escape()) fails :chord_window_too_short
  keymap.bind_chord(0, [0, 1], 1, escape())
  expect sent_by(keymap, [0, 1], gap: 0) == [(0, :down(codes.escape))]
  expect sent_by(keymap, [0, 1], gap: 1) == [(1, :down(code_of(0))), (201, :down(code_of(1)))]
}

test "a chord of 33 keys is refused, and they lose no press" {
  keys = first_keys(33)
  var keymap = keymap_of(keys)
  expect keymap.bind_chord(0, keys, 50, escape()) fails :chord_too_large
  expect sent_by(keymap, keys, gap: 1) == keys.map(key => (Time(key), Keystroke.down(code_of(key))))
}

test "a chord can have 32 keys, and one that's listed twice counts once" {
  var keymap = keymap_of(first_keys(33))
  keymap.bind_chord(0, first_keys(32) + [0], 50, escape())
  gap = each(0, 1)
  expect sent_by(keymap, first_keys(32), gap) == [(31 * gap, :down(codes.escape))]
}

test "a chord's size is reported first, then its window, and then anything else" {
  readings: List<Routine> =
    each([], [escape()], [escape().settle_after(201)], List.filled(17, escape()))
  before = keymap_of(first_keys(each(0, 33)))
  var keymap = copy before
  expect keymap.bind_chord_readings(0, List.filled(33, Key(0)), 0, readings) fails :chord_too_small
  expect keymap.bind_chord_readings(0, [0, 1], 0, readings) fails :chord_window_too_short
  window: Millis = each(0, 50, 201)
  expect keymap.bind_chord_readings(0, first_keys(33), window, readings) fails :chord_too_large
  expect keymap == before
}

test "a time of 0 is accepted anywhere but in a chord's window" {
  routine = each(escape().wait_for(:pressed_again, 0), escape().settle_after(0))
  var keymap = keymap_of([0, 1])
  expect keymap.bind(0, 2, routine) succeeds
  expect keymap.bind_chord(0, [0, 1], 1, routine) succeeds
}

// This names no limit, so it also fails if the machine's limits come apart from the keymap's.
test "a chord of any size either fires, or is refused and changes nothing" {
  set_time_limit(120s)
  keys = first_keys(each(1..=128))
  window: Millis = each(0, 1, 2, 50, 2047)
  before = keymap_of(keys, delay: each(window, 2047))
  var keymap = copy before
  keymap.bind_chord(0, keys, window, escape()) catch _ {
    expect keymap == before
    return
  }

  expect sent_by(keymap, keys, gap: 0) == [(0, :down(codes.escape))]
}
