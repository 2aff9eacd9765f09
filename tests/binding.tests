// What a keymap accepts and refuses, and what it says when it refuses.

import tryboth { Code, Key, Keymap, KeymapError, Keystroke, Millis, Routine, Time, Trigger }
import tryboth/codes
import tryboth/readings { home_row, tap_hold }
import ./helpers { Recorder, bind_letters, everyday_keymap, key, play, press }

fn first_keys(count: Size) -> List<Key> { List.filled_by(count, key => Key(key)) }

// Each key presses a code of its own, which isn't Escape.
fn keymap_of(keys: [Key], delay: Millis = 200) -> Keymap {
  var keymap = Keymap(delay)
  for key in keys { keymap.bind(0, key, press(code_of(key))) }
  keymap
}

fn code_of(key: Key) -> Code { Code(key + 64) }

fn escape() -> Routine { press(codes.escape) }

// Presses the keys `gap` milliseconds apart, and returns each keystroke with its time.
fn sent_by(keymap: Keymap, keys: [Key], gap: Millis) -> List<(Time, Keystroke)> {
  var recorder = Recorder(keymap)
  for at, key in keys { recorder.press(key, at * gap) }
  recorder.tick(recorder.machine.now + keymap.delay)
  recorder.timed
}

// Keys a and k type themselves, and j is Shift if it's held.
fn chord_keys() -> Keymap {
  var keymap = Keymap(delay: 200)
  bind_letters(edit keymap, "ak")
  keymap.bind_readings(0, key('j'), tap_hold(press(codes.j), press(codes.left_shift), 200))
  keymap
}

test "a key can't be bound twice on one layer" {
  var keymap = Keymap(delay: 200)
  keymap.bind(1, key('a'), press(codes.x))
  keymap.bind(0, key('a'), press(codes.a))
  keymap.bind(2, key('a'), press(codes.y))
  keymap.bind(0, key('l'), Routine().hold_layer(1))
  expect keymap.bind(1, key('a'), Routine()) fails :already_bound(0)
  expect play(keymap, "+l +a") == "+x"
}

test "a keymap refuses what the machine has no room or time for" {
  var keymap = Keymap(delay: 200)
  expect keymap.bind_readings(0, 5, List.filled(17, Routine())) fails :too_many_readings(5)
  expect keymap.bind(0, 5, Routine().settle_after(201)) fails :outlasts_delay(5)
  expect keymap.bind_readings(0, 5, List.filled(16, Routine().settle_after(200))) succeeds
}

test "a wait can't outlast the delay, whatever it's for" {
  var keymap = Keymap(delay: each(200, 300))
  too_long = Routine().wait_for(each(Trigger.all), keymap.delay + 1)
  readings: List<Routine> = each([too_long], [too_long.press(codes.x), press(codes.f)])
  expect keymap.bind_readings(0, 5, readings) fails :outlasts_delay(5)
}

test "a home-row key's term is checked against the delay, and its other times aren't" {
  var keymap = Keymap(delay: 200)
  bind_letters(edit keymap, "dfu")
  too_long = home_row(press(codes.a), press(codes.left_gui), 201, 150, 250)
  expect keymap.bind_readings(0, key('a'), too_long) fails :outlasts_delay(0)
  expect keymap.bind_chord_readings(0, [key('d'), key('f')], 50, too_long) fails :outlasts_delay(3)
  keymap.bind_readings(0, key('a'), home_row(press(codes.a), Routine(), 200, 2047, 2047))
  expect play(keymap, "+u 2046 +a") == "+u 2046 +a"
}

test "a chord with no readings isn't bound" {
  var keymap = chord_keys()
  keymap.bind_chord_readings(0, [key('j'), key('k')], 50, [])
  expect play(keymap, "+j +k -j -k") == "+j +k -j -k"
  keymap.bind_chord(0, [key('j'), key('k')], 50, escape())
  expect play(keymap, "+j +k -j -k") == "+esc -esc"
}

test "a chord that's refused changes nothing" {
  var keymap = chord_keys()
  keymap.bind_chord(0, [key('j'), key('k')], 50, escape())
  keymap.bind_readings(0, key('z'), List.filled(16, Routine()))
  before = keymap
  x = press(codes.x)
  expect keymap.bind_chord(0, [], 50, x) fails :chord_too_small
  expect keymap.bind_chord(0, [key('a'), key('a')], 50, x) fails :chord_too_small
  expect keymap.bind_chord(0, [key('k'), key('j')], 50, x) fails :chord_already_bound
  expect keymap.bind_chord(0, [key('a'), key('b')], 50, x) fails :chord_key_unbound(1)
  expect keymap.bind_chord(0, [key('a'), key('k')], 201, x) fails :outlasts_delay(0)
  expect keymap.bind_chord(0, [key('a'), key('z')], 50, x) fails :too_many_readings(25)
  expect keymap == before
}

test "a key that's listed twice joins its chord once, and may then have 16 readings" {
  var keymap = chord_keys()
  keymap.bind_readings(0, key('z'), List.filled(15, Routine()))
  keymap.bind_chord(0, [key('z'), key('a'), key('z')], 50, press(codes.x))
  expect play(keymap, "+z 10 +a 20 -a -z") == "10 +x 20 -x"
  expect keymap.bind_chord(0, [key('k'), key('z')], 50, Routine()) fails :too_many_readings(25)
}

test "a tap-preferred key takes three readings, which leaves 13 for its chords" {
  var keymap = everyday_keymap()
  readings = tap_hold(press(codes.c), press(codes.left_control), 200, :tap_preferred)
  keymap.bind_readings(0, key('c'), readings)
  (chord, too_many) = ([key('c'), key('e')], List.filled(14, escape()))
  expect keymap.bind_chord_readings(0, chord, 50, too_many) fails :too_many_readings(2)
  expect keymap.bind_chord_readings(0, chord, 50, too_many[..13]) succeeds
}

test "a chord's window of 0 is refused, and one of 1 means the same scan" {
  var keymap = keymap_of(first_keys(33))
  expect keymap.bind_chord(0, [0, 1], 0, escape()) fails :chord_window_too_short
  keymap.bind_chord(0, [0, 1], 1, escape())
  expect sent_by(keymap, [0, 1], gap: 0) == [(0, :down(codes.escape))]
  expect sent_by(keymap, [0, 1], gap: 1) == [(1, :down(code_of(0))), (201, :down(code_of(1)))]
}

test "a chord of 33 keys is refused, and they lose no press" {
  keys = first_keys(33)
  var keymap = keymap_of(keys)
  expect keymap.bind_chord(0, keys, 50, escape()) fails :chord_too_large
  expect sent_by(keymap, keys, gap: 1) == keys.map(key => (Time(key), Keystroke.down(code_of(key))))
}

test "a chord can have 32 keys, and one that's listed twice counts once" {
  var keymap = keymap_of(first_keys(33))
  keymap.bind_chord(0, first_keys(32) + [0], 50, escape())
  gap = each(0, 1)
  expect sent_by(keymap, first_keys(32), gap) == [(31 * gap, :down(codes.escape))]
}

test "a chord's size is reported first, then its window, and then anything else" {
  readings: List<Routine> =
    each([], [escape()], [escape().settle_after(201)], List.filled(17, escape()))
  before = keymap_of(first_keys(each(0, 33)))
  var keymap = copy before
  expect keymap.bind_chord_readings(0, List.filled(33, Key(0)), 0, readings) fails :chord_too_small
  expect keymap.bind_chord_readings(0, [0, 1], 0, readings) fails :chord_window_too_short
  window: Millis = each(0, 50, 201)
  expect keymap.bind_chord_readings(0, first_keys(33), window, readings) fails :chord_too_large
  expect keymap == before
}

test "a time of 0 is accepted anywhere but in a chord's window" {
  routine = each(escape().wait_for(:pressed_again, 0), escape().settle_after(0))
  var keymap = keymap_of([0, 1])
  expect keymap.bind(0, 2, routine) succeeds
  expect keymap.bind_chord(0, [0, 1], 1, routine) succeeds
}

// This names no limit, so it also fails if the machine's limits come apart from the keymap's.
test "a chord of any size either fires, or is refused and changes nothing" {
  set_time_limit(120s)
  keys = first_keys(each(1..=128))
  window: Millis = each(0, 1, 2, 50, 2047)
  before = keymap_of(keys, delay: each(window, 2047))
  var keymap = copy before
  keymap.bind_chord(0, keys, window, escape()) catch _ {
    expect keymap == before
    return
  }

  expect sent_by(keymap, keys, gap: 0) == [(0, :down(codes.escape))]
}

test "a refusal for a limit names that limit" {
  expect "{KeymapError.too_many_readings(7)}" == "key 7 would have more than 16 readings"
  expect "{KeymapError.chord_too_large}" == "a chord can have at most 32 different keys"
  expect "{KeymapError.chord_window_too_short}" == "a chord needs a window of at least 1 ms"
}

fn refusal_of(bind: fn() fails KeymapError) -> Text {
  bind() catch error { return "{error}" }
  "accepted"
}

test "a refusal says what was wrong with the binding" {
  var keymap = keymap_of([5])
  expect refusal_of(() => keymap.bind(0, 5, escape())) == "key 5 is already bound on that layer"
  expect refusal_of(() => keymap.bind(0, 6, escape().wait_for(:let_go, 201)))
    == "a reading of key 6 names a time that's past the keymap's delay"
  expect refusal_of(() => keymap.bind_chord(0, [5], 50, escape()))
    == "a chord needs at least two different keys"
  expect refusal_of(() => keymap.bind_chord(0, [5, 6], 50, escape()))
    == "key 6 has to be bound on that layer before it joins a chord"

  keymap.bind(0, 6, escape())
  keymap.bind_chord(0, [5, 6], 50, escape())
  expect refusal_of(() => keymap.bind_chord(0, [5, 6], 50, escape()))
    == "that chord is already bound on that layer"
}
