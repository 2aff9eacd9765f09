// What the machine makes of a call that comes out of order or changes no key, and of a large time.

import tryboth { Keymap, OutOfOrder, Routine, Time }
import tryboth/codes
import ./helpers { Recorder, bind_letters, key, play, press }

fn one_letter() -> Keymap {
  var keymap = Keymap(delay: 200)
  bind_letters(edit keymap, "a")
  keymap
}

test "a time that goes backward is refused, and the call can be made again" {
  var recorder = Recorder(one_letter())
  recorder.press(key('a'), 100)
  expect recorder.release(key('a'), 99) fails OutOfOrder { at: 99, latest: 100 }

  recorder.release(key('a'), recorder.machine.now)
  expect recorder.sent() == [:down(codes.a), :up(codes.a)]
}

test "a refused call says which times were out of order" {
  expect "{OutOfOrder { at: 5, latest: 9 }}" == "the time 5 ms was given after 9 ms"
}

test "unbound keys, repeated presses and stray releases do nothing" {
  expect play(one_letter(), "+z -z -a +a +a -a -a") == "+a -a"
}

test "the deadline comes on time, however long the clock has run" {
  start: Time = each(0, (1 << 32) - 100, (1 << 56) - 200)
  var keymap = Keymap(delay: 200)
  keymap.bind_readings(0, 0, [press(codes.a).unless(:let_go), Routine()])

  var recorder = Recorder(keymap)
  recorder.press(0, start)
  recorder.tick(start + 199)
  expect recorder.sent().is_empty() and recorder.machine.next_tick() == start + 200
  recorder.tick(start + 200)
  expect recorder.sent() == [:down(codes.a)]
}
