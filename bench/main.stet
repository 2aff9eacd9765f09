// Times the machine on ten million events, for ordinary keymaps and for the slowest kind.

import random
import tryboth { Code, Key, Keymap, Machine, Routine, Time }
import tryboth/codes
import tryboth/readings { tap_hold }

const event_count = 10_000_000
const key_count = 32

data Event { key: Key, is_press: Bool, at: Time }

fn letter(key: Key) -> Routine { Routine().press(codes.a + Code(key)) }

fn plain_keymap() -> Keymap {
  var keymap = Keymap(delay: 200)
  for key in 0..key_count { keymap.bind(0, key, letter(key)) }
  keymap
}

// Every key is a tap-hold, and is in a chord with its neighbor.
fn ambiguous_keymap() -> Keymap {
  var keymap = Keymap(delay: 200)
  shift = Routine().press(codes.left_shift)
  for key in 0..key_count {
    keymap.bind_readings(0, key, tap_hold(letter(key), shift, 200))
  }

  for key in 0..key_count by 2 { keymap.bind_chord(0, [key, key + 1], 50, letter(key)) }
  keymap
}

// Every key has all 16 readings, and typing this fast is always decided by a full backlog.
fn slowest_keymap() -> Keymap {
  var keymap = Keymap(delay: 2047)
  for key in 0..key_count {
    keymap.bind_readings(0, key, List.filled(16, letter(key).unless(:pressed_again)))
  }

  keymap
}

// Rolls over the keys, with up to two down at once. No key comes again for at least 32 events.
fn typing() -> List<Event> {
  var rng = random.new(1), events = List<Event>(), at: Time = 0, previous: Key = 0
  while events.size < event_count {
    key = (previous + 1 + rng.below(2)) % key_count
    is_roll = rng.below(3) == 0
    for is_press in [is_roll, not is_roll] {
      at += rng.below(100)
      events.push(Event { key: if is_press { key } else { previous }, is_press, at })
    }

    previous = key
  }

  events
}

fn time(name: Str, take keymap: Keymap, events: [Event]) {
  var machine = Machine(keymap), sent = 0
  start = Clock.monotonic()
  for event in events {
    if event.is_press {
      machine.press(event.key, event.at, _ => { sent += 1 })
    } else {
      machine.release(event.key, event.at, _ => { sent += 1 })
    }
  }

  nanoseconds = (Clock.monotonic() - start).micros() * 1000 / event_count
  Console.print("{name}: {nanoseconds} ns an event, {sent.with_commas()} keystrokes")
}

fn main() {
  events = typing()
  time("plain keys", plain_keymap(), events)
  time("tap, hold and chord", ambiguous_keymap(), events)
  time("16 threads, full backlog", slowest_keymap(), events)
}
