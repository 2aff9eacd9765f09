// What the other files here share, for building a keymap and typing on it. It has no tests.

import tryboth { Code, Key, Keymap, Keystroke, Machine, Millis, Routine, Time }
import tryboth/codes
import tryboth/readings { home_row }

// A time limit that leaves a script a moment that's after the press and before the limit.
pub type Term = Millis where it > 1

// Keys are named by letters.
pub fn key(letter: u8) -> Key { Int(letter) - Int('a') }

pub fn press(code: Code) -> Routine { Routine().press(code) }

// A home-row key with a streak time of 150 and a repeat time of 250.
pub fn home(tap: Code, hold: Code, term: Millis = 200) -> List<Routine> {
  home_row(press(tap), press(hold), term, streak: 150, repeat: 250)
}

// Has each of these keys type its own letter on layer 0.
pub fn bind_letters(edit keymap: Keymap, letters: Str) {
  for letter in letters.bytes {
    keymap.bind(0, key(letter), press(codes.a + Code(key(letter))))
  }
}

// One key has the readings, and keys a, e, j, k and w type themselves.
pub fn keymap_with(letter: u8, readings: [Routine], delay: Millis = 300) -> Keymap {
  var keymap = Keymap(delay)
  keymap.bind_readings(0, key(letter), readings)
  bind_letters(edit keymap, "aejkw")
  keymap
}

// Keys e, j and k type themselves, b is Backspace, s is Space and q is =. Key f is a home-row key.
pub fn everyday_keymap(streak: Millis = 150) -> Keymap {
  readings = home_row(press(codes.f), press(codes.left_shift), 200, streak, repeat: 250)
  var keymap = Keymap(delay: 200)
  bind_letters(edit keymap, "ejk")
  keymap.bind(0, key('b'), press(codes.backspace))
  keymap.bind(0, key('s'), press(codes.space))
  keymap.bind(0, key('q'), press(codes.equals))
  keymap.bind_readings(0, key('f'), readings)
  keymap
}

// A machine, and the keystrokes that it has sent, even in a call that was refused.
pub type Recorder {
  pub readonly machine: Machine,
  pub readonly timed: List<(Time, Keystroke)> = [],
}

pub fn Recorder.new(take keymap: Keymap) -> Recorder { Recorder { machine: Machine(keymap) } }

pub fn Recorder.press(edit self, switch: Key, at: Time) {
  @machine.press(switch, at, stroke => @timed.push((at, stroke)))
}

pub fn Recorder.release(edit self, switch: Key, at: Time) {
  @machine.release(switch, at, stroke => @timed.push((at, stroke)))
}

pub fn Recorder.tick(edit self, at: Time) { @machine.tick(at, stroke => @timed.push((at, stroke))) }

pub fn Recorder.change_keymap(edit self, take keymap: Keymap, at: Time) {
  @machine.change_keymap(keymap, at, stroke => @timed.push((at, stroke)))
}

pub fn Recorder.sent(self) -> List<Keystroke> { @timed.map(((_, stroke)) => stroke) }

// Returns what has been sent, and forgets it.
pub fn Recorder.take_sent(edit self) -> List<Keystroke> {
  sent = @sent()
  @timed.clear()
  sent
}

// Runs a script such as "+a 30 -a", in which a number moves the clock to that many milliseconds,
// a tick at a time. A word that names one of the `others` changes to that keymap.
pub fn record(keymap: Keymap, script: Str, others: Map<Text, Keymap> = Map()) -> Recorder {
  var recorder = Recorder(keymap)
  for word in script.words() {
    now = recorder.machine.now
    if word.to_int() is some(until) {
      for at in now + 1..=until { recorder.tick(at) }
    } else if others.get(word) is some(other) {
      recorder.change_keymap(other, now)
    } else if word[0] == '+' {
      recorder.press(key(word[1]), now)
    } else {
      recorder.release(key(word[1]), now)
    }
  }

  recorder
}

// Runs a script, and returns the keystrokes in the same form, so "30 +x -x" was all sent at 30.
pub fn play(keymap: Keymap, script: Str, others: Map<Text, Keymap> = Map()) -> Text {
  var words = List<Text>(), last_time = 0
  for (time, stroke) in record(keymap, script, others).timed {
    if time > last_time { words.push("{time}") }
    words.push(shown(stroke))
    last_time = time
  }

  words.join(" ")
}

fn shown(stroke: Keystroke) -> Text {
  match stroke {
    :down(code) => "+{name(code)}"
    :up(code) => "-{name(code)}"
  }
}

fn name(code: Code) -> Text {
  if code == codes.left_shift { return "shift" }
  if code == codes.left_control { return "ctrl" }
  if code == codes.left_alt { return "alt" }
  if code == codes.left_gui { return "gui" }
  if code == codes.tab { return "tab" }
  if code == codes.escape { return "esc" }
  if code == codes.backspace { return "backspace" }
  if code == codes.space { return "space" }
  if code == codes.equals { return "=" }
  if codes.digit_1 <= code <= codes.digit_9 { return "{Int(code - codes.digit_1) + 1}" }
  "{Char(u8(code - codes.a) + 'a')}"
}
