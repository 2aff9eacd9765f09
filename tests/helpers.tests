// What the other files here share, for building a keymap and typing on it. It has no tests.

import tryboth { Code, Key, Keymap, Keystroke, Machine, Millis, Routine, Time }
import tryboth/codes

// A time limit that leaves a script a moment that's after the press and before the limit.
pub type Term = Millis where it > 1

// Keys are named by letters.
pub fn key(letter: u8) -> Key { Int(letter) - Int('a') }

pub fn press(code: Code) -> Routine { Routine().press(code) }

// Has each of these keys type its own letter on layer 0.
pub fn bind_letters(edit keymap: Keymap, letters: Str) {
  for letter in letters.bytes {
    keymap.bind(0, key(letter), press(codes.a + Code(key(letter))))
  }
}

// Plays a script such as "+a 30 -a", in which a number moves the clock to that many milliseconds,
// a tick at a time. Returns the keystrokes in the same form, so "30 +x -x" was all sent at 30.
// A word that names one of the `others` changes to that keymap.
pub fn play(keymap: Keymap, script: Str, others: Map<Text, Keymap> = Map()) -> Text {
  var machine = Machine(keymap), sent = List<(Time, Keystroke)>(), now: Time = 0
  for word in script.words() {
    if word.to_int() is some(until) {
      while now < until {
        now += 1
        machine.tick(now, stroke => sent.push((now, stroke)))
      }
    } else if others.get(word) is some(other) {
      machine.change_keymap(other, now, stroke => sent.push((now, stroke)))
    } else if word[0] == '+' {
      machine.press(key(word[1]), now, stroke => sent.push((now, stroke)))
    } else {
      machine.release(key(word[1]), now, stroke => sent.push((now, stroke)))
    }
  }

  var words = List<Text>(), last_time = 0
  for (time, stroke) in sent {
    if time > last_time { words.push("{time}") }
    words.push(shown(stroke))
    last_time = time
  }

  words.join(" ")
}

fn shown(stroke: Keystroke) -> Text {
  match stroke {
    :down(code) => "+{name(code)}"
    :up(code) => "-{name(code)}"
  }
}

fn name(code: Code) -> Text {
  if code == codes.left_shift { return "shift" }
  if code == codes.left_control { return "ctrl" }
  if code == codes.left_alt { return "alt" }
  if code == codes.left_gui { return "gui" }
  if code == codes.tab { return "tab" }
  if code == codes.escape { return "esc" }
  if code == codes.backspace { return "backspace" }
  if code == codes.space { return "space" }
  if codes.digit_1 <= code <= codes.digit_9 { return "{Int(code - codes.digit_1) + 1}" }
  "{Char(u8(code - codes.a) + 'a')}"
}
