// Lets a test write what was typed, and what came of it, as text.

import tryboth { Code, Key, Keymap, Keystroke, Machine }
import tryboth/codes

// Keys are named by letters.
pub fn key(letter: u8) -> Key { Int(letter) - Int('a') }

// Plays events such as "+a -a", and returns the keystrokes in the same form.
pub fn play(keymap: Keymap, script: Str) -> Text {
  var machine = Machine(keymap), sent = List<Text>()
  for word in script.words() {
    if word[0] == '+' {
      machine.press(key(word[1]), stroke => sent.push(shown(stroke)))
    } else {
      machine.release(key(word[1]), stroke => sent.push(shown(stroke)))
    }
  }

  sent.join(" ")
}

fn shown(stroke: Keystroke) -> Text {
  match stroke {
    :down(code) => "+{name(code)}"
    :up(code) => "-{name(code)}"
  }
}

fn name(code: Code) -> Text {
  if code == codes.left_shift { return "shift" }
  if code == codes.escape { return "esc" }
  "{Char(u8(code - codes.a) + 'a')}"
}
