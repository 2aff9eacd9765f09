// What a change of keymap decides, keeps and replaces.

import tryboth { Code, Keymap, Machine, Millis, OutOfOrder, Routine }
import tryboth/codes
import tryboth/readings { double_tap, home_row }
import ./helpers { Recorder, bind_letters, everyday_keymap, key, play, press }

// Key f is a home-row key and x is a double tap. Key t locks layer 1 and l holds it, and there e
// is a digit.
fn letters(delay: Millis, streak: Millis, repeat: Millis, digit: Code) -> Keymap {
  var keymap = Keymap(delay)
  bind_letters(edit keymap, "ejk")
  home = home_row(press(codes.f), press(codes.left_shift), delay, streak, repeat)
  keymap.bind_readings(0, key('f'), home)
  keymap.bind_readings(0, key('x'), double_tap(press(codes.x), press(codes.y), 200))
  keymap.bind(0, key('t'), Routine().toggle_layer(1))
  keymap.bind(0, key('l'), Routine().hold_layer(1))
  keymap.bind(1, key('e'), press(digit))
  keymap
}

fn prose() -> Keymap {
  var keymap = letters(delay: 200, streak: 150, repeat: 250, digit: codes.digit_1)
  keymap.set_hand([key('e'), key('f')], :left)
  keymap.bind_chord(0, [key('j'), key('k')], 50, press(codes.escape))
  keymap
}

fn slow() -> Keymap {
  letters(delay: 300, streak: 100, repeat: 400, digit: codes.digit_2)
}

fn game() -> Keymap {
  var keymap = Keymap(delay: 0)
  keymap.bind(0, key('e'), press(codes.w))
  keymap.bind(0, key('f'), press(codes.g))
  keymap
}

// Plays a script on a machine that starts on prose.
fn run(script: Str) -> Text {
  play(prose(), script, Map.of_pairs([("prose", prose()), ("slow", slow()), ("game", game())]))
}

test "keys take the new keymap's bindings, and do nothing if it has none" {
  expect run("+e 40 -e 100 game +e 140 -e 200 +j 240 -j 500 +f 900 -f")
    == "+e 40 -e 100 +w 140 -w 500 +g 900 -g"
}

test "keys take the new keymap's delay and chords" {
  expect run("slow 100 +f 500 -f 600 +j 610 +k 650 -j 660 -k")
    == "400 +shift 500 -shift 600 +j 610 +k 650 -j 660 -k"
}

test "keys take the new keymap's hands" {
  expect run("slow 100 +f 140 +e 190 -e 220 -f") == "190 +shift +e -e 220 -shift"
  expect run("prose 100 +f 140 +e 190 -e 220 -f") == "190 +f +e -e 220 -f"
}

test "a locked layer stays locked through a change, even while nothing is bound on it" {
  expect run("+t 30 -t 100 game 200 +e 240 -e 300 slow 400 +e 440 -e 500 +t 530 -t 600 +e 640 -e")
    == "200 +w 240 -w 400 +2 440 -2 600 +e 640 -e"

  var machine = Machine(prose())
  machine.press(key('t'), 0, _ => {})
  machine.release(key('t'), 30, _ => {})
  machine.change_keymap(game(), 100, _ => {})
  expect machine.is_layer_on(1)
}

test "what was last typed still counts, by the new keymap's times" {
  expect run("+e 40 -e 50 slow 99 +f 600 -f") == "+e 40 -e 99 +f 600 -f"
  expect run("+e 40 -e 50 slow 100 +f 600 -f") == "+e 40 -e 400 +shift 600 -shift"
  expect run("+f 60 -f 100 slow 399 +f 900 -f") == "60 +f -f 399 +f 900 -f"
  expect run("+f 60 -f 100 slow 400 +f 900 -f") == "60 +f -f 700 +shift 900 -shift"
}

test "a change first does what a tick would, by the old keymap" {
  var recorder = Recorder(prose())
  recorder.press(key('x'), 0)
  recorder.release(key('x'), 50)
  expect recorder.sent().is_empty()
  recorder.change_keymap(game(), 200)
  expect recorder.sent() == [:down(codes.x), :up(codes.x)] and recorder.machine.next_tick() is none
}

test "a change is refused if its time goes backward, and otherwise sets the clock" {
  var recorder = Recorder(prose())
  recorder.press(key('e'), 100)
  recorder.release(key('e'), 140)
  expect recorder.change_keymap(game(), 139) fails OutOfOrder { at: 139, latest: 140 }

  recorder.press(key('e'), 200)
  recorder.release(key('e'), 240)
  recorder.change_keymap(game(), 300)
  expect recorder.press(key('e'), 299) fails OutOfOrder { at: 299, latest: 300 }

  expect recorder.sent() == [:down(codes.e), :up(codes.e), :down(codes.e), :up(codes.e)]
}

test "a code that's down at a change stays down until its key is let go" {
  keymap = each("prose", "slow", "game", "game slow game")
  expect run("+e 100 {keymap} 150 -e") == "+e 150 -e"
  expect run("+f 250 {keymap} 300 -f") == "200 +shift 300 -shift"
  expect run("+j 10 +k 20 {keymap} 30 -j 40 -k") == "10 +esc 40 -esc"
}

test "the old keymap decides an undecided key at once, as at its deadline" {
  keymap = each("prose", "slow", "game", "game slow game")
  expect run("+f 50 {keymap} 80 -f") == "50 +shift 80 -shift"
  expect run("+j 20 {keymap} 80 -j") == "20 +j 80 -j"
  expect run("+x 30 -x 50 {keymap} 999") == "50 +x -x"
}

test "a change drops a key whose only reading is still waiting" {
  var keymap = everyday_keymap()
  keymap.bind(0, key('o'), Routine().wait_for(:let_go, 200).tap(codes.o))
  expect play(keymap, "+o 40 -o 999") == "40 +o -o"
  expect play(keymap, "+o 20 same 40 -o 999", Map.of_pairs([("same", keymap)])) == ""
}

test "keys that are held back at a change take effect in order, and mean what they would have" {
  expect run("+f 10 +j 20 +k 30 +e 40 game 50 -e -j -k -f") == "40 +shift +esc +e 50 -e -esc -shift"
  expect run("+f 10 +l 20 +e 30 game 50 -e -l -f") == "30 +shift +1 50 -1 -shift"
  expect run("+e 200 +f 210 -e 220 game 230 -f") == "+e 210 -e 220 +shift 230 -shift"
  expect run("+f 200 +j 210 -f 220 game 230 -j") == "200 +shift 220 +j -shift 230 -j"
}

test "a key that a change decides locks its layer, and counts as typing" {
  expect run("+f 10 +t 20 slow 30 -f -t 40 +e") == "20 +shift 30 -shift 40 +2"
  expect run("+x 10 -x 50 slow 99 +f 999") == "50 +x -x 99 +f"
  expect run("+x 10 -x 50 slow 100 +f 999") == "50 +x -x 400 +shift"

  // The letter f was rejected, so there's no repeat.
  expect run("+f 10 slow 20 -f 30 +f 999") == "10 +shift 20 -shift 330 +shift"
}

test "a press after a change joins no earlier double tap or chord" {
  expect run("+x 10 -x 20 prose 30 +x 40 -x 999") == "20 +x -x 230 +x -x"
  expect run("+j 10 prose 20 +k 100 -j -k") == "10 +j 70 +k 100 -j -k"
}

test "a layer that's only held goes off at a change, until its key is pressed again" {
  expect run("+l 10 prose 20 +e 30 -e 40 -l 50 +l 60 +e") == "20 +e 30 -e 60 +1"
  expect run("+l +t -t 10 slow 20 -l 30 +e") == "30 +2"
}

test "a key that's down at a change takes its new meaning only once it's been let go" {
  expect run("+e 10 game 20 +e 30 -e 40 +e 50 -e") == "+e 30 -e 40 +w 50 -w"
  expect run("+t 10 slow 20 +t 30 -t 40 +e") == "40 +2"
}

test "the release of a key that was down at a change waits its turn, and rules out its chord" {
  expect run("+f 200 slow 210 +x 220 -f -x 999") == "200 +shift 410 +x -shift -x"
  expect run("slow +j 10 prose 20 +k 30 -j 999") == "+j 30 +k -j"
}

test "a key that was down at a change stops repeating when it's let go behind an undecided key" {
  keymap = everyday_keymap()
  expect play(keymap, "+b 100 same 590 +f 600 -b 900 -f", Map.of_pairs([("same", keymap)]))
    == "+backspace 600 -backspace 790 +shift 900 -shift"
}

test "a change that's refused decides nothing, and ends no hold" {
  var recorder = Recorder(prose())
  recorder.press(key('l'), 100)
  recorder.press(key('f'), 100)
  expect recorder.change_keymap(game(), 99) fails OutOfOrder { .. }
  expect recorder.sent().is_empty()
    and recorder.machine.is_layer_on(1)
    and recorder.machine.next_tick() == 300
}
