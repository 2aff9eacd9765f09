// Which keys share a hand, and the triggers that ask.

import tryboth { Hand, Keymap, Routine, Trigger }
import tryboth/codes
import ./helpers { bind_letters, key, play, press }

// Keys e and f are on the left hand, u is on the right, and s is on neither. Key f is x if it meets
// the conditions.
fn two_hands(conditions: Routine) -> Keymap {
  var keymap = Keymap(delay: 200)
  keymap.set_hand([key('e'), key('f')], :left)
  keymap.set_hand([key('u')], :right)
  keymap.bind_readings(0, key('f'), [conditions.press(codes.x), press(codes.f)])
  bind_letters(edit keymap, "esu")
  keymap
}

fn waiting_for(trigger: Trigger) -> Routine { Routine().wait_for(trigger, 100) }

test "a reading can wait for a key on its own hand" {
  expect play(two_hands(waiting_for(:same_hand_pressed)), "+f 10 +e 20 -e") == "10 +x +e 20 -e"
  expect play(two_hands(waiting_for(:same_hand_tapped)), "+f 10 +e 20 -e") == "20 +x +e -e"
}

test "a key on a reading's own hand can rule it out" {
  expect play(two_hands(Routine().unless(:same_hand_pressed)), "+f 10 +e 20 -e") == "10 +f +e 20 -e"
  expect play(two_hands(Routine().unless(:same_hand_tapped)), "+f 10 +e 20 -e") == "20 +f +e -e"
}

test "a key on the other hand, or on neither, is no same-hand trigger" {
  trigger = each(Trigger.same_hand_pressed, Trigger.same_hand_tapped)
  tap = each("+u -u", "+s -s")
  expect play(two_hands(waiting_for(trigger)), "+f 10 {tap} 999") == "100 +f {tap}"
  expect play(two_hands(Routine().unless(trigger)), "+f 10 {tap} 999") == "200 +x {tap}"
}

test "a key's own events, and a roll off an earlier key, aren't a tap on its hand" {
  keymap = two_hands(Routine().unless(:same_hand_tapped).unless(:same_hand_pressed))
  expect play(keymap, "+e 10 +f 20 -e 30 -f 40 +f 210") == "+e 20 -e 210 +x -x"
}

test "a key on the same hand is still another key" {
  expect play(two_hands(waiting_for(:other_pressed)), "+f 10 +e") == "10 +x +e"
  expect play(two_hands(waiting_for(:other_tapped)), "+f 10 +e 20 -e") == "20 +x +e -e"
  expect play(two_hands(Routine().unless(:other_pressed)), "+f 10 +e") == "10 +f +e"
  expect play(two_hands(Routine().unless(:other_tapped)), "+f 10 +e 20 -e") == "20 +f +e -e"
}

test "an event that both ends a wait and rules the reading out, rules it out" {
  (veto, awaited) = each(
    (Trigger.same_hand_pressed, Trigger.other_pressed),
    (Trigger.other_pressed, Trigger.same_hand_pressed),
    (Trigger.same_hand_tapped, Trigger.other_tapped),
    (Trigger.other_tapped, Trigger.same_hand_tapped),
  )

  expect play(two_hands(Routine().unless(veto).wait_for(awaited, 100)), "+f +e -e") == "+f +e -e"
}

test "a key is on the hand that it was last given, and keys on neither hand share none" {
  var keymap = two_hands(waiting_for(:same_hand_pressed))
  (f_hand, e_hand) = (each(Hand.all), each(Hand.all))
  keymap.set_hand([key('f')], f_hand)
  keymap.set_hand([key('e')], e_hand)
  is_shared = f_hand == e_hand and f_hand is not :neither
  expect play(keymap, "+f +e 999") == if is_shared { "+x +e" } else { "100 +f +e" }
}

test "a key is on its hand on every layer" {
  var keymap = two_hands(Routine())
  keymap.bind(0, key('l'), Routine().hold_layer(15))
  keymap.bind(15, key('f'), waiting_for(:same_hand_pressed).press(codes.y))
  expect play(keymap, "+l +f 10 +e") == "10 +y +e"
}

test "a chord is on a hand only if all of its keys are" {
  var keymap = two_hands(Routine())
  readings = [waiting_for(:same_hand_pressed).press(codes.y), press(codes.z)]
  keymap.bind_chord_readings(0, [key('f'), key('s')], 50, readings)
  hand = each(Hand.all)
  keymap.set_hand([key('s')], hand)
  expect play(keymap, "{each("+f +s", "+s +f")} 10 +e 999")
    == if hand is :left { "10 +y +e" } else { "100 +z +e" }
}
