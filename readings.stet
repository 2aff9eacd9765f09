// The readings of common kinds of key, ready for `Keymap.bind_readings`. They're ordinary routines,
// so they also show how to write your own.

pub module

import ./tryboth { Millis, Routine }

// What makes a tap-hold key count as held before its time is up.
pub type Flavor =
  | tap_preferred   // Nothing does. This is the safest for fast typing.
  | balanced        // Another key is pressed and let go while this one is down.
  | hold_preferred  // Another key is pressed while this one is down.

// A key that runs `hold` if it's kept down for `term` milliseconds, and otherwise `tap`. If it's
// let go sooner, and `tap` has conditions that rule it out, it runs neither.
pub fn tap_hold(
  tap: Routine,
  hold: Routine,
  term: Millis,
  flavor: Flavor = :balanced,
) -> List<Routine> {
  while_down = Routine().unless(:let_go)
  held_long = while_down.settle_after(term).then(hold)
  match flavor {
    // A reading that's the only one left wins at once, so the hold needs company if the tap is
    // ruled out. A copy lasts just as long as it does, and so holds nothing else back.
    :tap_preferred => [held_long, held_long, tap]
    :balanced => [while_down.wait_for(:other_tapped, term).then(hold), held_long, tap]
    :hold_preferred => [while_down.wait_for(:other_pressed, term).then(hold), held_long, tap]
  }
}

// A key that runs `twice` if it's pressed again within `term` milliseconds, with no other key
// pressed in between, and otherwise `once`.
pub fn double_tap(once: Routine, twice: Routine, term: Millis) -> List<Routine> {
  [Routine().unless(:other_pressed).wait_for(:pressed_again, term).then(twice), once]
}

// A tap-hold for a key or a chord that you also type prose on. It's `tap` at once if anything was
// typed in the last `streak` milliseconds, or if it typed last itself, in the last `repeat`.
//
// Otherwise it's `tap` if it's let go or a key on its own hand is tapped, and `hold` if any other
// key is tapped or `term` is up, whichever comes first. A mere press decides nothing, so that one
// hand can hold several. See `Keymap.set_hand`.
pub fn home_row(
  tap: Routine,
  hold: Routine,
  term: Millis,
  streak: Millis,
  repeat: Millis,
) -> List<Routine> {
  after_pause = Routine().not_in_streak(streak).not_on_repeat(repeat)
  while_down = after_pause.unless(:let_go).unless(:same_hand_tapped)
  [
    while_down.wait_for(:other_tapped, term).then(hold),
    while_down.settle_after(term).then(hold),
    tap,
  ]
}
