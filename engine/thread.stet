// Runs one reading of an undecided key.
//
// A thread has no way to reach the computer or the layers. It steps over its effects, which stay
// held back in its routine, so that it needs no buffer however long they are.

must not panic

import ./backlog { Event }
import ./bytecode { Millis, Trigger, Word, decode, max_millis }
import ./hands { Hands }
import ./keymap { Reading }
import ./keys { Key, KeySet }

// A finished thread has reached the end of its routine, and can win. A veto may still rule it out.
pub type Stage = waiting(Trigger) | finished | ruled_out

pub type Thread {
  pub readonly stage: Stage = :ruled_out,
  pub readonly next_word: Size = 0,
  vetoes: u8 = 0,  // This has a bit for each trigger that would rule the thread out.
  settles_at: Millis = max_millis,
  gives_up_at: Millis = max_millis,
  // How many events it took to get this far, counting the press that began the race.
  pub readonly events_used: Size = 1,
}

// Returns a thread that isn't in use.
pub fn Thread.new() -> Thread {
  claim result.stage is :ruled_out

  Thread {}
}

pub fn Thread.start(words: [Word]) -> Thread {
  // It reads from the first word, and an `unless` lasts to the deadline if no word says otherwise.
  claim result.has_run(words, Thread { next_word: 0, settles_at: max_millis })
  claim result.events_used == 1
  claim if every word in words { decode(word) is :effect(_) } { result.is_settled() }

  var thread = Thread {}
  thread.resume(words)
  thread
}

pub fn Thread.is_alive(self) -> Bool { @stage is not :ruled_out }

// Whether nothing can rule the thread out any more.
pub fn Thread.is_settled(self) -> Bool { @stage is :finished and @vetoes == 0 }

// Returns how long after the press the thread may win or lose, if no event comes first.
pub fn Thread.timer(self) -> Millis? {
  match @stage {
    :waiting(_) => @gives_up_at
    :finished if @vetoes != 0 => @settles_at
    :finished | :ruled_out => none
  }
}

// Tells the thread how long it has been since the press.
pub fn Thread.pass_time(edit self, elapsed: Int) {
  // A wait ends exactly at its limit, and the last `unless` lapses exactly at its `settle_after`.
  claim self == match old @stage {
    :waiting(_) if elapsed >= @gives_up_at => Thread { ..old self, stage: :ruled_out }
    :finished if elapsed >= @settles_at => Thread { ..old self, vetoes: 0 }
    else => old self
  }

  if @stage is :finished and elapsed >= @settles_at { @vetoes = 0 }
  if @stage is :waiting(_) and elapsed >= @gives_up_at { @stage = :ruled_out }
}

// Shows the thread the latest of `events_seen` events. Of the keys that were pressed during the
// race, `was_down` has those that were still down just before it. `same_hand` has all the keys on
// the hand that the event's key is on.
pub fn Thread.observe(
  edit self,
  reading: Reading,
  event: Event,
  was_down: KeySet,
  same_hand: KeySet,
  events_seen: Size,
) {
  spec was = old self

  claim @is_alive()
    == (was.is_alive() and not was.is_ruled_out_by(event, reading.keys, was_down, same_hand))
  claim if @is_alive() and was.has_wait_ended_by(event, reading.keys, was_down, same_hand) {
    @events_used == events_seen and @has_run(reading.words, was)
  } else {
    @has_stayed(was, is_trigger(event, :pressed_again, reading.keys, was_down, same_hand))
  }

  // This is only a shortcut, for a thread that the event can't matter to, whichever key it's of.
  if @stage is not :waiting(_) and @vetoes & possible_triggers(event) == 0 { return }

  trigger = trigger_of(event, reading.keys, was_down) else return
  var triggers = bit(trigger)

  // Most keymaps have no hands, and testing for that first is quicker.
  if not same_hand.is_empty() and same_hand.has_all(reading.keys) {
    if trigger is :other_pressed { triggers |= bit(:same_hand_pressed) }
    if trigger is :other_tapped { triggers |= bit(:same_hand_tapped) }
  }

  // The bits are just the triggers that the event is. The claims are slow to prove without this.
  prove every kind: Trigger {
    (triggers & bit(kind) != 0) == is_trigger(event, kind, reading.keys, was_down, same_hand)
  }

  if @vetoes & triggers != 0 { @stage = :ruled_out }
  :waiting(awaited) = @stage else return

  if trigger is :pressed_again {
    // A winner swallows its keys' presses, so it mustn't pass over one that it didn't ask for.
    if awaited is not :pressed_again {
      @stage = :ruled_out
      return
    }

    // Only part of a chord is down, and that part has to stay down until the rest joins it.
    if not was_down.union(KeySet.only(event.key)).has_all(reading.keys) {
      @vetoes |= bit(:let_go)
      return
    }
  }

  if triggers & bit(awaited) != 0 {
    @events_used = events_seen
    @resume(reading.words)
  }
}

// Tells the thread that its layer has been left, so that no later press can belong to it.
pub fn Thread.leave_layer(edit self) {
  if @stage is :waiting(:pressed_again) { @stage = :ruled_out }
}

// Letting go of another key that was down before the race began is just a roll, and means nothing.
fn trigger_of(event: Event, own_keys: KeySet, was_down: KeySet) -> Trigger? {
  if own_keys.has(event.key) {
    return if event.is_press { :pressed_again } else { :let_go }
  }

  if event.is_press { return :other_pressed }
  if was_down.has(event.key) { :other_tapped } else { none }
}

fn possible_triggers(event: Event) -> u8 {
  if event.is_press {
    bit(:pressed_again) | bit(:other_pressed) | bit(:same_hand_pressed)
  } else {
    bit(:let_go) | bit(:other_tapped) | bit(:same_hand_tapped)
  }
}

// Runs up to the next wait, or to the end. Every press is about a fifth slower if this isn't
// inlined.
inline fn Thread.resume(edit self, words: [Word]) {
  claim terminates
  claim @has_run(words, old self) and @events_used == old @events_used

  @vetoes = 0
  @stage = :finished
  while @stage is :finished and @next_word < words.size {
    invariant @has_read(words, old self)

    match decode(words[@next_word]) {
      :effect(_) => {}
      :not_in_streak(_) | :not_on_repeat(_) => {}  // These were judged before the thread began.
      :unless(trigger) => @vetoes |= bit(trigger)
      :settle_after(millis) => @settles_at = millis
      :wait_for(trigger, millis) => {
        @stage = :waiting(trigger)
        @gives_up_at = millis
      }
    }

    @next_word += 1
  }
}

fn bit(trigger: Trigger) -> u8 { u8(1) << Int(trigger) }

// Whether an `unless` is in force for a trigger.
spec fn Thread.vetoes_on(self, trigger: Trigger) -> Bool { @vetoes & bit(trigger) != 0 }

// An event only rules a reading out by an `unless`, or as a second press that it didn't ask for.
spec fn Thread.is_ruled_out_by(
  self,
  event: Event,
  keys: KeySet,
  was_down: KeySet,
  same_hand: KeySet,
) -> Bool {
  is_own_press = is_trigger(event, :pressed_again, keys, was_down, same_hand)
  if is_own_press and @stage is :waiting(awaited) and awaited is not :pressed_again { return true }
  any trigger: Trigger {
    @vetoes_on(trigger) and is_trigger(event, trigger, keys, was_down, same_hand)
  }
}

// A wait ends when its trigger comes, but a wait for a press needs all of a chord's keys down.
spec fn Thread.has_wait_ended_by(
  self,
  event: Event,
  keys: KeySet,
  was_down: KeySet,
  same_hand: KeySet,
) -> Bool {
  :waiting(awaited) = @stage else return false
  are_all_down = every key: Key { not keys.has(key) or key == event.key or was_down.has(key) }
  is_trigger(event, awaited, keys, was_down, same_hand)
    and (awaited is not :pressed_again or are_all_down)
}

// Whether the thread hasn't moved on. A press of part of its chord adds an `unless(:let_go)`.
spec fn Thread.has_stayed(self, earlier: Thread, is_own_press: Bool) -> Bool {
  if not @is_alive() { return @events_used == earlier.events_used }
  is_gathering = is_own_press and @stage is :waiting(_)
  self == Thread { ..earlier, vetoes: earlier.vetoes | if is_gathering { bit(:let_go) } else { 0 } }
}

// Whether the thread has run on from an earlier state to its next wait, or else to the end.
spec fn Thread.has_run(self, words: [Word], earlier: Thread) -> Bool {
  @has_read(words, earlier) and (@stage is :waiting(_) or @next_word >= words.size)
}

// Whether the thread has obeyed each word since an earlier state, and has run past no wait.
spec fn Thread.has_read(self, words: [Word], earlier: Thread) -> Bool {
  if earlier.next_word > @next_word { return false }
  start = earlier.next_word
  end = min(@next_word, words.size)
  stops_at_wait = every at in start..end {
    if decode(words[at]) is :wait_for(trigger, limit) {
      at == @next_word - 1 and @stage == :waiting(trigger) and @gives_up_at == limit
    }
  }

  has_vetoes = every trigger: Trigger {
    @vetoes_on(trigger) == any at in start..end { decode(words[at]) == :unless(trigger) }
  }

  // Only the six triggers' bits are ever set, so `vetoes` is 0 just when no `unless` is in force.
  has_no_stray_bit = @vetoes < 64

  stops_at_wait
    and has_vetoes
    and has_no_stray_bit
    and (@stage is :finished or (start < end and decode(words[end - 1]) is :wait_for(_, _)))
    and @settles_at == (last_settle_after(words, start, end) else earlier.settles_at)
}

spec fn last_settle_after(words: [Word], start: Int, end: Int) -> Millis? {
  require 0 <= start, end <= words.size
  decreases end
  claim every at in start..end {
    if decode(words[at]) is :settle_after(millis)
        and every later in at + 1..end { decode(words[later]) is not :settle_after(_) } {
      result == millis
    }
  }

  if end <= start { return none }
  :settle_after(millis) =
    decode(words[end - 1]) else return last_settle_after(words, start, end - 1)
  millis
}

// What each trigger means, for the reading of `keys`.
spec fn is_trigger(
  event: Event,
  trigger: Trigger,
  keys: KeySet,
  was_down: KeySet,
  same_hand: KeySet,
) -> Bool {
  is_same_hand = not same_hand.is_empty() and same_hand.has_all(keys)
  is_other_press = not keys.has(event.key) and event.is_press
  is_other_tap = not keys.has(event.key) and not event.is_press and was_down.has(event.key)
  match trigger {
    :let_go => keys.has(event.key) and not event.is_press
    :pressed_again => keys.has(event.key) and event.is_press
    :other_pressed => is_other_press
    :other_tapped => is_other_tap
    :same_hand_pressed => is_other_press and is_same_hand
    :same_hand_tapped => is_other_tap and is_same_hand
  }
}

// Another key's press or tap is on the same hand just when that key has a hand, and all of the
// reading's keys are on it.
pub proof fn only_the_same_hand_counts(event: Event, keys: KeySet, was_down: KeySet, hands: Hands) {
  spec same_hand = hands.keys_on_hand_of(event.key)
  spec hand = hands.hand_of(event.key)
  spec is_shared = hand is not :neither and every key: Key {
    if keys.has(key) { hands.hand_of(key) == hand }
  }

  claim is_trigger(event, :same_hand_pressed, keys, was_down, same_hand)
    == (is_shared and is_trigger(event, :other_pressed, keys, was_down, same_hand))
  claim is_trigger(event, :same_hand_tapped, keys, was_down, same_hand)
    == (is_shared and is_trigger(event, :other_tapped, keys, was_down, same_hand))
}
