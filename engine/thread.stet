// Runs one reading of an undecided key.
//
// A thread has no way to reach the computer or the layers. It steps over its effects, which stay
// held back in its routine, so that it needs no buffer however long they are.

import ./backlog { Event }
import ./bytecode { Millis, Trigger, Word, decode, max_millis }
import ./keymap { Reading }
import ./keys { KeySet }

// A finished thread has reached the end of its routine, and can win. A veto may still rule it out.
pub type Stage = waiting(Trigger) | finished | ruled_out

pub type Thread {
  pub readonly stage: Stage = :ruled_out,
  next_word: Size = 0,
  vetoes: u8 = 0,  // This has a bit for each trigger that would rule the thread out.
  settles_at: Millis = max_millis,
  gives_up_at: Millis = max_millis,
  // How many events it took to get this far, counting the press that began the race.
  pub readonly events_used: Size = 1,
}

// Returns a thread that isn't in use.
pub fn Thread.new() -> Thread { Thread {} }

pub fn Thread.start(words: [Word]) -> Thread {
  var thread = Thread {}
  thread.resume(words)
  thread
}

pub fn Thread.is_alive(self) -> Bool { @stage is not :ruled_out }

// Whether nothing can rule the thread out any more.
pub fn Thread.is_settled(self) -> Bool { @stage is :finished and @vetoes == 0 }

// Returns how long after the press the thread may win or lose, if no event comes first.
pub fn Thread.timer(self) -> Millis? {
  match @stage {
    :waiting(_) => @gives_up_at
    :finished if @vetoes != 0 => @settles_at
    :finished | :ruled_out => none
  }
}

// Tells the thread how long it has been since the press.
pub fn Thread.pass_time(edit self, elapsed: Int) {
  if @stage is :finished and elapsed >= @settles_at { @vetoes = 0 }
  if @stage is :waiting(_) and elapsed >= @gives_up_at { @stage = :ruled_out }
}

// Shows the thread the latest of `events_seen` events. Of the keys that were pressed during the
// race, `was_down` has those that were still down just before it.
pub fn Thread.observe(
  edit self,
  reading: Reading,
  event: Event,
  was_down: KeySet,
  events_seen: Size,
) {
  trigger = trigger_of(event, reading.keys, was_down) else return
  if @vetoes & bit(trigger) != 0 { @stage = :ruled_out }
  :waiting(awaited) = @stage else return

  if trigger is :pressed_again {
    // A winner swallows its keys' presses, so it mustn't pass over one that it didn't ask for.
    if awaited is not :pressed_again {
      @stage = :ruled_out
      return
    }

    // Only part of a chord is down, and that part has to stay down until the rest joins it.
    if not was_down.union(KeySet.only(event.key)).has_all(reading.keys) {
      @vetoes |= bit(:let_go)
      return
    }
  }

  if trigger == awaited {
    @events_used = events_seen
    @resume(reading.words)
  }
}

// Letting go of another key that was down before the race began is just a roll, and means nothing.
fn trigger_of(event: Event, own_keys: KeySet, was_down: KeySet) -> Trigger? {
  if own_keys.has(event.key) {
    return if event.is_press { :pressed_again } else { :let_go }
  }

  if event.is_press { return :other_pressed }
  if was_down.has(event.key) { :other_tapped } else { none }
}

// Runs up to the next wait, or to the end.
fn Thread.resume(edit self, words: [Word]) {
  @vetoes = 0
  @stage = :finished
  while @stage is :finished and @next_word < words.size {
    match decode(words[@next_word]) {
      :effect(_) => {}
      :unless(trigger) => @vetoes |= bit(trigger)
      :settle_after(millis) => @settles_at = millis
      :wait_for(trigger, millis) => {
        @stage = :waiting(trigger)
        @gives_up_at = millis
      }
    }

    @next_word += 1
  }
}

fn bit(trigger: Trigger) -> u8 { u8(1) << Int(trigger) }
