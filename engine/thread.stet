// Runs one reading of an undecided key.
//
// A thread has no way to reach the computer or the layers. It steps over its effects, which stay
// held back in its routine, so that it needs no buffer however long they are.

import ./bytecode { Millis, Trigger, Word, decode, max_millis }

pub type Stage = finished | ruled_out

pub type Thread {
  pub readonly stage: Stage = :ruled_out,
  vetoes: u8 = 0,  // This has a bit for each trigger that would rule the thread out.
  settles_at: Millis = max_millis,
}

// Returns a thread that isn't in use.
pub fn Thread.new() -> Thread { Thread {} }

pub fn Thread.start(words: [Word]) -> Thread {
  var thread = Thread { stage: :finished }
  for word in words {
    match decode(word) {
      :effect(_) => {}
      :unless(trigger) => thread.vetoes |= bit(trigger)
      :settle_after(millis) => thread.settles_at = millis
    }
  }

  thread
}

pub fn Thread.is_alive(self) -> Bool { @stage is not :ruled_out }

// Whether nothing can rule the thread out any more.
pub fn Thread.is_settled(self) -> Bool { @stage is :finished and @vetoes == 0 }

// Returns how long after the press the thread will change if no event comes first.
pub fn Thread.timer(self) -> Millis? {
  if @is_alive() and not @is_settled() { @settles_at } else { none }
}

// Tells the thread how long it has been since the press.
pub fn Thread.pass_time(edit self, elapsed: Int) {
  if elapsed >= @settles_at { @vetoes = 0 }
}

pub fn Thread.observe(edit self, trigger: Trigger) {
  if @vetoes & bit(trigger) != 0 { @stage = :ruled_out }
}

fn bit(trigger: Trigger) -> u8 { u8(1) << Int(trigger) }
