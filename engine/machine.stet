// Turns timestamped presses and releases into keystrokes.

import ./backlog { Event, Horizon, Time }
import ./bytecode { Code, Layer }
import ./computer { Keystroke, is_down }
import ./keymap { Keymap }
import ./keys { Key, KeySet }
import ./sequencer { Sequencer, stays_at_rest, stays_ready }

pub type Machine {
  pub readonly now: Time = 0,    // This is the latest time that the machine has been told.
  keys_down: KeySet = KeySet(),  // This is what the fingers are doing, ahead of the backlog.
  sequencer: Sequencer,
}
  claim @sequencer.is_at_rest(@now) and @sequencer.is_ready_for(@now)

  // Nothing is held back for as long as the delay.
  claim every event in @sequencer.backlog.events() { @now - event.at < @sequencer.keymap.delay }

  // No key sticks. Once it's let go, either its release is in the backlog, or it holds nothing.
  claim every key: Key { @keys_down.has(key) or @sequencer.is_released(key) }

// A call's time was earlier than one that came before it. The call changed nothing.
pub data OutOfOrder { at: Time, latest: Time }

OutOfOrder is Shown {
  fn text(self) -> Text { "the time {@at} ms was given after {@latest} ms" }
}

pub fn Machine.new(take keymap: Keymap) -> Machine {
  claim result.sent().is_empty() and result.now == 0 and result.keys_down.is_empty()
  claim identical(result.sequencer.keymap, keymap) and result.sequencer.backlog.size == 0
  claim result.sequencer.last_typed is none
  claim every layer: Layer { result.is_layer_on(layer) == (layer == 0) }

  Machine { sequencer: Sequencer(keymap) }
}

// Reports that a key went down, and calls `emit` with each keystroke that's now decided. If the key
// is down already, as with auto-repeat, it's the same as a tick.
pub fn Machine.press(edit self, key: Key, at: Time, emit: fn(Keystroke)) fails OutOfOrder {
  claim if succeeds {
    @is_after(old self, Change { key, is_press: true }, at)
  } else {
    @has_refused(old self, at)
  }

  @advance(Change { key, is_press: true }, at, emit)
}

// Reports that a key was let go. If it wasn't down, it's the same as a tick. Its codes go up in
// this call, apart from modifiers, even while a later key is undecided, so long as its own press
// has taken effect.
pub fn Machine.release(edit self, key: Key, at: Time, emit: fn(Keystroke)) fails OutOfOrder {
  claim if succeeds {
    @is_after(old self, Change { key, is_press: false }, at)
  } else {
    @has_refused(old self, at)
  }

  claim if succeeds { not @keys_down.has(key) }

  // Whatever else is undecided, the key is left with nothing that the computer would repeat, unless
  // its own press is still held back. The modifiers are written out, so that this doesn't share a
  // slip in `is_modifier`.
  claim if succeeds and (old @keys_down).has(key) {
    (every code: Code {
      0xe0 <= code <= 0xe7 or not @sequencer.output.holds(key, code)
    }) or any event in @sequencer.backlog.events() { event.key == key and event.is_press }
  }

  @advance(Change { key, is_press: false }, at, emit)
}

// Reports that time has passed. Call it on every scan of the keys, or at `next_tick`. A late tick
// delays keystrokes, but never changes them.
pub fn Machine.tick(edit self, at: Time, emit: fn(Keystroke)) fails OutOfOrder {
  claim if succeeds { @is_after(old self, none, at) } else { @has_refused(old self, at) }

  @advance(none, at, emit)
}

// Does what a tick would, and then starts afresh on another keymap, keeping the locked layers and
// what was last typed. So that no key is lost or sticks, the old keymap first decides all that's
// held back, and a code that's down stays down until its key is let go.
pub fn Machine.change_keymap(edit self, take keymap: Keymap, at: Time, emit: fn(Keystroke))
    fails OutOfOrder {
  claim if succeeds { @has_changed_to(keymap, old self, at) } else { @has_refused(old self, at) }

  // With nothing held back, a change sends nothing, and locks, unlocks and types nothing.
  claim if old @sequencer.backlog.size == 0 {
    @sent() == (old self).sent()
      and @sequencer.layers.is_locked == old @sequencer.layers.is_locked
      and @sequencer.last_typed == old @sequencer.last_typed
  }

  @advance(none, at, emit)

  // Every key's deadline has come by then. The clock itself stays at the call's time.
  horizon: Horizon = at + @sequencer.keymap.delay
  @sequencer.take_turns(horizon, emit)
  @sequencer.start_afresh(keymap)
}

// Returns when the machine next needs a tick, which is always later than `now`, or none if it's
// holding nothing back.
pub fn Machine.next_tick(self) -> Int? {
  claim (result is none) == (@sequencer.backlog.size == 0)

  // A caller who ticks when asked always moves the clock on, and is never too late.
  claim if result is some(time) { time > @now }
  claim if result is some(time) {
    every event in @sequencer.backlog.events() { time <= event.at + @sequencer.keymap.delay }
  }

  // An earlier tick would have nothing to do.
  claim every at: Time {
    if result is some(time) and @now <= at < time { @is_idle_at(at) }
  }

  // When it's holding nothing back, and every key is up, the computer has no code down.
  claim if result is none and @keys_down.is_empty() {
    every code: Code { not is_down(@sent(), code) }
  }

  first = try @sequencer.backlog.events().first()
  due = first.at + @sequencer.race.timer(@sequencer.keymap.delay)
  prove every at: Time {
    if @now <= at < due { @is_idle_at(at) }
  } by {
    stays_at_rest(@sequencer, @now, at)
  }

  due
}

pub fn Machine.is_layer_on(self, layer: Layer) -> Bool {
  claim result == @sequencer.state().world.layers.is_on(layer)

  @sequencer.layers.is_on(layer)
}

// Every keystroke that `emit` has been given.
pub spec fn Machine.sent(self) -> [Keystroke] { @sequencer.output.sent() }

data Change { key: Key, is_press: Bool }

// It's inline so that each kind of call only pays for its own branches.
inline fn Machine.advance(edit self, change: Change?, at: Time, emit: fn(Keystroke))
    fails OutOfOrder {
  claim if succeeds { @is_after(old self, change, at) } else { @has_refused(old self, at) }

  if at < @now { fail OutOfOrder { at, latest: @now } }
  coming = @event_of(change, at)
  proof stays_ready(@sequencer, @now, at)
  @now = at

  if coming is some(event) {
    if event.is_press { @keys_down.add(event.key) } else { @keys_down.remove(event.key) }
    @sequencer.add(event)
  }

  @sequencer.take_turns(at, emit)

  // This comes last, since the key's own press may have just had its turn.
  if coming is some(event) and not event.is_press { @sequencer.release_early(event.key, emit) }
}

// Returns the event that a call brings. A tick has none, and nor does a press of a key that's down,
// or a release of one that's up. The proofs about `emit` are slower if this isn't inline.
inline fn Machine.event_of(self, change: Change?, at: Time) -> Event? {
  Change { key, is_press } = try change
  if is_press == @keys_down.has(key) { none } else { Event { key, is_press, at } }
}

// Whether a call did just what plain/turns.stet says, with an event only if a key really changed.
spec fn Machine.is_after(self, earlier: Machine, change: Change?, at: Time) -> Bool {
  if earlier.sequencer.backlog.is_full() { return false }
  keymap = earlier.sequencer.keymap
  var coming: Event? = none
  if change is some(Change { key, is_press }) and is_press != earlier.keys_down.has(key) {
    coming = Event { key, is_press, at }
  }

  has_noted_change = every key: Key {
    @keys_down.has(key)
      == if change is some(made) and made.key == key {
        made.is_press
      } else {
        earlier.keys_down.has(key)
      }
  }

  earlier.now <= @now
    and @now == at
    and has_noted_change
    and identical(@sequencer.keymap, keymap)
    and @sequencer.state() == earlier.sequencer.state().after_call(keymap, coming, at)
}

// Whether every event took its turn on the old keymap, by a tick and then by the last deadline, and
// the new keymap has all that they left, apart from the holds on layers.
spec fn Machine.has_changed_to(self, keymap: Keymap, earlier: Machine, at: Time) -> Bool {
  old_keymap = earlier.sequencer.keymap
  ticked = earlier.sequencer.state().after_turns(old_keymap, at)
  decided = ticked.after_turns(old_keymap, at + old_keymap.delay)

  earlier.now <= @now
    and @now == at
    and @keys_down == earlier.keys_down
    and decided.waiting.is_empty()
    and @sequencer.is_fresh(keymap, decided)
}

spec fn Machine.has_refused(self, earlier: Machine, at: Time) -> Bool {
  at < earlier.now and identical(self, earlier)
}

spec fn Machine.is_idle_at(self, at: Time) -> Bool {
  @sequencer.state().after_turn(@sequencer.keymap, at) is none
}
