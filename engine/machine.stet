// Turns timestamped presses and releases into keystrokes.
//
// Every event joins a backlog, and takes effect when it reaches the front. A press there forks a
// thread for each of its key's readings, and the events behind it rule threads out. When one wins,
// its effects are committed, and those events then take their turns, on the layers that it left.

import ./backlog { Backlog, Event, Time }
import ./bytecode { Layer, decode }
import ./keymap { Keymap, Reading }
import ./keys { Key, KeySet }
import ./layers { Layers }
import ./output { Keystroke, Output }
import ./race { Race }

pub type Machine {
  keymap: Keymap,
  pub readonly now: Time = 0,    // This is the latest time that the machine has been told.
  keys_down: KeySet = KeySet(),  // This is what the fingers are doing, ahead of the backlog.
  backlog: Backlog = Backlog(),
  race: Race = Race(),
  is_racing: Bool = false,  // Whether the race belongs to the front of the backlog.
  layers: Layers = Layers(),
  output: Output = Output(),
}

// A call's time was earlier than one that came before it. The call changed nothing.
pub data OutOfOrder { at: Time, latest: Time }

OutOfOrder is Shown {
  fn text(self) -> Text { "the time {@at} ms was given after {@latest} ms" }
}

pub fn Machine.new(take keymap: Keymap) -> Machine { Machine { keymap } }

// Reports that a key went down, and calls `emit` with each keystroke that's now decided. If the key
// is down already, as with auto-repeat, it's the same as a tick.
pub fn Machine.press(edit self, key: Key, at: Time, emit: fn(Keystroke)) fails OutOfOrder {
  @advance(Event { key, is_press: true, at }, at, emit)
}

// Reports that a key was let go. If it wasn't down, it's the same as a tick.
pub fn Machine.release(edit self, key: Key, at: Time, emit: fn(Keystroke)) fails OutOfOrder {
  @advance(Event { key, is_press: false, at }, at, emit)
}

// Reports that time has passed. Call it on every scan of the keys, or at `next_tick`. A late tick
// delays keystrokes, but never changes them.
pub fn Machine.tick(edit self, at: Time, emit: fn(Keystroke)) fails OutOfOrder {
  @advance(none, at, emit)
}

// Returns when the machine next needs a tick, or none if it's holding nothing back.
pub fn Machine.next_tick(self) -> Int? {
  first = try @backlog.events().first()
  first.at + @race.timer(@keymap.delay)
}

pub fn Machine.is_layer_on(self, layer: Layer) -> Bool { @layers.is_on(layer) }

fn Machine.advance(edit self, event: Event?, at: Time, emit: fn(Keystroke)) fails OutOfOrder {
  if at < @now { fail OutOfOrder { at, latest: @now } }
  @now = at

  if event is some(change) and change.is_press != @keys_down.has(change.key) {
    if change.is_press { @keys_down.add(change.key) } else { @keys_down.remove(change.key) }
    @backlog.push(change)
  }

  while @backlog.size > 0 {
    first = @backlog.events()[0]
    if not first.is_press {
      @layers.let_go(first.key)
      @output.let_go(first.key, emit)
    } else if @keymap.binding(first.key, @layers) is some(binding) {
      // The layers can't change during a race, so this is the binding that it began with.
      if not @is_racing {
        @race.fork(first.key, binding, @keymap.covered_keys(binding.layer, @layers))
      }

      verdict = @race.run(binding, @backlog, @keymap.delay, at)
      @is_racing = verdict is :undecided
      match verdict {
        :undecided => return
        :no_survivor => {}
        :winner(winner) => {
          reading = binding.readings[winner.reading]
          @backlog.swallow(reading.keys, winner.events_used)
          commit(reading, edit @layers, edit @output, emit)
          continue
        }
      }
    }

    @backlog.remove_first()
  }
}

// Carries out the effects that a winner held back.
fn commit(reading: Reading, edit layers: Layers, edit output: Output, emit: fn(Keystroke)) {
  for word in reading.words {
    :effect(effect) = decode(word) else continue
    match effect {
      :press(code) => output.press(code, reading.keys, emit)
      :release(code) => output.release(code, reading.keys, emit)
      :hold_layer(layer) => layers.hold(layer, reading.keys)
      :toggle_layer(layer) => layers.toggle(layer)
    }
  }
}
