// Turns timestamped presses and releases into keystrokes.
//
// Every event joins a backlog, and takes effect when it reaches the front. A press there forks a
// thread for each of its key's readings, and the events behind it rule threads out. When one wins,
// its effects are committed, and those events then take their turns, on the layers that it left.

import ./backlog { Backlog, Event, Time }
import ./bytecode { Code, Layer, Word, decode }
import ./computer { Keystroke, is_down }
import ./keymap { Keymap }
import ./keys { Key, KeySet }
import ./layers { Layers }
import ./output { Output }
import ./plain/effects { World }
import ./race { Race }

pub type Machine {
  keymap: Keymap,
  pub readonly now: Time = 0,    // This is the latest time that the machine has been told.
  keys_down: KeySet = KeySet(),  // This is what the fingers are doing, ahead of the backlog.
  backlog: Backlog = Backlog(),
  race: Race = Race(),
  is_racing: Bool = false,  // Whether the race belongs to the front of the backlog.
  layers: Layers = Layers(),
  output: Output = Output(),
}
  claim not @backlog.is_full() and @backlog.has_nothing_after(@now)
  claim @is_racing == (@backlog.size > 0)
  claim if @is_racing { is_race_for_front(@race, @backlog, @keymap, @layers) }
  claim if @is_racing { @race.is_up_to(@now - @backlog.events()[0].at) }

  // Nothing is held back for as long as the delay.
  claim every event in @backlog.events() { @now - event.at < @keymap.delay }

  // No key sticks. Once it's let go, either its release is in the backlog, or it holds nothing.
  claim every key: Key {
    @keys_down.has(key) or is_released(key, @backlog, @layers, @output)
  }

// A call's time was earlier than one that came before it. The call changed nothing.
pub data OutOfOrder { at: Time, latest: Time }

OutOfOrder is Shown {
  fn text(self) -> Text { "the time {@at} ms was given after {@latest} ms" }
}

pub fn Machine.new(take keymap: Keymap) -> Machine {
  claim result.sent().is_empty()

  Machine { keymap }
}

// Reports that a key went down, and calls `emit` with each keystroke that's now decided. If the key
// is down already, as with auto-repeat, it's the same as a tick.
pub fn Machine.press(edit self, key: Key, at: Time, emit: fn(Keystroke)) fails OutOfOrder {
  @advance(Change { key, is_press: true }, at, emit)
}

// Reports that a key was let go. If it wasn't down, it's the same as a tick.
pub fn Machine.release(edit self, key: Key, at: Time, emit: fn(Keystroke)) fails OutOfOrder {
  claim if succeeds { not @keys_down.has(key) }

  @advance(Change { key, is_press: false }, at, emit)
}

// Reports that time has passed. Call it on every scan of the keys, or at `next_tick`. A late tick
// delays keystrokes, but never changes them.
pub fn Machine.tick(edit self, at: Time, emit: fn(Keystroke)) fails OutOfOrder {
  @advance(none, at, emit)
}

// Returns when the machine next needs a tick, which is always later than `now`, or none if it's
// holding nothing back.
pub fn Machine.next_tick(self) -> Int? {
  claim (result is none) == (@backlog.size == 0)

  // A caller who ticks when asked always moves the clock on, and is never too late.
  claim if result is some(time) { time > @now }
  claim if result is some(time) {
    every event in @backlog.events() { time <= event.at + @keymap.delay }
  }

  // When it's holding nothing back, and every key is up, the computer has no code down.
  claim if result is none and @keys_down.is_empty() {
    every code: Code { not is_down(@sent(), code) }
  }

  first = try @backlog.events().first()
  first.at + @race.timer(@keymap.delay)
}

pub fn Machine.is_layer_on(self, layer: Layer) -> Bool { @layers.is_on(layer) }

// Every keystroke that `emit` has been given.
pub spec fn Machine.sent(self) -> [Keystroke] { @output.sent() }

data Change { key: Key, is_press: Bool }

fn Machine.advance(edit self, change: Change?, at: Time, emit: fn(Keystroke)) fails OutOfOrder {
  claim fails == (at < old @now)
  claim if succeeds { @now == at } else { identical(self, old self) }
  claim every key: Key {
    @keys_down.has(key)
      == if succeeds and change is some(made) and made.key == key {
        made.is_press
      } else {
        old @keys_down.has(key)
      }
  }

  if at < @now { fail OutOfOrder { at, latest: @now } }
  @now = at

  if change is some(Change { key, is_press }) and is_press != @keys_down.has(key) {
    if is_press { @keys_down.add(key) } else { @keys_down.remove(key) }
    @backlog.push(Event { key, is_press, at })
  }

  while @backlog.size > 0 {
    decreases @backlog.size
    invariant @backlog.has_nothing_after(at)

    // A key's release only leaves the backlog once the key holds nothing, and a winner's holds only
    // go to keys whose presses it took from the backlog.
    invariant every key: Key {
      @keys_down.has(key) or is_released(key, @backlog, @layers, @output)
    }

    first = @backlog.events()[0]
    is_new = not replace(edit @is_racing, false)
    if not first.is_press {
      @layers.let_go(first.key)
      @output.let_go(first.key, emit)
    } else if @keymap.binding(first.key, @layers) is some(binding) {
      // The layers can't change during a race, so this is the binding that it began with.
      if is_new {
        @race.fork(first.key, binding, @keymap.covered_keys(binding.layer, @layers))
      }

      match @race.run(binding, @backlog, @keymap.delay, at) {
        :undecided => {
          @is_racing = true
          return
        }
        :winner(winner) => {
          reading = binding.readings[winner.reading]
          keys = @backlog.swallow(reading.keys, winner.events_used)
          commit(reading.words, keys, edit @layers, edit @output, emit)
          continue
        }
        :no_survivor => {}
      }
    }

    @backlog.remove(0)
  }
}

// Carries out the effects that a winner held back.
fn commit(
  words: [Word],
  keys: KeySet,
  edit layers: Layers,
  edit output: Output,
  emit: fn(Keystroke),
) {
  require not keys.is_empty()
  claim world_of(layers, output) == world_of(old layers, old output).after_routine(words, keys)
  claim every key: Key, code: Code {
    if not keys.has(key) { output.holds(key, code) == (old output).holds(key, code) }
  }

  claim every key: Key, layer: Layer {
    if not keys.has(key) { layers.holds(key, layer) == (old layers).holds(key, layer) }
  }

  for done, word in words {
    invariant world_of(layers, output)
      == world_of(old layers, old output).after_routine(words[..done], keys)

    :effect(effect) = decode(word) else continue
    match effect {
      :press(code) => output.press(code, keys, emit)
      :release(code) => output.release(code, keys, emit)
      :hold_layer(layer) => layers.hold(layer, keys)
      :toggle_layer(layer) => layers.toggle(layer)
    }
  }
}

spec fn world_of(layers: Layers, output: Output) -> World {
  World { codes: output.codes(), layers }
}

spec fn is_released(key: Key, backlog: Backlog, layers: Layers, output: Output) -> Bool {
  if backlog.mentions(key) { return backlog.will_release(key) }
  (every code: Code { not output.holds(key, code) })
    and every layer: Layer { not layers.holds(key, layer) }
}

spec fn is_race_for_front(race: Race, backlog: Backlog, keymap: Keymap, layers: Layers) -> Bool {
  backlog.size > 0
    and race.events_seen <= backlog.size
    and keymap.binding(backlog.events()[0].key, layers) is some(binding)
    and race.thread_count == binding.readings.size
}
