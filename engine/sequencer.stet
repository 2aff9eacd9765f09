// Has events take effect, one turn at a time.
//
// Every event joins a backlog, and takes effect when it reaches the front. A press there forks a
// thread for each of its key's readings, and the events behind it rule threads out. When one wins,
// its effects are committed, and those events then take their turns, on the layers that it left.
// Only a release can act ahead of its turn, on codes that the computer would go on repeating.

import ./backlog { Backlog, Event, Horizon, Time }
import ./bytecode { Code, Layer, Word, decode, is_modifier }
import ./computer { Keystroke }
import ./keymap { Keymap, Reading }
import ./keys { Key, KeySet }
import ./layers { Layers }
import ./output { Output }
import ./plain/contest { Contest }
import ./plain/effects { World }
import ./plain/turns { State }
import ./race { Race, a_race_follows_a_longer_backlog, starts, stays_undecided }
import ./streaks { Typed }

pub type Sequencer {
  pub readonly keymap: Keymap,
  pub readonly backlog: Backlog = Backlog(),
  pub readonly race: Race = Race(),
  pub readonly is_racing: Bool = false,  // Whether the race belongs to the front of the backlog.
  pub readonly layers: Layers = Layers(),
  pub readonly output: Output = Output(),
  pub readonly last_typed: Typed? = none,
}
  claim if @is_racing { is_race_for_front(@race, @backlog, @keymap, @layers) }

pub fn Sequencer.new(take keymap: Keymap) -> Sequencer { Sequencer { keymap } }

internal fn Sequencer.add(edit self, event: Event) {
  require not @backlog.is_full()
  proved require @is_ready_for(event.at)
  claim @is_ready_for(event.at) and identical(@keymap, old @keymap)
  claim @state().waiting == (old self).state().waiting + [event]
  claim @state().world == (old self).state().world and @last_typed == old @last_typed
  claim every key: Key {
    @is_released(key)
      == if key == event.key { not event.is_press } else { (old self).is_released(key) }
  }

  proof if @is_racing and @state().contest(@keymap) is some(contest) {
    a_race_follows_a_longer_backlog(@race, contest, @backlog.events(), event)
  }

  @backlog.push(event)
}

// Moves to another keymap, with no layer held. The output is kept, since it owes releases.
internal fn Sequencer.start_afresh(edit self, take keymap: Keymap) {
  proved require @backlog.size == 0
  claim @is_fresh(keymap, (old self).state())

  @keymap = keymap
  @layers.let_go_of_all()
}

// Takes turns until there's no event left, or the oldest is undecided.
internal fn Sequencer.take_turns(edit self, now: Horizon, emit: fn(Keystroke)) {
  proved require @is_ready_for(now)
  claim @is_ready_for(now) and @is_at_rest(now) and identical(@keymap, old @keymap)
  claim @state() == (old self).state().after_turns(@keymap, now)
  claim every key: Key {
    if (old self).is_released(key) { @is_released(key) }
  }

  claim every time: Time {
    if (old @backlog).has_nothing_after(time) { @backlog.has_nothing_after(time) }
  }

  loop {
    decreases @backlog.size
    invariant @state().after_turns(@keymap, now) == (old self).state().after_turns(@keymap, now)
    invariant every time: Time {
      if (old @backlog).has_nothing_after(time) { @backlog.has_nothing_after(time) }
    }

    // No key sticks, because each turn keeps this true.
    invariant every key: Key {
      if (old self).is_released(key) { @is_released(key) }
    }

    spec before = @state()
    if not @take_turn(now, emit) { return }

    // The proof about `emit` in a change of keymap takes minutes longer without this step.
    prove before.after_turn(@keymap, now) == @state()

    // So the turns that remain end in the same state.
    prove @state().after_turns(@keymap, now) == before.after_turns(@keymap, now)
  }
}

// Releases the codes of a key that has just been let go, unless its press is still held back. Its
// modifiers and layers wait for its turn, since they apply to the keys that are ahead of it.
internal fn Sequencer.release_early(edit self, key: Key, emit: fn(Keystroke)) {
  claim @state() == (old self).state().after_early_release(key)
  claim identical(self, Sequencer { ..old self, output: @output })
  claim every other: Key, code: Code {
    @output.holds(other, code)
      == ((old @output).holds(other, code)
        and (other != key or is_modifier(code) or @backlog.has_press_of(key)))
  }

  if not @backlog.has_press_of(key) { @output.let_go(key, :all_but_modifiers, emit) }
}

// Has the oldest event take effect. Returns false if there's none, or if it's still undecided.
// The next three functions are inline so that these claims are proved of them too.
fn Sequencer.take_turn(edit self, now: Horizon, emit: fn(Keystroke)) -> Bool {
  proved require @is_ready_for(now)
  claim @is_ready_for(now) and identical(@keymap, old @keymap)
  claim if result { @backlog.size < old @backlog.size } else { @is_at_rest(now) }
  claim match (old self).state().after_turn(@keymap, now) {
    some(next) => result and @state() == next
    none => not result and @state() == (old self).state()
  }

  // A key's release only leaves the backlog once the key holds nothing, and a winner's holds only
  // go to keys whose presses it took from the backlog.
  claim every key: Key {
    if (old self).is_released(key) { @is_released(key) }
  }

  claim every time: Time {
    if (old @backlog).has_nothing_after(time) { @backlog.has_nothing_after(time) }
  }

  first = @backlog.events().first() else return false
  if first.is_press { return @try_to_decide(first, now, emit) }
  @apply_release(first.key, emit)
  true
}

// Takes the turn of a release, which ends all of its key's holds.
inline fn Sequencer.apply_release(edit self, key: Key, emit: fn(Keystroke)) {
  proved require @backlog.size > 0 and not @is_racing

  @layers.let_go(key)
  @output.let_go(key, :all_codes, emit)
  @backlog.remove(0)
}

// Takes the turn of a press, unless its race is still undecided, and returns whether it did.
inline fn Sequencer.try_to_decide(
  edit self,
  press: Event,
  now: Horizon,
  emit: fn(Keystroke),
) -> Bool {
  proved require @is_ready_for(now) and @backlog.events().first() == press and press.is_press

  // The layers can't change during a race, so this is the binding that it began with.
  binding = @keymap.binding(press.key, @layers) else {
    @backlog.remove(0)
    return true
  }

  // An undecided race is kept from call to call, so that no thread is shown an event twice.
  contest: ProofOnly<Contest> = proof_only(Contest.of(binding, @keymap, @layers, @last_typed))
  if not @is_racing {
    covered_keys = @keymap.covered_keys(binding.layer, @layers)
    @race.fork(press, binding, covered_keys, @layers.holders_of(binding.layer), @last_typed)

    // A new race follows its contest, and `is_ready_for` says that an older one still does.
    proof starts(@race, contest, @backlog.events(), now)
  }

  verdict = @race.run(binding, @keymap.hands, @backlog, @keymap.delay, now, contest)
  @is_racing = verdict is :undecided
  match verdict {
    :undecided => {}
    :no_survivor => @backlog.remove(0)
    :winner(winner) => {
      reading = binding.readings[winner.reading]
      keys = use_up_events(reading, winner.events_used, edit @backlog, edit @last_typed)
      commit(reading.words, keys, edit @layers, edit @output, emit)
    }
  }

  not @is_racing
}

// Takes a winner's presses out of the backlog, and notes when it typed. Returns the keys that are
// to hold its codes and layers.
//
// This and `commit` aren't methods, since a reading is part of the keymap, and passing one to a
// method that edits the sequencer would copy it to the heap.
inline fn use_up_events(
  reading: Reading,
  events_used: Size,
  edit backlog: Backlog,
  edit last_typed: Typed?,
) -> KeySet {
  require 0 < backlog.size, events_used <= backlog.size, backlog.events()[0].is_press

  // This has to come before `swallow`, which removes the presses that it looks at.
  if reading.streak_summary.is_typing {
    at = backlog.last_press_time(reading.keys, events_used)
    last_typed = Typed { keys: reading.keys, at }
  }

  backlog.swallow(reading.keys, events_used)
}

// Carries out the effects that a winner held back.
fn commit(
  words: [Word],
  keys: KeySet,
  edit layers: Layers,
  edit output: Output,
  emit: fn(Keystroke),
) {
  require not keys.is_empty()
  claim world_of(layers, output) == world_of(old layers, old output).after_routine(words, keys)
  claim every key: Key, code: Code {
    if not keys.has(key) { output.holds(key, code) == (old output).holds(key, code) }
  }

  claim every key: Key, layer: Layer {
    if not keys.has(key) { layers.holds(key, layer) == (old layers).holds(key, layer) }
  }

  for done, word in words {
    invariant world_of(layers, output)
      == world_of(old layers, old output).after_routine(words[..done], keys)

    // The proofs about `emit` go through this loop again, and are much quicker with this.
    invariant every key: Key, code: Code {
      if not keys.has(key) { output.holds(key, code) == (old output).holds(key, code) }
    }

    // The same goes for layers.
    invariant every key: Key, layer: Layer {
      if not keys.has(key) { layers.holds(key, layer) == (old layers).holds(key, layer) }
    }

    :effect(effect) = decode(word) else continue
    match effect {
      :press(code) => output.press(code, keys, emit)
      :release(code) => output.release(code, keys, emit)
      :hold_layer(layer) => layers.hold(layer, keys)
      :toggle_layer(layer) => layers.toggle(layer)
    }
  }
}

spec fn world_of(layers: Layers, output: Output) -> World {
  World { codes: output.codes(), layers }
}

// Whether the sequencer is like a new one, but for an earlier state's codes, locks and typing.
pub spec fn Sequencer.is_fresh(self, keymap: Keymap, earlier: State) -> Bool {
  identical(@keymap, keymap)
    and @backlog.size == 0
    and @output.codes() == earlier.world.codes
    and @layers.is_locked == earlier.world.layers.is_locked
    and @last_typed == earlier.last_typed
    and every key: Key, layer: Layer { not @layers.holds(key, layer) }
}

// Whether the clock can be set to a time: no event is later, and any race is sound up to then.
pub spec fn Sequencer.is_ready_for(self, now: Horizon) -> Bool {
  @backlog.has_nothing_after(now)
    and (not @is_racing
      or (@state().contest(@keymap) is some(contest)
        and @race.follows(contest, @backlog.events(), now)))
}

pub proof fn stays_ready(sequencer: Sequencer, now: Horizon, later: Horizon) {
  require sequencer.is_ready_for(now), now <= later
  claim sequencer.is_ready_for(later)
}

pub spec fn Sequencer.state(self) -> State {
  State { waiting: @backlog.events(), world: world_of(@layers, @output), last_typed: @last_typed }
}

// Whether there's room for another event, and any that are held back are waiting for a later time.
pub spec fn Sequencer.is_at_rest(self, now: Horizon) -> Bool {
  first = @backlog.events().first() else return true
  not @backlog.is_full()
    and @is_racing
    and @race.events_seen == @backlog.size
    and now - first.at < @keymap.delay
    and @race.is_up_to(now - first.at)
    and @state().after_turn(@keymap, now) is none
}

// There's no turn to take until the race's timer ends.
pub proof fn stays_at_rest(sequencer: Sequencer, now: Horizon, later: Horizon) {
  require sequencer.is_ready_for(now), sequencer.is_at_rest(now), sequencer.backlog.size > 0

  spec state = sequencer.state()

  require now <= later < state.waiting[0].at + sequencer.race.timer(sequencer.keymap.delay)

  claim state.after_turn(sequencer.keymap, later) is none

  if state.contest(sequencer.keymap) is some(contest) {
    stays_undecided(sequencer.race, contest, state.waiting, now, later)
  }
}

// Whether a key's latest event is a release that's still to take effect, or else it holds nothing.
pub spec fn Sequencer.is_released(self, key: Key) -> Bool {
  if @backlog.mentions(key) { return @backlog.will_release(key) }
  (every code: Code { not @output.holds(key, code) })
    and every layer: Layer { not @layers.holds(key, layer) }
}

spec fn is_race_for_front(race: Race, backlog: Backlog, keymap: Keymap, layers: Layers) -> Bool {
  backlog.size > 0
    and backlog.events()[0].is_press
    and race.events_seen <= backlog.size
    and keymap.binding(backlog.events()[0].key, layers) is some(binding)
    and race.thread_count == binding.readings.size
}
