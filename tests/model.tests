// A slow, plain version of the machine, which shares none of its code. It has no bytecode and keeps
// no threads: on each call, it works out every reading's fate from the start.
//
// It spells out the modifiers' range and the 32 events that can be held back, so that a slip in the
// machine's own numbers shows up as a difference.

import tryboth { Code, Hand, Key, Keystroke, Layer, Millis, Time, Trigger }

pub type Step =
  | press(Code)
  | release(Code)
  | hold_layer(Layer)
  | toggle_layer(Layer)
  | unless(Trigger)
  | settle_after(Millis)
  | wait_for(Trigger, Millis)
  | not_in_streak(Millis)
  | not_on_repeat(Millis)

// What one key means on a layer, or with several keys, what a chord means.
pub data Rule { layer: Layer, keys: List<Key>, window: Millis, readings: List<List<Step>> }

pub data Event { key: Key, is_press: Bool, at: Time }

// Puts a key on a hand, unless a later setting moves it.
pub data Setting { key: Key, hand: Hand }

type Candidate { keys: List<Key>, same_hand: List<Key>, window: Millis, steps: List<Step> }

// A reading that's ready has met its waits, by using this many events, and `true` says that nothing
// can rule it out now.
type Fate = out | waiting | ready(Int, Bool)

pub type Model {
  delay: Millis,
  rules: List<Rule>,
  settings: List<Setting>,
  fingers: Set<Key> = Set(),
  pending: List<Event> = [],
  code_holds: List<(Key, Code)> = [],
  layer_holds: List<(Key, Layer)> = [],
  locked: Set<Layer> = Set(),
  typed: List<(List<Key>, Time)> = [],  // Each key or chord that has typed, and its date.
}

pub fn Model.new(delay: Millis, rules: [Rule], settings: [Setting]) -> Model {
  Model { delay, rules, settings }
}

pub fn Model.is_layer_on(self, layer: Layer) -> Bool {
  layer == 0 or @locked.has(layer) or @layer_holds.any(hold => hold.1 == layer)
}

pub fn Model.is_idle(self) -> Bool { @pending.is_empty() }

pub fn Model.feed(edit self, event: Event?, now: Time) -> List<Keystroke> {
  var lifted: Key? = none
  if event is some(change) and change.is_press != @fingers.has(change.key) {
    if change.is_press { @fingers.add(change.key) } else { _ = @fingers.swap_remove(change.key) }
    if not change.is_press { lifted = change.key }
    @pending.push(change)
  }

  var sent = List<Keystroke>()
  while @pending.first() is some(first) {
    if first.is_press {
      if not @try_to_decide(now, edit sent) { break }
    } else {
      @layer_holds.retain(hold => hold.0 != first.key)
      for code in @codes_of(first.key) { @release(code, [first.key], edit sent) }
      _ = @pending.remove(0)
    }
  }

  // If the release is still held back, but its press isn't, only modifiers and layers wait for it.
  if lifted is some(key) and @pending.count(each => each.key == key) == 1 {
    for code in @codes_of(key) {
      if code < 224 or code > 231 { @release(code, [key], edit sent) }
    }
  }

  sent
}

// Becomes a new model, once nothing more has been typed for as long as any key is undecided.
pub fn Model.change_to(edit self, take fresh: Model, now: Time) -> List<Keystroke> {
  var sent = @feed(none, now), later = now
  while not @is_idle() {
    later += 1 + @delay / 4
    sent.append(@feed(none, later))
  }

  self = Model {
    ..fresh,
    locked: @locked,
    typed: @typed,
    fingers: @fingers,
    code_holds: @code_holds,
  }

  sent
}

// Goes through the events one at a time, and asks after each, and just before the next, who's left.
fn Model.try_to_decide(edit self, now: Time, edit sent: List<Keystroke>) -> Bool {
  events = @pending
  candidates = @candidates(events[0].key).filter(each => not @is_too_soon(each, events[0].at))
  left_at = @find_leaving(events)
  for count in 1..=events.size {
    until = if count < events.size { events[count].at } else { now }
    for time in [events[count - 1].at, until] {
      elapsed = time - events[0].at
      is_over = elapsed >= @delay or count == 32
      clock = if is_over { 9999 } else { elapsed }
      alive = candidates
        .map(each => (each, fate(each, events[..count], clock, left_at)))
        .filter(pair => pair.1 is not :out)

      (best, best_fate) = alive.first() else {
        _ = @pending.remove(0)
        return true
      }

      if best_fate is :ready(used, is_safe) and (is_safe or is_over or alive.size == 1) {
        @commit(best, used, edit sent)
        return true
      }
    }
  }

  false
}

fn Model.layer_of(self, key: Key) -> Layer? {
  @rules
    .filter(rule => rule.keys == [key] and @is_layer_on(rule.layer))
    .map(rule => rule.layer)
    .max()
}

// Returns the position of the event that leaves the layer which the first one's readings come from.
fn Model.find_leaving(self, events: [Event]) -> Int? {
  layer = try @layer_of(events[0].key)
  if layer == 0 or @locked.has(layer) { return none }
  var latest = 0
  for (key, _) in @layer_holds.filter(hold => hold.1 == layer) {
    latest = max(latest, try events.find_where(event => event.key == key and not event.is_press))
  }

  latest
}

fn Model.candidates(self, key: Key) -> List<Candidate> {
  @rules
    .filter(rule => rule.keys.has(key) and rule.keys.all(each => @layer_of(each) == rule.layer))
    .sorted_by(rule => -rule.keys.size)
    .flat_map(rule => rule.readings.map(steps => Candidate {
      keys: rule.keys,
      same_hand: @on_hand_of(rule.keys),
      window: rule.window,
      steps,
    }))
}

fn Model.is_too_soon(self, candidate: Candidate, at: Time) -> Bool {
  (keys, typed_at) = @typed.last() else return false
  gap = if at < typed_at { 0 } else { at - typed_at }
  candidate.steps.any(step => match step {
    :not_in_streak(millis) => gap < millis
    :not_on_repeat(millis) => gap < millis and keys.sorted() == candidate.keys.sorted()
    else => false
  })
}

// Returns all the keys on the hand that a key or a chord is on.
fn Model.on_hand_of(self, keys: [Key]) -> List<Key> {
  hand = @hand_of(keys[0])
  if hand is :neither or keys.any(key => @hand_of(key) != hand) { return [] }
  @settings.map(setting => setting.key).filter(key => @hand_of(key) == hand)
}

fn Model.hand_of(self, key: Key) -> Hand {
  @settings.last_where(setting => setting.key == key)?.hand else :neither
}

fn fate(candidate: Candidate, events: [Event], elapsed: Int, left_at: Int?) -> Fate {
  keys = candidate.keys
  chord: List<Step> = [
    :unless(:let_go),
    :unless(:other_pressed),
    :wait_for(:pressed_again, candidate.window),
  ]
  var used = 1, vetoes = List<Trigger>(), settles_at = 5000
  for step in if keys.size > 1 { chord + candidate.steps } else { candidate.steps } {
    if step is :unless(trigger) { vetoes.push(trigger) }
    if step is :settle_after(millis) { settles_at = millis }
    :wait_for(awaited, limit) = step else continue
    loop {
      if awaited is :pressed_again and left_at is some(at) and at < used { return :out }
      if used == events.size {
        return if elapsed >= limit { :out } else { :waiting }
      }

      if events[used].at - events[0].at >= limit { return :out }
      used += 1
      if vetoes.any(veto => ends_with(events[..used], veto, candidate)) { return :out }
      if ends_with(events[..used], :pressed_again, candidate) {
        if awaited is not :pressed_again { return :out }
        if keys.all(key => events[..used].last_where(event => event.key == key)?.is_press == true) {
          break
        }

        vetoes.push(:let_go)
      } else if ends_with(events[..used], awaited, candidate) {
        break
      }
    }

    vetoes.clear()
  }

  for at in used..events.size {
    is_in_time = events[at].at - events[0].at < settles_at
    if is_in_time and vetoes.any(veto => ends_with(events[..at + 1], veto, candidate)) {
      return :out
    }
  }

  :ready(used, vetoes.is_empty() or elapsed >= settles_at)
}

fn ends_with(events: [Event], trigger: Trigger, candidate: Candidate) -> Bool {
  last = events[events.size - 1]
  is_own = candidate.keys.has(last.key)
  is_same_hand = candidate.same_hand.has(last.key)
  match trigger {
    :let_go => is_own and not last.is_press
    :pressed_again => is_own and last.is_press
    :other_pressed => not is_own and last.is_press
    :other_tapped => not is_own
      and not last.is_press
      and events.any(event => event.key == last.key and event.is_press)
    :same_hand_pressed => is_same_hand and ends_with(events, :other_pressed, candidate)
    :same_hand_tapped => is_same_hand and ends_with(events, :other_tapped, candidate)
  }
}

fn Model.commit(edit self, winner: Candidate, used: Int, edit sent: List<Keystroke>) {
  if winner.steps.any(step => step is :press(code) and (code < 224 or code > 231)) {
    presses = @pending[..used].filter(event => event.is_press and winner.keys.has(event.key))
    @typed.push((winner.keys, presses[presses.size - 1].at))
  }

  // Of each key's events that the winner waited through, only a final release is still to come.
  var kept = List<Event>()
  for at, event in @pending {
    is_last = @pending[..used].find_last_where(other => other.key == event.key) == at
    if at >= used or not winner.keys.has(event.key) or (is_last and not event.is_press) {
      kept.push(event)
    }
  }

  @pending = kept
  for step in winner.steps {
    match step {
      :press(code) => {
        if not @is_down(code) {
          sent.push(:down(code))
        } else if code < 224 or code > 231 {
          sent.extend([:up(code), :down(code)])
        }

        for key in winner.keys { @code_holds.push((key, code)) }
      }
      :release(code) => @release(code, winner.keys, edit sent)
      :hold_layer(layer) => for key in winner.keys { @layer_holds.push((key, layer)) }
      :toggle_layer(layer) => if @locked.has(layer) {
        _ = @locked.swap_remove(layer)
      } else {
        @locked.add(layer)
      }
      :unless(_) | :settle_after(_) | :wait_for(_, _) | :not_in_streak(_) | :not_on_repeat(_) => {}
    }
  }
}

fn Model.codes_of(self, key: Key) -> List<Code> {
  @code_holds.filter(hold => hold.0 == key).map(hold => hold.1).sorted()
}

fn Model.is_down(self, code: Code) -> Bool { @code_holds.any(hold => hold.1 == code) }

fn Model.release(edit self, code: Code, keys: [Key], edit sent: List<Keystroke>) {
  was_down = @is_down(code)
  @code_holds.retain(hold => not (hold.1 == code and keys.has(hold.0)))
  if was_down and not @is_down(code) { sent.push(:up(code)) }
}
