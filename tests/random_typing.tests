// Types at random on random keymaps. There are few keys, codes and times, so that they collide.

import random { Rng }
import tryboth { Code, Hand, Key, Keymap, Keystroke, Layer, Millis, Routine, Time, Trigger }
import ./helpers { Recorder }
import ./model { Event, Model, Rule, Setting, Step }

// What one run draws from.
data Board { delay: Millis, keys: List<Key>, layers: List<Layer>, codes: List<Code> }

// Has the values at the edges, and a delay so short that events often tie with its time limits.
fn edge_board(edit rng: Rng) -> Board {
  Board {
    delay: rng.below(13),
    keys: [0, 63, 64, 127],
    layers: [0, 1, 15],
    codes: [0, 4, 5, 0xdf, 0xe0, 0xe7, 0xe8, 255],
  }
}

// Has any delay, and as few keys, layers and codes, from anywhere in their ranges.
fn any_board(edit rng: Rng) -> Board {
  var keys = List.filled_by(128, key => Key(key)), layers = List.filled_by(15, at => Layer(at + 1))
  rng.shuffle(edit keys)
  rng.shuffle(edit layers)
  Board {
    delay: if rng.below(4) == 0 { 2047 } else { rng.below(2048) },
    keys: keys[..4],
    layers: [0, layers[0], layers[1]],
    codes: List.filled_by(8, _ => Code(rng.below(256))),
  }
}

fn pick<T: Copy>(edit rng: Rng, choices: [T]) -> T { choices[rng.below(choices.size)] }

// Most gaps between events are tiny, so many of these are too. The rest may be past the delay.
fn random_look_back(edit rng: Rng, board: Board) -> Millis {
  rng.below(if rng.below(2) == 0 { 4 } else { min(2 * board.delay + 2, 2048) })
}

fn random_step(edit rng: Rng, board: Board) -> Step {
  delay = board.delay
  match rng.below(16) {
    0..=3 => :press(pick(edit rng, board.codes))
    4 => :release(pick(edit rng, board.codes))
    5 => :hold_layer(pick(edit rng, board.layers))
    6 => :toggle_layer(pick(edit rng, board.layers))
    7..=9 => :unless(pick(edit rng, Trigger.all))
    10 => :settle_after(rng.below(delay + 1))
    11 => :not_in_streak(random_look_back(edit rng, board))
    12 => :not_on_repeat(random_look_back(edit rng, board))
    else => :wait_for(pick(edit rng, Trigger.all), delay - rng.below(delay / 2 + 1))
  }
}

fn random_rule(edit rng: Rng, board: Board, layer: Layer, rule_keys: [Key]) -> Rule {
  var readings = List<List<Step>>()
  for _ in 0..=rng.below(3) {
    var steps = List<Step>()
    for _ in 0..rng.below(7) { steps.push(random_step(edit rng, board)) }
    readings.push(steps)
  }

  Rule { layer, keys: rule_keys, window: rng.below(board.delay + 1), readings }
}

fn random_rules(edit rng: Rng, board: Board) -> List<Rule> {
  var rules = List<Rule>(), shuffled_layers = board.layers
  rng.shuffle(edit shuffled_layers)
  for layer in shuffled_layers {
    var bound = board.keys.filter(_ => layer == 0 or rng.below(2) == 0)
    rng.shuffle(edit bound)
    for key in bound { rules.push(random_rule(edit rng, board, layer, [key])) }
    for (start, end) in [(0, 2), (0, 3), (1, 3), (0, 4)] {
      if end <= bound.size and rng.below(2) == 0 {
        rules.push(random_rule(edit rng, board, layer, bound[start..end]))
      }
    }
  }

  rules
}

// Most keys end up on one hand, so that chords often do. Some are set twice, and some never.
fn random_settings(edit rng: Rng, board: Board) -> List<Setting> {
  usual = pick(edit rng, [Hand.left, Hand.right])
  var settings = List<Setting>()
  for _ in 0..rng.below(16) {
    hand = if rng.below(2) == 0 { usual } else { pick(edit rng, Hand.all) }
    settings.push(Setting { key: pick(edit rng, board.keys), hand })
  }

  settings
}

fn routine_of(steps: [Step]) -> Routine {
  var routine = Routine()
  for step in steps {
    routine = match step {
      :press(code) => routine.press(code)
      :release(code) => routine.release(code)
      :hold_layer(layer) => routine.hold_layer(layer)
      :toggle_layer(layer) => routine.toggle_layer(layer)
      :unless(trigger) => routine.unless(trigger)
      :settle_after(millis) => routine.settle_after(millis)
      :wait_for(trigger, millis) => routine.wait_for(trigger, millis)
      :not_in_streak(millis) => routine.not_in_streak(millis)
      :not_on_repeat(millis) => routine.not_on_repeat(millis)
    }
  }

  routine
}

fn keymap_of(delay: Millis, rules: [Rule], settings: [Setting]) -> Keymap {
  var keymap = Keymap(delay)
  for setting in settings[..settings.size / 2] { keymap.set_hand([setting.key], setting.hand) }
  for rule in rules {
    routines = rule.readings.map(routine_of)
    if rule.keys is [key] {
      keymap.bind_readings(rule.layer, key, routines)
    } else if rule.window == 0 {
      // The model keeps this chord, and so shows that refusing it loses nothing.
      expect keymap.bind_chord_readings(
        rule.layer,
        rule.keys,
        0,
        routines,
      ) fails :chord_window_too_short
    } else {
      keymap.bind_chord_readings(rule.layer, rule.keys, rule.window, routines)
    }
  }

  for setting in settings[settings.size / 2..] { keymap.set_hand([setting.key], setting.hand) }
  keymap
}

// A keymap, and a new model with the same rules and hands.
data Setup { keymap: Keymap, model: Model }

fn random_setup(edit rng: Rng, board: Board) -> Setup {
  rules = random_rules(edit rng, board)
  settings = random_settings(edit rng, board)
  Setup {
    keymap: keymap_of(board.delay, rules, settings),
    model: Model(board.delay, rules, settings),
  }
}

// Returns typing that ends with every key let go. Some events are repeats, and some typing has long
// bursts in which no time passes, to fill the backlog.
fn random_events(edit rng: Rng, board: Board) -> List<Event> {
  var events = List<Event>(), is_down = [false; 128], at: Time = 0
  pause_odds = pick(edit rng, [1, 2, 4, 60])
  for _ in 0..100 {
    if rng.below(pause_odds) == 0 {
      at += rng.below(if rng.below(5) == 0 { board.delay + 3 } else { 3 })
    }

    key = pick(edit rng, board.keys)
    if rng.below(10) > 0 { is_down[key] = not is_down[key] }
    events.push(Event { key, is_press: is_down[key], at })
  }

  events + board.keys.map(key => Event { key, is_press: false, at })
}

// With no event, it's a tick.
fn feed(edit recorder: Recorder, event: Event?, now: Time) {
  match event {
    none => recorder.tick(now)
    some(change) if change.is_press => recorder.press(change.key, now)
    some(change) => recorder.release(change.key, now)
  }
}

type Ticking = every_millisecond | when_asked | only_at_the_end

// Returns each keystroke with the time at which it was sent.
fn run(keymap: Keymap, events: [Event], ticking: Ticking) -> List<(Time, Keystroke)> {
  var recorder = Recorder(keymap)
  end = events[events.size - 1].at + keymap.delay
  for at in 0..=events.size {
    until = events.get(at)?.at else end
    loop {
      tick_at = match ticking {
        :every_millisecond => recorder.machine.now + 1
        :when_asked => recorder.machine.next_tick() else break
        :only_at_the_end => break
      }

      expect tick_at > recorder.machine.now
      if tick_at > until { break }
      recorder.tick(tick_at)
    }

    feed(edit recorder, events.get(at), until)
  }

  recorder.timed
}

// A machine and a model, which are given the same calls, and have to agree after each one.
type Comparison { recorder: Recorder, model: Model, layers: List<Layer> }

fn Comparison.new(board: Board, take setup: Setup) -> Comparison {
  Comparison { recorder: Recorder(setup.keymap), model: setup.model, layers: board.layers }
}

fn Comparison.now(self) -> Time { @recorder.machine.now }

fn Comparison.next_tick(self) -> Int? { @recorder.machine.next_tick() }

fn Comparison.feed(edit self, event: Event?, now: Time) {
  feed(edit @recorder, event, now)
  expect @recorder.take_sent() == @model.feed(event, now)
  @expect_same_state()
}

fn Comparison.change_to(edit self, take setup: Setup, now: Time) {
  @recorder.change_keymap(setup.keymap, now)
  expect @recorder.take_sent() == @model.change_to(setup.model, now)
  @expect_same_state()
}

fn Comparison.expect_same_state(self) {
  expect @layers.all(layer => @recorder.machine.is_layer_on(layer) == @model.is_layer_on(layer))
  expect (@next_tick() is none) == @model.is_idle()
}

test "the machine agrees with the model, on edge values and with ticks at random" (seed: u32) {
  set_time_limit(120s)
  var rng = random.new(seed)
  for _ in 0..5 {
    board = edge_board(edit rng)
    var both = Comparison(board, random_setup(edit rng, board))
    for event in random_events(edit rng, board) {
      for now in both.now() + 1..event.at {
        if rng.below(2) == 0 { both.feed(none, now) }
      }

      both.feed(event, event.at)
    }
  }
}

// The tick just before the machine's own time would show that it's late, and the next that it's
// early.
test "the machine agrees with the model, for any delay, keys, layers and codes" (seed: u32) {
  set_time_limit(120s)
  var rng = random.new(seed)
  for _ in 0..3 {
    board = any_board(edit rng)
    var both = Comparison(board, random_setup(edit rng, board))
    for event in random_events(edit rng, board) {
      while both.next_tick() is some(due) and due <= event.at {
        for now in [due - 1, due] { both.feed(none, now) }
      }

      both.feed(event, event.at)
    }
  }
}

test "the machine agrees with the model, while the keymap keeps changing" (seed: u32) {
  set_time_limit(120s)
  var rng = random.new(seed)
  board = if rng.below(2) == 0 { edge_board(edit rng) } else { any_board(edit rng) }
  var setups = List<Setup>()
  for delay in [board.delay, rng.below(board.delay + 1), rng.below(13)] {
    setups.push(random_setup(edit rng, Board { ..board, delay }))
  }

  setups.push(Setup { keymap: Keymap(delay: 0), model: Model(0, [], []) })
  var both = Comparison(board, setups[0])
  change_odds = pick(edit rng, [2, 8, 40])
  for event in random_events(edit rng, board) {
    while rng.below(change_odds) == 0 {
      setup = pick(edit rng, setups)
      now = both.now() + rng.below(event.at - both.now() + 1)
      both.change_to(setup, now)
      expect both.now() == now and both.next_tick() is none
    }

    both.feed(event, event.at)
  }
}

test "each press gets one release, by one delay after the last key is let go" (seed: u32) {
  var rng = random.new(seed), down = Set<Code>()
  board = edge_board(edit rng)
  keymap = random_setup(edit rng, board).keymap
  for (_, stroke) in run(keymap, random_events(edit rng, board), :when_asked) {
    match stroke {
      :down(code) => {
        expect not down.has(code)
        down.add(code)
      }
      :up(code) => expect down.swap_remove(code)
    }
  }

  expect down.is_empty()
}

test "ticking when asked is enough, and late ticks change only the timing" (seed: u32) {
  var rng = random.new(seed)
  board = edge_board(edit rng)
  keymap = random_setup(edit rng, board).keymap
  events = random_events(edit rng, board)
  on_time = run(keymap, events, :every_millisecond)
  expect run(keymap, events, :when_asked) == on_time
  expect run(keymap, events, :only_at_the_end).map(sent => sent.1) == on_time.map(sent => sent.1)
}

// These give each key of an edge board a code of its own.
fn modifier_of(key: Key) -> Code { Code(0xe0 + key % 5) }
fn letter_of(key: Key) -> Code { Code(key) }

// Each reading presses its key's own code, so the output should echo the input.
fn echoing_keymap(edit rng: Rng, board: Board, code_of: fn(Key) -> Code) -> Keymap {
  var rules = random_rules(edit rng, board)
  rules.retain(rule => rule.layer == 0 and rule.keys.size == 1)
  for edit rule in rules {
    rule.readings.push([])
    for edit steps in rule.readings {
      steps.retain(step => step is not :press(_) | :release(_) | :hold_layer(_) | :toggle_layer(_))
      steps.retain(step => step is not :wait_for(:pressed_again, _))
      steps.push(:press(code_of(rule.keys[0])))
    }
  }

  keymap_of(board.delay, rules, random_settings(edit rng, board))
}

fn without_repeats(events: [Event]) -> List<Event> {
  var is_down = [false; 128], changes = List<Event>()
  for event in events {
    if replace(edit is_down[event.key], event.is_press) != event.is_press { changes.push(event) }
  }

  changes
}

fn echo_of(event: Event, code_of: fn(Key) -> Code) -> Keystroke {
  if event.is_press { :down(code_of(event.key)) } else { :up(code_of(event.key)) }
}

test "every press takes effect once, in order, and within the delay" (seed: u32) {
  var rng = random.new(seed)
  board = edge_board(edit rng)
  keymap = echoing_keymap(edit rng, board, modifier_of)
  events = random_events(edit rng, board)
  changes = without_repeats(events)
  sent = run(keymap, events, :when_asked)
  expect sent.size == changes.size
  for at, change in changes {
    expect sent[at].1 == echo_of(change, modifier_of)
    expect change.at <= sent[at].0 <= change.at + board.delay
  }
}

test "no change of keymap loses, repeats, reorders or cuts short a press" (seed: u32) {
  var rng = random.new(seed)
  board = edge_board(edit rng)
  var recorder = Recorder(echoing_keymap(edit rng, board, modifier_of))
  events = random_events(edit rng, board)
  for event in events {
    if rng.below(10) == 0 {
      next_board = edge_board(edit rng)
      recorder.change_keymap(echoing_keymap(edit rng, next_board, modifier_of), event.at)
    }

    feed(edit recorder, event, event.at)
  }

  recorder.change_keymap(Keymap(delay: 0), recorder.machine.now)
  expect recorder.sent() == without_repeats(events).map(event => echo_of(event, modifier_of))
}

test "a letter goes up as its key does, unless its press is held back, and all else is in order" (
  seed: u32,
) {
  var rng = random.new(seed), owed = List<Event>()
  board = edge_board(edit rng)
  var recorder = Recorder(echoing_keymap(edit rng, board, letter_of))
  for change in without_repeats(random_events(edit rng, board)) {
    if rng.below(20) == 0 {
      recorder.change_keymap(echoing_keymap(edit rng, board, letter_of), change.at)
    }

    feed(edit recorder, change, change.at)
    var sent = recorder.take_sent()
    owed.push(change)
    while owed.first() is some(oldest) and sent.first() == echo_of(oldest, letter_of) {
      _ = owed.remove(0)
      _ = sent.remove(0)
    }

    if not change.is_press and owed.count(event => event.key == change.key) == 1 {
      expect sent == [echo_of(change, letter_of)]
      _ = owed.pop()
    } else {
      expect sent.is_empty()
    }

    expect owed.all(event => change.at - event.at < board.delay)
  }

  recorder.tick(recorder.machine.now + board.delay)
  expect recorder.sent() == owed.map(event => echo_of(event, letter_of))
}
