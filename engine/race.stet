// Runs the readings of one key side by side, until one of them wins.

part proofs/race

import ./backlog { Backlog, Event, Horizon, backlog_capacity }
import ./bytecode { Millis, max_millis }
import ./hands { Hands }
import ./keymap { Binding, max_readings }
import ./keys { KeySet }
import ./layers { LayerHolders }
import ./plain/contest {
  Contest, after_any_leaving, after_leaving_layer, aged, forked, keys_down_after, shown,
}
import ./streaks { Typed }
import ./thread { Thread }

pub type Verdict = undecided | winner(Winner) | no_survivor

// The reading is a position in the binding. It waited through this many events of the backlog.
pub data Winner { reading: Size, events_used: Size }

// Each reading's thread is at the same position as the reading, so the highest priority is first.
pub type Race {
  threads: [Thread; max_readings] = [Thread(); max_readings],
  pub readonly thread_count: Size = 0,
  pub readonly events_seen: Size = 0,
  keys_down: KeySet = KeySet(),  // This has only keys that were pressed during the race.
  // These are for the readings' layer, less the keys that were let go.
  layer_holders: LayerHolders = :never_left,
} where thread_count <= max_readings
  claim every at in 0..@thread_count { @threads[at].events_used <= @events_seen }

pub fn Race.new() -> Race { Race {} }

// Starts a thread for each reading of the key that's at the front of the backlog. A chord is out
// from the start if a higher layer has given one of its keys another meaning, and so is any
// reading that comes too soon after typing.
pub fn Race.fork(
  edit self,
  press: Event,
  binding: Binding,
  covered_keys: KeySet,
  layer_holders: LayerHolders,
  last_typed: Typed?,
) {
  claim @is_forked(press, binding, covered_keys, layer_holders, last_typed)

  for at, reading in binding.readings {
    is_too_soon = reading.streak_summary.rules_out(reading.keys, press.at, last_typed)
    @threads[at] = if is_too_soon or reading.keys.has_any(covered_keys) {
      Thread()
    } else {
      Thread.start(reading.words)
    }
  }

  @thread_count = binding.readings.size
  @events_seen = 1
  @keys_down = KeySet.only(press.key)
  @layer_holders = layer_holders
}

// Shows the threads whatever they haven't seen, up to the present, and stops once there's a
// verdict.
internal fn Race.run(
  edit self,
  binding: Binding,
  hands: Hands,
  backlog: Backlog,
  delay: Millis,
  now: Horizon,
  contest: ProofOnly<Contest>,
) -> Verdict {
  require backlog.size > 0, @events_seen <= backlog.size, @thread_count == binding.readings.size
  proved require contest.binding == binding and contest.hands == hands and contest.delay == delay
  proved require backlog.has_nothing_after(now) and @follows(contest, backlog.events(), now)

  // However the calls were spread out, the verdict is the one that the events themselves give.
  claim result == contest.verdict(backlog.events(), now)
  claim if result is :undecided {
    @events_seen == backlog.size and @follows(contest, backlog.events(), now)
  }

  claim @events_seen <= backlog.size
  claim if result is :winner(winner) {
    winner.reading < binding.readings.size and winner.events_used <= backlog.size
  }

  // A reading that's ruled out never comes back, and never wins.
  claim every at in 0..max_readings {
    if @threads[at].is_alive() { old @threads[at].is_alive() }
  }

  claim if result is :winner(winner) { is_best(@threads, winner.reading) }

  // The race is over by the deadline.
  spec is_past_deadline = now - backlog.events()[0].at >= delay

  claim if result is :undecided { not is_past_deadline and not backlog.is_full() }
  claim if result is :undecided { @is_up_to(now - backlog.events()[0].at) }

  // If no event comes first, the deadline goes to the highest priority that had met its waits.
  claim if is_past_deadline and old @events_seen >= backlog.size {
    every at in 0..@thread_count {
      if old @threads[at].stage is :finished { result is :winner(winner) and winner.reading <= at }
    }
  }

  events = backlog.events()
  loop {
    // Each thread stands where its reading would by itself.
    invariant @follows(contest, events, now)

    next = events.get(@events_seen)
    elapsed = (next?.at else now) - events[0].at

    // With no room for another event, the deadline has to come early, or that event would be lost.
    is_deadline = elapsed >= delay or (next is none and backlog.is_full())

    // Time passes first, so an event that comes exactly at a limit is too late.
    spec untold = self
    @pass_time(if is_deadline { max_millis } else { elapsed })
    verdict = judge(@threads[..@thread_count])
    proof judged(untold, self, contest, events, now)
    if verdict is not :undecided { return verdict }
    event = next else return :undecided
    spec unshown = self
    @show(binding, hands, event)
    proof showed(unshown, self, contest, events, now)
  }
}

// Returns how long after the press the threads next need to be told the time.
pub fn Race.timer(self, delay: Millis) -> Millis {
  claim result <= delay
  claim every elapsed: Int {
    (elapsed < result) == (elapsed < delay and @is_up_to(elapsed))
  }

  var soonest = delay
  for thread in @threads[..@thread_count] {
    if thread.timer() is some(timer) { soonest = min(soonest, timer) }
  }

  soonest
}

// Whether every timer that's still running ends later than this.
pub spec fn Race.is_up_to(self, elapsed: Int) -> Bool {
  every at in 0..@thread_count {
    if @threads[at].timer() is some(timer) { elapsed < timer }
  }
}

fn Race.pass_time(edit self, elapsed: Int) {
  claim @is_up_to(elapsed)
  claim @is_after_time(old self, elapsed)

  // Time never rules out a reading that has met its waits, and the deadline leaves none in doubt.
  claim every at in 0..max_readings {
    (@threads[at].stage is :finished) == (old @threads[at].stage is :finished)
  }

  claim every at in 0..max_readings {
    if @threads[at].is_alive() { old @threads[at].is_alive() }
  }

  claim if elapsed >= max_millis {
    every at in 0..@thread_count { @threads[at].is_settled() or not @threads[at].is_alive() }
  }

  for at in 0..@thread_count { @threads[at].pass_time(elapsed) }
}

fn Race.show(edit self, binding: Binding, hands: Hands, event: Event) {
  claim @is_after_event(old self, binding, hands, event)
  claim every at in 0..max_readings {
    if @threads[at].is_alive() { old @threads[at].is_alive() }
  }

  @events_seen += 1
  same_hand = hands.keys_on_hand_of(event.key)
  for at, reading in binding.readings {
    @threads[at].observe(reading, event, @keys_down, same_hand, @events_seen)
  }

  if event.is_press {
    @keys_down.add(event.key)
  } else {
    @keys_down.remove(event.key)
    @layer_holders = @layer_holders.without(event.key)
  }

  // Once isn't enough, since a later event may bring a thread to a wait for a press.
  if @layer_holders.have_left() { leave_layer(edit @threads[..binding.readings.size]) }
}

fn leave_layer(edit threads: [Thread]) {
  claim every at in 0..threads.size { threads[at] == after_leaving_layer((old threads)[at]) }

  for edit thread in threads { thread.leave_layer() }
}

// The best thread that's alive wins once it has finished and is alone. It also wins once it's
// settled, since it would then beat the rest at the deadline whatever happened.
internal fn judge(threads: [Thread]) -> Verdict {
  claim never panics
  claim terminates
  claim (result is :no_survivor) == threads.all(thread => not thread.is_alive())
  claim if result is :winner(winner) {
    is_best(threads, winner.reading) and winner.events_used == threads[winner.reading].events_used
  }

  // A reading wins early only if it can't lose, or if no other is left.
  claim every at in 0..threads.size {
    spec is_alone = every other in 0..threads.size { other == at or not threads[other].is_alive() }

    (result is :winner(winner) and winner.reading == at)
      == (is_best(threads, at) and (threads[at].is_settled() or is_alone))
  }

  at = threads.find_where(thread => thread.is_alive()) else return :no_survivor
  best = threads[at]
  is_alone = not threads[at + 1..].any(thread => thread.is_alive())
  if best.is_settled() or (best.stage is :finished and is_alone) {
    :winner(Winner { reading: at, events_used: best.events_used })
  } else {
    :undecided
  }
}

// Whether a thread has met all of its waits, and every thread that outranks it is ruled out.
spec fn is_best(threads: [Thread], at: Size) -> Bool {
  at < threads.size
    and threads[at].stage is :finished
    and every higher in 0..at { threads[higher].stage is :ruled_out }
}
