// What the machine has to do with the events that are waiting, for the proofs. It's never built.

import ../backlog { Event, Horizon, backlog_capacity }
import ../keymap { Keymap, Reading }
import ../keys { Key }
import ../streaks { Typed }
import ./contest { Contest }
import ./effects { World }
import ./swallowing { events_left, holding_keys }
import ./typing { dating_press, types }

// The events that haven't taken effect, with the oldest first, and all that the others have done.
pub spec data State { waiting: List<Event>, world: World, last_typed: Typed? }
  where waiting.size <= backlog_capacity

// What a call does with the event that it brings, if any: that joins the end, and turns are taken.
pub spec fn State.after_call(self, keymap: Keymap, coming: Event?, now: Horizon) -> State {
  require @waiting.size < backlog_capacity

  event = coming else return @after_turns(keymap, now)
  turned = State { ..self, waiting: @waiting + [event] }.after_turns(keymap, now)
  if event.is_press { turned } else { turned.after_early_release(event.key) }
}

// A key that has just been let go gives up all codes but modifiers, unless its press is waiting.
// If its release has had its turn, there are none left.
pub spec fn State.after_early_release(self, key: Key) -> State {
  if any event in @waiting { event.key == key and event.is_press } { return self }
  codes = @world.codes.after_letting_go(key, :all_but_modifiers, 256)
  State { ..self, world: World { ..@world, codes } }
}

// Takes turns until there's no event left, or the oldest is undecided.
pub spec fn State.after_turns(self, keymap: Keymap, now: Horizon) -> State {
  opaque

  decreases @waiting.size

  next = @after_turn(keymap, now) else return self
  next.after_turns(keymap, now)
}

// Has the oldest event take effect. It's none if there isn't one, or if that's still undecided.
pub spec fn State.after_turn(self, keymap: Keymap, now: Horizon) -> State? {
  opaque

  claim if result is some(next) { next.waiting.size < @waiting.size }

  first = try @waiting.first()
  rest = @waiting[1..]
  if not first.is_press {
    return State { ..self, waiting: rest, world: @world.after_letting_go(first.key) }
  }

  contest = @contest(keymap) else return State { ..self, waiting: rest }
  match contest.verdict(@waiting, now) {
    :undecided => none
    :no_survivor => State { ..self, waiting: rest }
    :winner(winner) => @after_win(contest.binding.readings[winner.reading], winner.events_used)
  }
}

// The contest among the readings of the oldest event's key, or none if it isn't bound.
pub spec fn State.contest(self, keymap: Keymap) -> Contest? {
  first = try @waiting.first()
  Contest.of(try keymap.binding(first.key, @world.layers), keymap, @world.layers, @last_typed)
}

pub spec fn State.after_win(self, reading: Reading, events_used: Int) -> State {
  require 0 < @waiting.size, events_used <= @waiting.size

  State {
    waiting: events_left(@waiting, reading.keys, events_used, 1),
    world: @world.after_routine(reading.words, holding_keys(@waiting, reading.keys, events_used)),
    last_typed: if types(reading.words) {
      Typed {
        keys: reading.keys,
        at: @waiting[dating_press(@waiting, reading.keys, events_used)].at,
      }
    } else {
      @last_typed
    },
  }
}
