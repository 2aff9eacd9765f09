// The only code that sends a keystroke, and what a computer makes of the keystrokes that it gets.

// `must not panic` would also apply to the caller's `emit`.
must only panic explicitly

import ./bytecode { Code }

// A change for the computer.
pub type Keystroke = down(Code) | up(Code)

// Every keystroke that has been sent, which only proofs keep. proved.stet shows that these are just
// what `emit` was given.
pub type Computer { pub readonly heard: ProofOnly<List<Keystroke>> = proof_only([]) }
  claim alternates(@heard)

pub fn Computer.new() -> Computer {
  claim result.heard.is_empty()

  Computer {}
}

internal fn Computer.send(edit self, keystroke: Keystroke, emit: fn(Keystroke)) {
  proved require is_down(@heard, code_of(keystroke)) == (keystroke is :up(_))

  emit(keystroke)
  @record(keystroke)
}

// The proofs about `emit` read every function that's given it, so this reasoning is kept apart.
fn Computer.record(edit self, keystroke: Keystroke) {
  proved require is_down(@heard, code_of(keystroke)) == (keystroke is :up(_))
  claim @heard == old @heard + [keystroke]
  claim every code: Code {
    is_down(@heard, code)
      == if code == code_of(keystroke) { keystroke is :down(_) } else { is_down(old @heard, code) }
  }

  @heard = proof_only(@heard + [keystroke])
}

// Whether the latest keystroke for a code was a press.
pub spec fn is_down(heard: [Keystroke], code: Code) -> Bool {
  opaque

  last = heard.last() else return false
  if code_of(last) == code { last is :down(_) } else { is_down(heard[..heard.size - 1], code) }
}

// Whether each code's presses and releases alternate, starting with a press.
pub spec fn alternates(heard: [Keystroke]) -> Bool {
  opaque

  last = heard.last() else return true
  earlier = heard[..heard.size - 1]
  alternates(earlier) and is_down(earlier, code_of(last)) == (last is :up(_))
}

spec fn code_of(keystroke: Keystroke) -> Code {
  match keystroke {
    :down(code) | :up(code) => code
  }
}
