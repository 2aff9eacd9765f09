import ../codes { a, left_shift }

type Step = press(Key, Code) | release(Key, Code) | let_go(Key)

fn sent_by(steps: [Step]) -> List<Keystroke> {
  var output = Output(), sent = List<Keystroke>()
  for step in steps {
    match step {
      :press(key, code) => output.press(code, KeySet.only(key), stroke => sent.push(stroke))
      :release(key, code) => output.release(code, KeySet.only(key), stroke => sent.push(stroke))
      :let_go(key) => output.let_go(key, :all_codes, stroke => sent.push(stroke))
    }
  }

  sent
}

test "letting go releases a letter before its modifier, and only once" {
  expect sent_by([:press(127, left_shift), :press(127, a), :let_go(127), :let_go(127)])
    == [:down(left_shift), :down(a), :up(a), :up(left_shift)]
}

test "a modifier on two keys stays down until both are let go" {
  expect sent_by([:press(0, left_shift), :press(64, left_shift), :let_go(0)]) == [:down(left_shift)]
  expect sent_by([:press(0, left_shift), :press(64, left_shift), :let_go(0), :let_go(64)])
    == [:down(left_shift), :up(left_shift)]
}

test "a letter on two keys is typed twice" {
  expect sent_by([:press(1, a), :press(2, a), :let_go(1), :let_go(2)])
    == [:down(a), :up(a), :down(a), :up(a)]
}

test "a code that was released early isn't released again" {
  expect sent_by([:press(1, a), :release(1, a), :release(1, a), :let_go(1)]) == [:down(a), :up(a)]
}

test "a key can't release another key's code" {
  expect sent_by([:press(1, a), :release(2, a), :let_go(2)]) == [:down(a)]
}

test "the lowest and highest codes are released" {
  expect sent_by([:press(1, 255), :press(1, 0), :let_go(1)])
    == [:down(255), :down(0), :up(0), :up(255)]
}
