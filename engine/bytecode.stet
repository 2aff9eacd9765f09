// The machine's instructions. Each is one 16-bit word, with an opcode in its top 3 bits and an
// operand in the other 13. Every word decodes to something, so a program never needs checking.

must not panic

pub const layer_count = 16

// An instruction has 11 bits for a time.
pub const max_millis = 2047

// What the computer is told about: a usage on the USB HID keyboard page.
pub type Code = distinct u8

pub fn is_modifier(code: Code) -> Bool { 0xe0 <= code <= 0xe7 }

// A higher layer covers a lower one, and layer 0 is always on.
pub type Layer = Int where 0 <= it < layer_count

// A length of time. In a routine, it's counted from the press of the key, or back from it.
pub type Millis = Int where 0 <= it <= max_millis

pub type Word = u16

// Something that can happen after a key is pressed, and so tell its readings apart. In a chord's
// reading, "the key" is any of the chord's keys.
pub type Trigger =
  | let_go             // The key is let go.
  | pressed_again      // The key is pressed once more.
  | other_pressed      // Another key is pressed.
  | other_tapped       // Another key is let go, which was pressed after this one.
  | same_hand_pressed  // The same as `other_pressed`, for a key on this one's hand.
  | same_hand_tapped   // The same as `other_tapped`, for a key on this one's hand.

// An instruction that the user would notice.
pub type Effect = press(Code) | release(Code) | hold_layer(Layer) | toggle_layer(Layer)

pub type Instruction =
  | effect(Effect)
  | unless(Trigger)
  | settle_after(Millis)
  | wait_for(Trigger, Millis)
  | not_in_streak(Millis)
  | not_on_repeat(Millis)

pub fn encode(instruction: Instruction) -> Word {
  claim decode(result) == instruction

  match instruction {
    :effect(:press(code)) => word_of(0, Int(code))
    :effect(:release(code)) => word_of(1, Int(code))
    :effect(:hold_layer(layer)) => word_of(2, layer)
    :effect(:toggle_layer(layer)) => word_of(3, layer)
    :unless(trigger) => word_of(4, Int(trigger))
    :settle_after(millis) => word_of(5, millis)
    // Beside a time, an operand only has room for four triggers.
    :wait_for(:same_hand_pressed, millis) => word_of(7, millis * 4)
    :wait_for(:same_hand_tapped, millis) => word_of(7, millis * 4 + 1)
    :wait_for(trigger, millis) => word_of(6, millis * 4 + Int(trigger))
    :not_in_streak(millis) => word_of(7, millis * 4 + 2)
    :not_on_repeat(millis) => word_of(7, millis * 4 + 3)
  }
}

pub fn decode(word: Word) -> Instruction {
  operand = Int(word) % operand_span
  match Int(word) / operand_span {
    0 => :effect(:press(Code(operand % 256)))
    1 => :effect(:release(Code(operand % 256)))
    2 => :effect(:hold_layer(operand % layer_count))
    3 => :effect(:toggle_layer(operand % layer_count))
    4 => :unless(trigger_at(operand % 8))
    5 => :settle_after(operand % (max_millis + 1))
    6 => :wait_for(trigger_at(operand % 4), operand / 4)
    else => match operand % 4 {
      0 => :wait_for(:same_hand_pressed, operand / 4)
      1 => :wait_for(:same_hand_tapped, operand / 4)
      2 => :not_in_streak(operand / 4)
      else => :not_on_repeat(operand / 4)
    }
  }
}

const operand_span = 1 << 13

fn word_of(opcode: Int, operand: Int) -> Word {
  require 0 <= opcode < 8, 0 <= operand < operand_span

  u16(opcode * operand_span + operand)
}

fn trigger_at(position: Int) -> Trigger {
  match position {
    0 => :let_go
    1 => :pressed_again
    2 => :other_pressed
    3 => :other_tapped
    4 => :same_hand_pressed
    else => :same_hand_tapped
  }
}
