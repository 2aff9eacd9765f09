// The machine's instructions. Each is one 16-bit word, with an opcode in its top 3 bits and an
// operand in the other 13. Every word decodes to something, so a program never needs checking.

must not panic

pub const layer_count = 16

// What the computer is told about: a usage on the USB HID keyboard page.
pub type Code = distinct u8

// A higher layer covers a lower one, and layer 0 is always on.
pub type Layer = Int where 0 <= it < layer_count

pub type Word = u16

// An instruction that the user would notice.
pub type Effect = press(Code) | release(Code) | hold_layer(Layer) | toggle_layer(Layer)

pub type Instruction = effect(Effect)

pub fn encode(instruction: Instruction) -> Word {
  claim decode(result) == instruction

  match instruction {
    :effect(:press(code)) => word_of(0, Int(code))
    :effect(:release(code)) => word_of(1, Int(code))
    :effect(:hold_layer(layer)) => word_of(2, layer)
    :effect(:toggle_layer(layer)) => word_of(3, layer)
  }
}

pub fn decode(word: Word) -> Instruction {
  operand = Int(word) % operand_span
  match Int(word) / operand_span {
    0 => :effect(:press(Code(operand % 256)))
    1 => :effect(:release(Code(operand % 256)))
    2 => :effect(:hold_layer(operand % layer_count))
    else => :effect(:toggle_layer(operand % layer_count))
  }
}

const operand_span = 1 << 13

fn word_of(opcode: Int, operand: Int) -> Word {
  require 0 <= opcode < 8, 0 <= operand < operand_span

  u16(opcode * operand_span + operand)
}
