// A keyboard script machine that tries every reading of an ambiguous key side by side, and sends
// only the output of the one that survives.

pub module

import ./engine/backlog
import ./engine/bytecode
import ./engine/computer
import ./engine/hands
import ./engine/keymap
import ./engine/keys
import ./engine/machine
import ./engine/routine

pub type Code = bytecode.Code
pub type Hand = hands.Hand
pub type Key = keys.Key
pub type Keymap = keymap.Keymap
pub type KeymapError = keymap.KeymapError
pub type Keystroke = computer.Keystroke
pub type Layer = bytecode.Layer
pub type Machine = machine.Machine
pub type Millis = bytecode.Millis
pub type OutOfOrder = machine.OutOfOrder
pub type Routine = routine.Routine
pub type Time = backlog.Time
pub type Trigger = bytecode.Trigger
