// A keyboard script machine that tries every reading of an ambiguous key side by side, and sends
// only the output of the one that survives.

pub module

import ./engine/bytecode
import ./engine/routine

pub type Code = bytecode.Code
pub type Layer = bytecode.Layer
pub type Routine = routine.Routine
