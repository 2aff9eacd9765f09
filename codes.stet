// The codes of common keys, which are their usages on the USB HID keyboard page. Any other usage
// can be written as a number, as in `Code(0x64)`.

pub module

import ./engine/bytecode

pub type Code = bytecode.Code

pub const a: Code = 0x04
pub const b: Code = 0x05
pub const c: Code = 0x06
pub const d: Code = 0x07
pub const e: Code = 0x08
pub const f: Code = 0x09
pub const g: Code = 0x0a
pub const h: Code = 0x0b
pub const i: Code = 0x0c
pub const j: Code = 0x0d
pub const k: Code = 0x0e
pub const l: Code = 0x0f
pub const m: Code = 0x10
pub const n: Code = 0x11
pub const o: Code = 0x12
pub const p: Code = 0x13
pub const q: Code = 0x14
pub const r: Code = 0x15
pub const s: Code = 0x16
pub const t: Code = 0x17
pub const u: Code = 0x18
pub const v: Code = 0x19
pub const w: Code = 0x1a
pub const x: Code = 0x1b
pub const y: Code = 0x1c
pub const z: Code = 0x1d

pub const digit_1: Code = 0x1e
pub const digit_2: Code = 0x1f
pub const digit_3: Code = 0x20
pub const digit_4: Code = 0x21
pub const digit_5: Code = 0x22
pub const digit_6: Code = 0x23
pub const digit_7: Code = 0x24
pub const digit_8: Code = 0x25
pub const digit_9: Code = 0x26
pub const digit_0: Code = 0x27

pub const enter: Code = 0x28
pub const escape: Code = 0x29
pub const backspace: Code = 0x2a
pub const tab: Code = 0x2b
pub const space: Code = 0x2c
pub const minus: Code = 0x2d
pub const equals: Code = 0x2e
pub const left_bracket: Code = 0x2f
pub const right_bracket: Code = 0x30
pub const backslash: Code = 0x31

pub const semicolon: Code = 0x33
pub const quote: Code = 0x34
pub const grave: Code = 0x35
pub const comma: Code = 0x36
pub const period: Code = 0x37
pub const slash: Code = 0x38
pub const caps_lock: Code = 0x39

pub const f1: Code = 0x3a
pub const f2: Code = 0x3b
pub const f3: Code = 0x3c
pub const f4: Code = 0x3d
pub const f5: Code = 0x3e
pub const f6: Code = 0x3f
pub const f7: Code = 0x40
pub const f8: Code = 0x41
pub const f9: Code = 0x42
pub const f10: Code = 0x43
pub const f11: Code = 0x44
pub const f12: Code = 0x45

pub const print_screen: Code = 0x46
pub const scroll_lock: Code = 0x47
pub const pause: Code = 0x48
pub const insert: Code = 0x49
pub const home: Code = 0x4a
pub const page_up: Code = 0x4b
pub const delete: Code = 0x4c
pub const end: Code = 0x4d
pub const page_down: Code = 0x4e
pub const right: Code = 0x4f
pub const left: Code = 0x50
pub const down: Code = 0x51
pub const up: Code = 0x52

pub const left_control: Code = 0xe0
pub const left_shift: Code = 0xe1
pub const left_alt: Code = 0xe2
pub const left_gui: Code = 0xe3
pub const right_control: Code = 0xe4
pub const right_shift: Code = 0xe5
pub const right_alt: Code = 0xe6
pub const right_gui: Code = 0xe7
