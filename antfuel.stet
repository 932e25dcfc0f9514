// A stack machine for ant-colony tournaments, which measures thinking time in fuel.

pub module

import ./machine/decoder
import ./machine/instructions

pub type Word = instructions.Word
pub type Sense = instructions.Sense
pub type Action = instructions.Action
pub type LoadError = decoder.LoadError
