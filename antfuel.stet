// A stack machine for ant-colony tournaments, which measures thinking time in fuel.

pub module

import ./machine/ant
import ./machine/assembler
import ./machine/decoder
import ./machine/instructions
import ./machine/program
import ./machine/tournament
import ./machine/world

pub type Mistake = assembler.Mistake

pub type Word = instructions.Word
pub type Sense = instructions.Sense
pub type Action = instructions.Action
pub type LoadError = decoder.LoadError
pub type Program = program.Program
pub type BlockCost = program.BlockCost
pub type Ant = ant.Ant
pub type Fuel = ant.Fuel
pub type Status = ant.Status
pub type Fault = ant.Fault
pub type Tournament = tournament.Tournament
pub type AntId = world.AntId
pub trait World = world.World
pub type AssemblyError = assembler.AssemblyError

// Turns a program's text into bytes. README.md describes the language.
pub fn assemble(source: Str) -> List<u8> fails AssemblyError { assembler.assemble(source) }
