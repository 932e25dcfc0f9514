// A stack machine for ant-colony tournaments, which measures thinking time in fuel.
//
// Load each entrant's bytes with `Program.load`, make a `Tournament` of them, and call `play_round`
// with a `World` of your own. README.md has an example, and lists the instructions.

pub module

import ./machine/ant
import ./machine/assembler
import ./machine/decoder
import ./machine/instructions
import ./machine/program
import ./machine/rule_reader
import ./machine/rules
import ./machine/tournament
import ./machine/world

// This ships the laws with the package, and their world, without which `stet prove deps` couldn't
// follow the claims about whom a world hears.
import ./machine/proved

// Loading a program.
pub type Program = program.Program
pub type HouseProgram = program.HouseProgram
pub type BlockCost = program.BlockCost
pub type LoadError = decoder.LoadError
pub type BannedAtByte = decoder.BannedAtByte

// Running it.
pub type Tournament = tournament.Tournament
pub type MixedRules = tournament.MixedRules
pub type Ant = ant.Ant
pub type Fuel = ant.Fuel
pub type Status = ant.Status
pub type Fault = instructions.Fault

// The organiser's world.
pub trait World = world.World
pub type AntId = world.AntId
pub type Sense = instructions.Sense
pub type Action = instructions.Action
pub type Word = instructions.Word

// The organiser's own prices, bans, senses and actions.
pub type HouseRules = rules.HouseRules
pub type RulesError = rule_reader.RulesError
pub type RuleMistake = rule_reader.RuleMistake

// Writing a program as text.
pub type AssemblyError = assembler.AssemblyError
pub type Mistake = assembler.Mistake
pub type BannedAtLine = assembler.BannedAtLine

// Turns a program's text into bytes. README.md describes the language.
pub fn assemble(source: Str) -> List<u8> fails AssemblyError { assembler.assemble(source) }

// The same, under house rules.
pub fn assemble_under(source: Str, rules: HouseRules) -> List<u8>
    fails AssemblyError | BannedAtLine {
  assembler.assemble_under(source, rules)
}
