// What the tests share, here and in other folders. It's in this one so that it can look inside a
// program.

import ./ant { Ant, Fuel }
import ./assembler { assemble, assemble_under }
import ./decoder { decode }
import ./instructions { Action, Instruction, Opcode, Sense, Word }
import ./program { HouseProgram, Program }
import ./rule_reader { RulesError }
import ./rules { HouseRules, standard_rules }
import ./world { AntId, World }

pub fn program_of(source: Str) -> Program { Program.load(assemble(source)) }

pub fn program_under(rules: HouseRules, source: Str) -> HouseProgram {
  HouseProgram.load(assemble_under(source, rules), rules)
}

pub fn halt_under(rules: Str) -> HouseProgram { program_under(HouseRules.parse(rules), "halt") }

pub fn ant_after(source: Str, fuel: Fuel = 10_000) -> Ant {
  var ant = Ant(program_of(source)), recorder = Recorder {}
  ant.run(fuel, edit recorder)
  ant
}

pub fn decoded(bytes: [u8]) -> List<Instruction> { decode(bytes, standard_rules()) }

// The rules of the owner's cases.
pub fn example_rules() -> HouseRules {
  HouseRules.parse("""
    price mul 1
    price act move 50 ; walking is dear
    ban sense random
    sense foe_at costs 8 takes 2
    act bite costs 30 takes 1
    sense hour costs 1 takes 0
    """)
}

pub fn refusal_of(source: Str) -> RulesError? {
  _ = HouseRules.parse(source) catch error { return error }
  none
}

// Each one's name in a rule, and how the model knows it.
pub fn standard_instructions() -> List<(Text, (u8, u8))> {
  Opcode.all
      .filter(opcode => opcode is not (:sense | :act))
      .map(opcode => ("{opcode.name}", (opcode.code, u8(0))))
    + Sense.all.map(sense => ("sense {sense.name}", (u8(0x40), u8(Int(sense)))))
    + Action.all.map(action => ("act {action.name}", (u8(0x41), u8(Int(action)))))
}

pub fn has_stack_in_slots(program: HouseProgram) -> Bool {
  program.parts.code.steps[0].depth is not none
}

pub fn has_state(program: HouseProgram) -> Bool { program.parts.code.has_state }

// What a program's lists hold, without their spare room. These are the items' sizes in a release.
// They can't be measured here, since a test lays a step out in 72 bytes.
pub fn bytes_held(program: HouseProgram) -> Int {
  parts = program.parts
  12 * parts.instructions.size + 56 * parts.blocks.size + 64 * parts.code.steps.size
}

pub type Request =
  | sensed(AntId, Sense)
  | acted(AntId, Action)
  | house_sensed(AntId, number: u8, words: List<Word>)
  | house_acted(AntId, number: u8, words: List<Word>)

// A world that notes each request. Its answers depend on how many came before, so a request that's
// lost or repeated changes the rest.
pub data Recorder { requests: List<Request> = [] }

pub Recorder is World {
  fn sense(edit self, ant: AntId, sense: Sense) -> Word {
    @requests.push(:sensed(ant, sense))
    i32((@requests.size * 7 + Int(sense)) % 5)
  }

  fn act(edit self, ant: AntId, action: Action) -> Bool {
    @requests.push(:acted(ant, action))
    @requests.size % 3 != 0
  }

  fn house_sense(edit self, ant: AntId, number: u8, words: [Word]) -> Word {
    @requests.push(:house_sensed(ant, number, words))
    i32((@requests.size * 7 + number + words.sum(word => Int(word))) % 5)
  }

  fn house_act(edit self, ant: AntId, number: u8, words: [Word]) -> Bool {
    @requests.push(:house_acted(ant, number, words))
    @requests.size % 3 != 0
  }
}

// A world whose answers don't depend on the order of the requests, and which knows nothing of house
// rules. It counts the actions. Given an `answer`, it gives that to every sense.
pub data Steady { answer: Word? = none, actions: Int = 0 }

pub Steady is World {
  fn sense(edit self, ant: AntId, sense: Sense) -> Word {
    @answer else i32((ant.number + Int(sense)) % 5)
  }

  fn act(edit self, ant: AntId, action: Action) -> Bool {
    @actions += 1
    (ant.number + Int(action)) % 3 != 0
  }
}
