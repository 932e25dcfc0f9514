# antfuel
This package runs tournaments between programmed ant colonies, and gives every entrant the same thinking time, however fast the host computer is. Each entrant writes a small program, called an entry. The organiser writes the world that the ants sense and act on.

Thinking time is measured in fuel. Every instruction has a price, and every ant gets the same allowance in each round. An ant pays in advance for a *block*, which is a run of instructions that no jump enters or leaves partway. If it can't pay, it waits, and keeps its fuel for its next turn.

## Writing an entry
An entry works on a stack of numbers. This one walks on, and picks up any food that it finds:

```
look: sense food_here    ; The world's answer goes on the stack.
      jump_unless walk   ; This takes it off, and jumps if it's 0.
      act pick_up, drop  ; An action answers 1 if it worked. `drop` discards that.
walk: act move, drop, jump look
```

A line may have a `label:`, instructions that are separated by commas, and a `; comment`, in that order. An entry has to end with `jump`, `ret` or `halt`. Sensing costs 5 fuel, acting costs 20 and most other instructions cost 1 or 2, so this entry's three blocks cost 7, 21 and 23. The reference lists [the instructions](#instructions), and [the senses and actions](#senses-and-actions).

## Running a tournament
Add the package to a Stet project with `stet add PATH/TO/antfuel local/antfuel`. Then write a world, assemble and load each entry, and play some rounds. Here the entry above meets one that grabs at every square without looking:

```stet
import local/antfuel { Action, AntId, Program, Sense, Tournament, Word, World, assemble }

const looker = """
  look: sense food_here, jump_unless walk, act pick_up, drop
  walk: act move, drop, jump look
  """

const grabber = "go: act pick_up, drop, act move, drop, jump go"

// Each colony's one ant walks its own trail, which has food on every fourth square.
data Trails { squares: [Int; 2] = [0, 0], food: [Int; 2] = [0, 0] }

fn Trails.has_food(self, ant: AntId) -> Bool { @squares[ant.colony] % 4 == 0 }

Trails is World {
  fn sense(edit self, ant: AntId, sense: Sense) -> Word {
    if sense is :food_here and @has_food(ant) { 1 } else { 0 }
  }

  fn act(edit self, ant: AntId, action: Action) -> Bool {
    match action {
      :move => @squares[ant.colony] += 1
      :pick_up if @has_food(ant) => @food[ant.colony] += 1
      else => return false
    }

    true
  }
}

fn main() {
  entrants = [Program.load(assemble(looker)), Program.load(assemble(grabber))]
  var tournament = Tournament(entrants, ants_per_colony: 1, seed: 7), trails = Trails {}
  for _ in 0..100 { tournament.play_round(100, edit trails) }  // Each turn brings 100 fuel.
  Console.print("{trails.food[0]} food against {trails.food[1]}")  // 71 food against 57
}
```

The seed decides [the order of the turns](#the-order-of-turns). **Choose it once entries have closed,** since an entrant who knew it could work out when its ants will go first. Then publish it, so that anyone can check the game.

demo/ is a larger tournament to start from, with a meadow and four entrants. Run it with `stet build demo/main.stet -o tmp/demo && tmp/demo 7`. Its argument is the seed, from 0 to 2^64 - 1 in plain decimal digits, and is 0 if it's left out. If any entries can't be assembled or loaded, it gives each one's file name and the reason, and plays nothing.

Before you take entries from strangers, read about [the memory that they can take](#memory).

## Reference

### Instructions
A word is a signed 32-bit integer, and arithmetic wraps. Each ant has its own stack of up to 256 words, 256 cells of memory that start at 0, and room for 64 nested calls. An instruction is one byte and then its operand, low byte first. Below, the top of the stack is on the right.

| Instruction | Byte | Operand's bytes | Fuel | What it does |
|-|-|-|-|-|
| `push N` | 01 | 4 | 1 | → N |
| `drop`, `dup` | 02, 03 | | 1 | a →, and a → a a |
| `swap`, `over` | 04, 05 | | 1 | a b → b a, and a b → a b a |
| `load CELL`, `store CELL` | 10, 11 | 1 | 2 | → word, and word → |
| `load_at`, `store_at` | 12, 13 | | 3 | cell → word, and word cell →. They use the cell's low 8 bits. |
| `add`, `sub` | 20, 21 | | 1 | a b → a + b, or a − b |
| `mul` | 22 | | 3 | a b → a × b |
| `div`, `rem` | 23, 24 | | 8 | a b → a ÷ b rounded toward 0, or the remainder. If b is 0, they give 0 and a. |
| `bit_and`, `bit_or`, `bit_xor` | 25, 26, 27 | | 1 | a b → their bits combined |
| `shl`, `shr` | 28, 29 | | 1 | a b → a shifted by b's low 5 bits. `shr` keeps the sign. |
| `equal`, `less`, `greater` | 2a, 2b, 2c | | 1 | a b → 1 if a = b, a < b or a > b, and otherwise 0 |
| `jump LABEL` | 30 | 2 | 2 | Goes to that offset from the program's start. |
| `jump_if LABEL`, `jump_unless LABEL` | 31, 32 | 2 | 2 | a →, and jumps if a isn't 0, or if it is. |
| `call LABEL`, `ret` | 33, 34 | 2 for `call` | 4 | Goes to a subroutine, or back from one. |
| `halt` | 35 | | 1 | Stops the ant for good. |
| `sense SENSE` | 40 | 1 | 5 | → the world's answer |
| `act ACTION` | 41 | 1 | 20 | → 1 if it worked, and otherwise 0 |

- **A label** is one word, with no comma in it.
- **A line** ends at LF or CR LF. Any other line break gets its line refused, even in a comment or at the text's very end. Those are a CR with no LF after it, a vertical tab, a form feed, U+0085, U+2028 and U+2029.
- **A block** starts at the program's start, at each target of a jump or a call, and after each of the instructions 30 to 35.
- **Loading refuses** a jump or a call that doesn't land on the start of an instruction, an unknown opcode, sense or action, an instruction that's cut short, a program that doesn't end with `jump`, `ret` or `halt`, an empty one, and one of over 65,536 bytes, which is as far as a jump can reach.
- **A fault** is popping an empty stack, pushing on a full one, a 65th nested call or a `ret` with no call. It stops that ant for good.

### Senses and actions
The senses are numbered from 0 in this order, and the organiser's world answers them.

| Sense | What it should answer |
|-|-|
| `food_here` | How much food is on the ant's square. |
| `food_ahead` | How much food is on the square that it faces. |
| `carrying` | How much food it holds. |
| `at_nest` | 1 if it's in its own nest, and otherwise 0. |
| `nest_bearing` | Which way to turn for home: -1 for left, 1 for right, or 0 if that's ahead. |
| `blocked_ahead` | 1 if it can't move forward, and otherwise 0. |
| `scent_here` | How strong its own colony's scent is on its square. |
| `scent_ahead` | How strong that scent is on the square that it faces. |
| `random` | A random number that isn't negative. |

The actions, numbered from 0, are `move`, `turn_left`, `turn_right`, `pick_up`, `put_down` and `mark`.

### Calls
A tool that only assembles or checks entries needs no world.

| Call | What it does |
|-|-|
| `assemble(text)` | Returns a program's bytes, or fails with the line and the mistake. |
| `Program.load(bytes)` | Checks and prepares a program, or fails with a `LoadError`. |
| `HouseRules.parse(text)` | Reads [house rules](#house-rules), or fails with a `RulesError`, which has the line and the mistake. |
| `assemble_under(text, rules)`, `HouseProgram.load(bytes, rules)` | Assemble and load under those rules. They can also fail with `BannedAtLine` and `BannedAtByte`. |
| `program.to_house()` | Turns a `Program` into the `HouseProgram` that an empty text's rules would give. |
| `rules.sense_number(name)`, `rules.action_number(name)` | Return the number of a sense or an action, or none. |
| `program.block_costs()` | Lists where each block starts, and what it costs. |
| `Ant(program, id)` | Makes an ant, if you'd rather arrange the turns yourself. |
| `ant.run(allowance, edit world)` | Adds fuel, and runs the ant until it stops or can't pay. |
| `ant.status` | `:suspended`, `:halted` or `:faulted(fault, at)`. There are also `fuel`, `granted`, `spent()`, `position()`, `stack()` and `memory()`. |
| `ant == other` | Is true just when they have the same program, id, status, `granted`, `fuel`, position, stack and memory, and, if they're still suspended, the same calls to return from. Programs are the same if their instructions and their rules are. |
| `Tournament(entrants, ants_per_colony, seed)` | Makes a colony for each program. Read its ants in `tournament.ants`. The seed is a `u64`, and is 0 if it's left out. |
| `Ant.from_house(program, id)`, `Tournament.from_house(entrants, ants_per_colony, seed)` | Make an ant or a tournament of `HouseProgram`s. The tournament fails with `MixedRules` unless their rules are all equal, and that names the first entrant whose rules differ from entrant 0's. |
| `tournament.play_round(allowance, edit world)` | Gives every ant one turn, in an order that's drawn from the seed. |

### The order of turns
`tournament.ants` lists each colony's first ant, then each one's second, and so on. Round r, counting from 1, draws the r-th output of SplitMix64, with all arithmetic modulo 2^64:

    z = seed + r × 0x9e3779b97f4a7c15
    z = (z xor (z >> 30)) × 0xbf58476d1ce4e5b9
    z = (z xor (z >> 27)) × 0x94d049bb133111eb
    z = z xor (z >> 31)

With n ants, the one at index (z >> 1) mod n goes first. The turns go up the list from there if z is even, and down it if z is odd, wrapping round at its end. Every call of `play_round` is a round, even with an allowance of 0, or with no ants.

So each ant is as likely as any other to go first, and of any two, each is as likely to be ahead. But neighbours in the list stay neighbours, so in a race between three or more, it helps to be next to an ant that isn't in it.

### House rules
An organiser can publish rules as text, to change or scale prices, ban instructions, and add senses and actions:

```stet
import local/antfuel { Action, AntId, Sense, Tournament, Word, World }
import local/antfuel { HouseProgram, HouseRules, assemble_under }

const published = """
  price act move 50 ; walking is dear
  ban sense random
  sense foe_at costs 8 takes 2
  act bite costs 30 takes 1
  """

// A world with a foe on every square, whose number is made from its place.
data Arena { rules: HouseRules, bites: List<Text> = [] }

Arena is World {
  fn sense(edit self, _ant: AntId, _sense: Sense) -> Word { 0 }

  fn act(edit self, _ant: AntId, _action: Action) -> Bool { true }

  // An entrant chooses the words, so they may be anything. This arithmetic wraps.
  fn house_sense(edit self, _ant: AntId, number: u8, words: [Word]) -> Word {
    if number == @rules.sense_number("foe_at") { 10 *% words[0] +% words[1] } else { 0 }
  }

  fn house_act(edit self, ant: AntId, number: u8, words: [Word]) -> Bool {
    if number != @rules.action_number("bite") { return false }
    @bites.push("colony {ant.colony} bit {words[0]}")
    true
  }
}

fn main() {
  rules = HouseRules.parse(published)
  entrants = [
    "push 3, push -4, sense foe_at, act bite, halt",  // 41 fuel
    "act move, push 7, act bite, halt",               // 82
  ].map(source => HouseProgram.load(assemble_under(source, rules), rules))

  var tournament = Tournament.from_house(entrants, ants_per_colony: 1), arena = Arena { rules }
  for _ in 0..10 { tournament.play_round(10, edit arena) }
  Console.print(arena.bites.join(", "))  // colony 0 bit 26, colony 1 bit 7
}
```

A line holds one rule or none, and may end in a `; comment`. Lines end at LF or CR LF, and spaces or tabs separate words. Any other text is refused, and so is a line that holds [any other line break](#instructions), even in its comment.

| Rule | What it does |
|-|-|
| `price INSTRUCTION FUEL` | Changes a standard instruction's price. |
| `ban INSTRUCTION` | Forbids one. An entry that has it is refused, even where it can't be reached. |
| `scale GROUP PERCENT` | Makes each price in a group that percentage of what it would be without the line. |
| `sense NAME costs FUEL takes WORDS` | Adds a sense. They're numbered from 9, in the order of their lines, up to 255. |
| `act NAME costs FUEL takes WORDS` | Adds an action. They're numbered from 6 in the same way. |

- **INSTRUCTION** has no operand, as in `mul` or `push`, except that each standard sense and action stands alone, as in `act move`. Only one line may price or ban each.
- **GROUP** is `senses`, `actions` or `thinking`. The first two cover every sense or every action, standard or new, and `thinking` covers all the other instructions. Only one line may scale each.
- **FUEL** is 1 to 10,000, **PERCENT** is 1 to 1,000, and **WORDS** is 0 to 2, in plain decimal digits.
- **Scaling** rounds each price by itself to the nearest whole number, with halves going up, so under `scale thinking 250`, `push` costs 3 and `jump` 5. It also scales the prices that earlier or later lines give. What's banned stays banned.
- **A scaled price has to be 1 to 10,000 too.** If every line is sound in itself, the text is refused at the first `scale` line that takes a price over 10,000, or if none does, at the first that rounds one to 0. So at the standard prices, the lowest percentages are 50 for `thinking`, 10 for `senses` and 3 for `actions`.
- **A NAME** is a lowercase ASCII letter, and then any of those, digits or underscores. No two senses share one, nor do two actions, standard or banned ones included. An entry uses it like a standard one, as in `sense foe_at`.
- **Blocks** start where they always do, and cost the house's prices.
- **A new sense or action pops its words,** and the world's `house_sense` or `house_act` gets them in the order in which they were pushed. The ant gets the answer, or 1 or 0 for an action. Too few words is an underflow, and no room for the answer is an overflow. The world then hears nothing of that request.
- **A world can leave out `house_sense` and `house_act`.** The new requests then give 0, at their full price.
- **Rules are equal** just when they have the same prices and bans, and new senses and actions with the same names, numbers and counts of words. It makes no difference whether a price was scaled or written out. An empty text gives the rules of `assemble` and `Program.load`.
- **A tournament's entrants all have to be loaded under equal rules,** even if it has no ants.
- **Changing the rules can silently change what an entry's bytes do.** Bytes hold a sense's or an action's number, and don't say which rules they were assembled under. Assemble `push 1, act bite, halt` under rules that add `bite` and then `flee`, and swap those two lines: the bytes still load, and the ant flees. Removing a line, or adding one in the middle, renumbers the later ones too. So **add new senses and actions after the old ones, or assemble the entries again.**
- **A `HouseProgram`** has `block_costs()` and `==`, as a `Program` does. To compare the two kinds or enter them in one tournament, call `to_house()` on the `Program`.

### Speed
A thousand ants run 100 million instructions between them in 0.07 to 0.3 s, on one core of a quiet Xeon. The mixed game in bench/ gives each of its thousand ants a million fuel, and takes 1.5 s in turns of 10 fuel, 1.0 s in turns of 100 and 0.8 s in turns of 1,000. A busy host takes up to half as long again.

The most awkward entries that we've found load in about 20 ms. An entry that recurses, piles up words in a loop, goes over 48 words deep or has a great many chains of calls can't keep its stack in registers. It gets the same results for the same fuel, but takes the host longer. The slowest case that we've found is a block of the largest size that then faults, which takes 1,000 ants 1.7 s, once.

### Memory
The bench's game peaks at 1.5 MB. An ant takes 64 bytes, and 1.3 KB more if its program writes to memory or keeps words on the stack from block to block. If its stack isn't in registers, that takes up to 1.5 KB besides.

**An ordinary loaded entry takes about 30 times its size, but for a stranger's, plan on 21 MB.** That's the most that we've found one to take, and isn't a proved limit. Each load takes this again, but a program's copies and ants share it. These figures are for peak resident memory, over a hundred loads or more:

| Entry | Its bytes | Each load takes |
|-|-|-|
| `tracker`, the demo's winner | 142 | 5 KB |
| `planner`, the last of the bench's | 4,555 | 150 KB |
| `called_twice`, one long subroutine | 65,514 | 11 MB |
| `many_blocks`, whose stack isn't in registers | 65,536 | 18 MB |
| `heaviest`, with as many chains of calls as loading will copy | 65,536 | 21 MB |

Loading the heaviest needs about 10 MB more while it lasts. If you have many entries, keep their bytes, and load just the ones that are about to play.

### The limit on fuel, and `must` lines
An ant is given at most 2^63 - 1 fuel in its life. That's checked at run time: a turn or a round that would pass it panics before it changes anything.

**A program that loads entries can't be released under `must not panic` or `must terminate`.** Stet won't use a package's proofs for those lines if its claims call ordinary code, as ours do. To prove that your own program can't panic or hang in the package, put `claim never panics` and `claim terminates` on the function that calls it.

**Under `must only panic explicitly`, test the fuel granted so far before each turn or round,** even the first. Otherwise the release can be rejected, since it can't prove that you keep to that limit. No other call needs a test, but the line also covers your own code, such as your world's indexes.

```stet
must only panic explicitly

import local/antfuel { Action, Ant, AntId, Fuel, Program, Sense, Tournament, Word, World, assemble }

data Counter { actions: Int = 0 }

Counter is World {
  fn sense(edit self, _ant: AntId, _sense: Sense) -> Word { 0 }

  fn act(edit self, _ant: AntId, _action: Action) -> Bool {
    @actions += 1
    true
  }
}

fn play_tournament(program: Program, allowance: Fuel) -> Int {
  var tournament = Tournament([program, program], ants_per_colony: 3), counter = Counter {}
  for _ in 0..100 {
    if tournament.granted > Int.max_value() - allowance { panic("that's too much fuel") }
    tournament.play_round(allowance, edit counter)
  }

  counter.actions
}

fn run_alone(program: Program, allowance: Fuel) -> Int {
  var ant = Ant(program), counter = Counter {}
  for _ in 0..100 {
    if ant.granted > Int.max_value() - allowance { panic("that's too much fuel") }
    ant.run(allowance, edit counter)
  }

  counter.actions
}

fn main() {
  walker = Program.load(assemble("go: act move, drop, jump go"))
  Console.print("{play_tournament(walker, 10)} actions")  // 258 actions
  Console.print("{run_alone(walker, 10)} actions")  // 43 actions
}
```

## What's proved
A rule that's proved holds for every input, and one that's only tested held for those that were tried. All of the proofs hold under any house rules. To check them, run `stet prove deps` in your project, since its own release proves just those that it relies on.

Loading translates each block's instructions into *steps*, which are what an ant really runs. The proofs about running are about those steps. That the steps do what the instructions say is only tested.

**House rules**
- Reading any text as rules comes to an end, and never panics.
- With no house rules, a program may have just the standard instructions, at their standard prices.
- Scaling a group, unless it's refused, makes each of its prices that percentage of what it was, rounded as "House rules" says. It doesn't change any other price, what's banned, or how many words a sense or an action takes.
- All of a tournament's ants have equal rules. `Tournament.from_house` refuses entrants just when their rules differ, and names the first entrant that differs.
- A world only hears senses and actions that the ant's rules have and don't ban, each with as many words as its rule takes.

**Loading**
- Loading any bytes comes to an end, and never panics.
- Bytes are accepted unless "Instructions" says that loading refuses them, or they hold a banned instruction.
- An accepted program has just the instructions and operands that its bytes hold, and the rules allow each of them. Every jump and call lands on the start of an instruction, and the last instruction is `jump`, `ret` or `halt`.
- Each instruction is in exactly one block, and blocks start just where "Instructions" says. A block's cost is the sum of its instructions' prices under the rules, and no block is free.
- A jump or a call leads to the block at its target, and a branch to that block or the next one. A running ant goes just that way, unless it faults first, and only a block that ends with `halt` can halt it.

**Turns and rounds,** for both `ant.run` and `tournament.play_round`
- Every turn and every round comes to an end, and never panics, whatever the programs are and whatever the world answers. The one exception is [the limit on an ant's fuel](#the-limit-on-fuel-and-must-lines).
- No step of a block runs until the block's whole cost has been paid, and nothing else is ever charged. The rest of the fuel is kept.
- No ant is left waiting at a block that it could pay for. One that has stopped, or still can't pay, only gains the allowance: nothing else about it changes, and the world doesn't hear from it.
- Many small helpings of fuel leave an ant just as their total would, having made the same requests with the same words, if the world gives the same answers to the same requests.
- An ant in a tournament fares just as it would alone, with the same total and the same answers. So a rival's fault can't stop it or cost it fuel, and it can't read a rival's stack or memory.
- Each colony runs its own entrant's program. All the ants have always been given the same fuel, and each round adds exactly its allowance to each of them, whatever the seed.

### Where the proofs stop
- **They don't say what a block does once it's paid for.** They would still hold if a block added where it should multiply, acted twice for one `act`, gave the world the wrong words or faulted for no reason. So it's proved that each block is paid for, but only tested that an ant gets just the senses and actions that it paid for.
- **They take the rules as they were read.** That their prices and bans are those of the text is only tested. That includes which instructions are in each group, that each `scale` line is applied once, and when one is refused.
- **They assume that your world's own code returns without a panic,** and that memory doesn't run out. It may give any answers.
- **They trust a record of each ant's requests and answers.** That the record matches what the world really heard is only tested. Requests go by one route, which is proved to pass each one and its answer on unchanged. That there's no other way to the world is proved for `ant.run`, and only tested for a round.

### What's only tested
Many of these tests compare random programs with a plain machine that counts one instruction at a time, with and without house rules.

- Each instruction has the byte, the operand, the price and the effect that "Instructions" gives it.
- Each `sense` or `act` reaches the world once, with the ant's words. A branch goes the right way, a `ret` goes back to the right call, and an ant faults just when and where it should.
- The world hears each ant's turn in one piece, in the order that "The order of turns" gives. Equal colonies win about equal shares of a race.
- Two ants are equal just when "Calls" says, and `position()`, `stack()`, `memory()` and `block_costs()` report the truth.
- The assembler gives the right bytes, and a refused program gets the right error.
- A text of rules means what "House rules" says, or is refused for the right reason, and two sets of rules are equal just when it says. A game under scaled prices is the same as under those prices written out.
- In rules and in entries, a line with any other line break than LF or CR LF is refused, so nothing after one is taken for part of a comment.
- The time to load a program is in proportion to its size. What it takes in memory is measured by hand.
- A program that imports the package can be proved and released, whichever parts it uses, within the limits that are given above for `must` lines. Each program on this page is released and run as it's shown.

## For programmers of the package
**The code** is in machine/, and each file begins by saying what it does. NOTES.md has the rules that must always hold.

**The proofs** about fuel go by way of replay.stet, a plain machine that runs one step at a time and knows nothing of turns. Every ant is always where that would be, given all of its fuel at once, and proved.stet draws the conclusions. `Processor.execute` keeps the record of requests, and `ask` is their one route. The proofs take each instruction's byte and price from instructions.stet, as the code does. Never merge a spec function, replay.stet or the tests' model with the code that it checks.

**To check a change,** run `stet prove --thorough` and `stet test --thorough --scripts`, and then the two scripts in slow/. The tests are in these places, and Stet chose the names tests/ and test/:

- **machine/NAME.tests** tests the module beside it, and machine/helpers.tests has the shared worlds and helpers.
- **tests/** has a file for each topic that spans modules, and is published with the package. Its support/ has the model and the generators, and no tests.
- **test/** has scripts, which need a built program and aren't published. They release callers of the package, and try the demo, the bench, 100 million instructions and the time to load.
- **slow/** tries `claim never panics` and `stet prove deps` in a caller.
- **bench/** has the programs behind the figures for speed and memory, and a test that the latter still fit. Build them with `stet build`.
