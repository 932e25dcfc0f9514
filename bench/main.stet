// The load that the package is tuned on: eight colonies of 125 ants play at 10, 100 and 1,000 fuel
// a turn, until each ant has had a million. It prints a digest of each game, and logs its time.

import antfuel { Action, AntId, Program, Sense, Tournament, Word, World, assemble }
import ./entrants { entrant_sources }

// The bits that each sense can answer with.
const readings: [Word; 9] = [1, 3, 1, 1, 3, 1, 7, 7, 0x7fff_ffff]

// Its answers can't be foreseen, and each depends on who asked what before it.
data Noise { state: u64 = 1, actions: [Int; 8] = [0; 8] }

Noise is World {
  fn sense(edit self, ant: AntId, sense: Sense) -> Word {
    i32(@next(ant) >> 33) & readings[Int(sense)]
  }

  fn act(edit self, ant: AntId, action: Action) -> Bool {
    @actions[ant.colony] += 1 + Int(action)
    @next(ant) >> 62 != 0
  }
}

fn Noise.next(edit self, ant: AntId) -> u64 {
  @state = @state *% 6_364_136_223_846_793_005 +% u64(2 * ant.number + 1)
  @state
}

// Returns a digest of all that the world heard, and of the state that each ant was left in.
fn play(programs: [Program], allowance: Int, total: Int) -> u64 {
  var tournament = Tournament(programs, ants_per_colony: 125), noise = Noise {}
  while tournament.granted < total { tournament.play_round(allowance, edit noise) }

  var digest = noise.state
  for count in noise.actions { digest = stir(digest, count) }
  for ant in tournament.ants {
    if ant.status is not :suspended { panic("no entrant here should stop") }
    digest = stir(stir(digest, ant.fuel), ant.position())
    for word in ant.stack() { digest = stir(digest, word) }
    for word in ant.memory() { digest = stir(digest, word) }
  }

  digest
}

fn stir(digest: u64, number: Int) -> u64 { (digest ^ u64.wrap(number)) *% 0x100_0000_01b3 }

fn main() {
  programs = entrant_sources(1).map(source => Program.load(assemble(source)))
  for allowance in [10, 100, 1000] {
    start = Clock.monotonic()
    Console.print("{allowance} fuel a turn: {play(programs, allowance, 1_000_000)}")
    Log.line("{(Clock.monotonic() - start).ms()} ms")
  }
}
