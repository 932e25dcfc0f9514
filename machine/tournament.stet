// Gives the ants of several colonies their turns, all with the same allowance.

import ./ant { Ant, Fuel }
import ./order { draw_order }
import ./processor { Processor, ask }
import ./program { HouseProgram, Program }
import ./round { give_turns, may_ask }
import ./world { AntId, World }

pub type Tournament {
  // Each colony's first ant, then each one's second, and so on.
  pub readonly ants: List<Ant>,
  pub readonly granted: Fuel = 0,  // The fuel that each ant has been given so far.
  seed: u64,
  rounds_played: u64 = 0,  // This wraps, as all of the draw's arithmetic does.
  spare: Processor = Processor {},
}
  claim every ant in @ants { ant.granted == @granted }
  // None is waiting at a block that it could pay for.
  claim every ant in @ants { ant.is_at_rest() }
  claim @spare.is_blank()
  claim every ant in @ants { ant.program.parts.rules == @ants[0].program.parts.rules }

// The first entrant whose rules differ from entrant 0's.
pub data MixedRules { entrant: Size }

pub MixedRules is Shown {
  fn text(self) -> Text { "entrant {@entrant}'s rules differ from entrant 0's" }
}

// Makes a colony for each entrant, which is numbered by the entrant's position. The seed decides
// the order of the turns in every round, so choose it once entries have closed.
pub fn Tournament.new(entrants: [Program], ants_per_colony: Size, seed: u64 = 0) -> Tournament {
  claim result.is_new_game_of(entrants.map(entrant => entrant.loaded), ants_per_colony)

  Tournament.set_up(entrants.map(entrant => entrant.loaded), ants_per_colony, seed)
}

// The same, for entrants that were loaded under house rules, which all have to be equal.
pub fn Tournament.from_house(
  entrants: [HouseProgram],
  ants_per_colony: Size,
  seed: u64 = 0,
) -> Tournament fails MixedRules {
  claim succeeds == have_equal_rules(entrants)
  claim if succeeds { result.is_new_game_of(entrants, ants_per_colony) }
  claim if fails MixedRules { entrant } {
    entrant < entrants.size
      and have_equal_rules(entrants[..entrant])
      and not have_equal_rules(entrants[..entrant + 1])
  }

  if first_with_other_rules(entrants) is some(entrant) { fail MixedRules { entrant } }
  Tournament.set_up(entrants, ants_per_colony, seed)
}

internal fn Tournament.set_up(
  entrants: [HouseProgram],
  ants_per_colony: Size,
  seed: u64,
) -> Tournament {
  proved require have_equal_rules(entrants)
  claim result.is_new_game_of(entrants, ants_per_colony)

  var ants = List<Ant>()
  for number in 0..ants_per_colony {
    for colony, entrant in entrants { ants.push(Ant.from_house(entrant, AntId { colony, number })) }
  }

  Tournament { ants, seed }
}

fn first_with_other_rules(entrants: [HouseProgram]) -> Size? {
  entrants.find_where(entrant => entrant.parts.rules != entrants[0].parts.rules)
}

// Gives every ant one turn, in an order that's drawn from the seed and the round's number. Every
// call is a round, even with no allowance.
pub fn Tournament.play_round(edit self, allowance: Fuel, edit world: any World) {
  require allowance <= Int.max_value() - @granted

  claim terminates
  claim @granted == old @granted + allowance and @ants.size == old @ants.size

  // An ant that has stopped, or still can't pay, only gains the fuel, and isn't heard. The
  // world only hears what the rules allow.
  claim every i, ant in @ants { ant.has_been_given((old @ants)[i], allowance) }
  claim before ask(asker, operation, step, words) {
    may_ask(asker, operation, step, words, old @ants, allowance)
  }

  @rounds_played +%= 1
  if not @ants.is_empty() {
    order = draw_order(@seed, @rounds_played, @ants.size)
    give_turns(edit @ants, allowance, order, edit @spare, edit world)
  }

  @granted += allowance
}

// The claims above are written in these terms, which are never compiled.

// No ant has run yet. Each has its own colony's program, and no two have the same id.
spec fn Tournament.is_new_game_of(self, entrants: [HouseProgram], ants_per_colony: Int) -> Bool {
  @ants.size == entrants.size * ants_per_colony and @granted == 0 and every i, ant in @ants {
    ant.status is :suspended
      and i == ant.id.number * entrants.size + ant.id.colony
      and entrants.get(ant.id.colony) is some(entrant)
      and identical(ant.program, entrant)
  }
}

pub spec fn have_equal_rules(entrants: [HouseProgram]) -> Bool {
  every one in entrants {
    every other in entrants { one.parts.rules == other.parts.rules }
  }
}
