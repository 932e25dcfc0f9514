// Gives the ants of several colonies their turns, all with the same allowance.

import ./ant { Ant, Fuel }
import ./processor { Processor, ask }
import ./program { Program }
import ./round { give_turns, may_ask }
import ./world { AntId, World }

pub type Tournament {
  // Each colony's first ant, then each one's second, and so on.
  pub readonly ants: List<Ant>,
  pub readonly granted: Fuel = 0,  // The fuel that each ant has been given so far.
  is_reversed: Bool = false,
  spare: Processor = Processor {},
}
  claim every ant in @ants { ant.granted == @granted }
  // None is waiting at a block that it could pay for.
  claim every ant in @ants { ant.is_at_rest() }
  claim @spare.is_blank()

// Makes a colony for each entrant, which is numbered by the entrant's position.
pub fn Tournament.new(entrants: [Program], ants_per_colony: Size) -> Tournament {
  claim result.ants.size == entrants.size * ants_per_colony and result.granted == 0
  claim every ant in result.ants { ant.status is :suspended }

  // Each ant runs its own colony's program, and no two have the same id.
  claim every i, ant in result.ants {
    i == ant.id.number * entrants.size + ant.id.colony
      and entrants.get(ant.id.colony) is some(entrant)
      and identical(ant.program, entrant)
  }

  var ants = List<Ant>()
  for number in 0..ants_per_colony {
    for colony, entrant in entrants { ants.push(Ant(entrant, AntId { colony, number })) }
  }

  Tournament { ants }
}

// Gives every ant one turn. The order is reversed in every other round, so of any two ants, each is
// ahead in half of the rounds. That needn't be half of the rounds in which they act (NOTES.md).
pub fn Tournament.play_round(edit self, allowance: Fuel, edit world: any World) {
  require allowance <= Int.max_value() - @granted

  claim terminates
  claim @granted == old @granted + allowance and @ants.size == old @ants.size

  // An ant that has stopped, or still can't pay, only gains the fuel, and isn't heard.
  claim every i, ant in @ants { ant.has_been_given((old @ants)[i], allowance) }
  claim before ask(asker) { may_ask(asker, old @ants, allowance) }

  give_turns(edit @ants, allowance, @is_reversed, edit @spare, edit world)
  @granted += allowance
  @is_reversed = not @is_reversed
}
