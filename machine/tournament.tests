import ./helpers { Recorder, program_of }
import ./instructions { Action, Sense, Word }

const walker = "walk: act move, drop, jump walk"  // Each step costs 23.
const counter = "count: load 0, push 1, add, store 0, jump count"

test "the colonies take turns, in an order that's reversed in every other round" {
  var tournament = Tournament([program_of(walker), program_of(walker)], 2), recorder = Recorder {}
  for _ in 0..3 { tournament.play_round(23, edit recorder) }
  order = recorder.requests.map(request => match request {
    :sensed(id, _) | :acted(id, _) => "{id.colony}.{id.number}"
  })

  expect order.join(" ") == "0.0 1.0 0.1 1.1 1.1 0.1 1.0 0.0 0.0 1.0 0.1 1.1"
}

test "an ant fares as it would alone, whatever a rival does" (allowances: List<u8>) {
  rival = each(
    "drop, halt",
    "ret",
    "again: push 1, jump again",
    "again: call again, halt",
    "again: jump again",
    "again: push -1, push 256, store_at, jump again",
  )

  entrants = [program_of(rival), program_of(counter), program_of(rival)]
  var tournament = Tournament(entrants, 2), recorder = Recorder {}
  for allowance in allowances { tournament.play_round(allowance, edit recorder) }
  tournament.play_round(1000, edit recorder)

  expect tournament.ants.size == 6
  for ant in tournament.ants {
    var alone = Ant(entrants[ant.id.colony], ant.id)
    alone.run(1000 + allowances.sum(allowance => Int(allowance)), edit recorder)
    expect ant == alone
  }
}

test "what an ant writes to any cell is its own, and a rival doesn't see it" {
  for cell in 0..256 {
    spy = program_of("load {cell}, jump_if seen, halt\nseen: act mark, drop, halt")
    for write in ["store {cell}", "push {cell}, store_at"] {
      var tournament = Tournament([program_of("push 7, {write}, halt"), spy], 1)
      var recorder = Recorder {}
      tournament.play_round(100, edit recorder)
      expect tournament.ants[0].memory()[cell] == 7 and recorder.requests.is_empty()
    }
  }
}

test "a fault doesn't stop the ant's sisters, who run the same program" {
  // The recorder's first answer is 0, and its second is 2.
  picky = program_of("sense random, push 0, equal, jump_unless fine, drop\nfine: jump fine")
  var tournament = Tournament([picky], 2), recorder = Recorder {}
  tournament.play_round(99, edit recorder)
  expect tournament.ants.map(ant => ant.status) == [:faulted(:stack_underflow, 11), :suspended]
  expect tournament.ants[1].spent() == 99
}

test "a tournament may have no ants" {
  var recorder = Recorder {}
  var tournament = each(Tournament([], 3), Tournament([program_of(walker)], 0))
  for _ in 0..2 { tournament.play_round(100, edit recorder) }
  expect recorder.requests.is_empty()
}

// A world with one crumb in each round, which goes to the first ant to act.
data Picnic { crumbs: List<Int>, has_crumb: Bool = false }

Picnic is World {
  fn sense(edit self, _ant: AntId, _sense: Sense) -> Word { 0 }

  fn act(edit self, ant: AntId, _action: Action) -> Bool {
    @crumbs[ant.colony] += Int(@has_crumb)
    replace(edit @has_crumb, false)
  }
}

// What each colony has won after 1,000 rounds.
fn crumbs_won(take tournament: Tournament, allowance: Fuel) -> List<Int> {
  var world = Picnic { crumbs: List.filled(tournament.ants.count(ant => ant.id.number == 0), 0) }
  for _ in 0..1000 {
    world.has_crumb = true
    tournament.play_round(allowance, edit world)
  }

  world.crumbs
}

// Entrants that are all the same. Their loop costs 21 for each grab, and 2 more.
fn grabbers(count: Size, grabs: Size = 1) -> List<Program> {
  List.filled(count, program_of("go: {"act pick_up, drop, ".repeat(grabs)}jump go"))
}

test "four equal colonies share the crumbs" {
  expect crumbs_won(Tournament(grabbers(4), 1), 23) == [275, 258, 235, 232]
}

test "so do two that only act in every second round" {
  expect crumbs_won(Tournament(grabbers(2, grabs: 2), 1), 22) == [246, 254]
}

test "no seat is favoured, however many ants there are and however often they act" {
  (colonies, ants_per_colony, period) = (each(2..9), each(1, 3, 40), each(1, 2, 4))
  won = crumbs_won(Tournament(grabbers(colonies, grabs: 2), ants_per_colony), 44 / period)
  expect won.sum() == 1000 / period

  // In a fair draw, a colony's standard deviation is under the square root of its share.
  share = won.sum() / colonies
  expect won.all(crumbs => (crumbs - share).abs() <= 4 * share.isqrt())
}
