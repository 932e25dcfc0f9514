import ../tests/support/model { order_of_turns }
import ./helpers { Recorder, halt_under, program_of }
import ./instructions { Action, Sense, Word }

const walker = "walk: act move, drop, jump walk"  // Each step costs 23.
const counter = "count: load 0, push 1, add, store 0, jump count"

fn walkers(count: Size) -> List<Program> { List.filled(count, program_of(walker)) }

// Plays a round, and returns who made each request.
fn Tournament.askers(edit self, allowance: Fuel) -> List<AntId> {
  var recorder = Recorder {}
  @play_round(allowance, edit recorder)
  recorder.requests.map(request => match request {
    :sensed(id, _) | :acted(id, _) | :house_sensed(id, _, _) | :house_acted(id, _, _) => id
  })
}

fn names(ids: [AntId]) -> Text { ids.map(id => "{id.colony}.{id.number}").join(" ") }

fn three_rounds(take tournament: Tournament) -> Text {
  List.filled_by(3, _ => names(tournament.askers(23))).join(", ")
}

test "the seed decides the order of each round, and is 0 if it's left out" {
  expect three_rounds(each(Tournament(walkers(3), 2), Tournament(walkers(3), 2, 0)))
    == "0.1 2.0 1.0 0.0 2.1 1.1, 0.0 1.0 2.0 0.1 1.1 2.1, 0.1 2.0 1.0 0.0 2.1 1.1"
  expect three_rounds(Tournament(walkers(3), 2, 1))
    == "2.0 1.0 0.0 2.1 1.1 0.1, 0.1 2.0 1.0 0.0 2.1 1.1, 0.1 1.1 2.1 0.0 1.0 2.0"
  expect three_rounds(Tournament(walkers(3), 2, u64.max_value()))
    == "1.1 2.1 0.0 1.0 2.0 0.1, 1.1 0.1 2.0 1.0 0.0 2.1, 0.0 2.1 1.1 0.1 2.0 1.0"
}

test "a round with no allowance counts, and no round reorders the list of ants" {
  var tournament = Tournament(walkers(3), 2, seed: 1)
  expect tournament.askers(0).is_empty()
  expect names(tournament.askers(23)) == "0.1 2.0 1.0 0.0 2.1 1.1"
  expect names(tournament.ants.map(ant => ant.id)) == "0.0 1.0 2.0 0.1 1.1 2.1"
}

test "a copy of a tournament plays on as the first would, and leaves the first as it was" {
  var first = Tournament(walkers(3), 2, seed: 7)
  expect names(first.askers(23)) == "1.0 0.0 2.1 1.1 0.1 2.0"

  later_rounds = ["0.0 1.0 2.0 0.1 1.1 2.1", "0.1 1.1 2.1 0.0 1.0 2.0"]
  var second = copy first
  for heard in later_rounds { expect names(second.askers(23)) == heard }
  expect first.granted == 23

  for heard in later_rounds { expect names(first.askers(23)) == heard }
  expect first.ants == second.ants
}

test "a thousand ants' turns wrap round the list, either way" {
  var tournament = Tournament(walkers(8), 125, seed: 7)
  ids = tournament.ants.map(ant => ant.id)
  expect tournament.askers(23) == ids[..244].reversed() + ids[244..].reversed()
  expect tournament.askers(23) == ids[902..] + ids[..902]
}

// The counts fall on both sides of where a round starts to sort its ants, and of a group's size.
test "each ant is heard once, in the drawn order, wherever a round starts and whichever way it goes" {
  count = each(1, 2, 63, 64, 65, 255, 256, 257, 513)
  (source, allowance) = each((walker, 23), ("walk: act move, store 0, jump walk", 24))
  var tournament = Tournament([program_of(source)], count, seed: 5)
  var openings = Set<List<Int>>(), round = 0
  while openings.size < (if count > 2 { 2 * count } else { count }) {
    round += 1
    order = order_of_turns(5, round, count)
    expect tournament.askers(allowance).map(id => Int(id.number)) == order
    openings.add(order.first_items(2))
  }
}

test "an ant fares as it would alone, whatever a rival does" (allowances: List<u8>) {
  rival = each(
    "drop, halt",
    "ret",
    "again: push 1, jump again",
    "again: call again, halt",
    "again: jump again",
    "again: push -1, push 256, store_at, jump again",
  )

  entrants = [program_of(rival), program_of(counter), program_of(rival)]
  var tournament = Tournament(entrants, 2), recorder = Recorder {}
  for allowance in allowances { tournament.play_round(allowance, edit recorder) }
  tournament.play_round(1000, edit recorder)

  expect tournament.ants.size == 6
  for ant in tournament.ants {
    var alone = Ant(entrants[ant.id.colony], ant.id)
    alone.run(1000 + allowances.sum(allowance => Int(allowance)), edit recorder)
    expect ant == alone
  }
}

test "what an ant writes to any cell is its own, and a rival doesn't see it" {
  for cell in 0..256 {
    spy = program_of("load {cell}, jump_if seen, halt\nseen: act mark, drop, halt")
    for write in ["store {cell}", "push {cell}, store_at"] {
      var tournament = Tournament([program_of("push 7, {write}, halt"), spy], 1)
      var recorder = Recorder {}
      tournament.play_round(100, edit recorder)
      expect tournament.ants[0].memory()[cell] == 7 and recorder.requests.is_empty()
    }
  }
}

test "a fault doesn't stop the ant's sisters, who run the same program" {
  // The recorder's first answer is 0, and its second is 2. Ant 1 is drawn to go first.
  picky = program_of("sense random, push 0, equal, jump_unless fine, drop\nfine: jump fine")
  var tournament = Tournament([picky], 2), recorder = Recorder {}
  tournament.play_round(99, edit recorder)
  expect tournament.ants.map(ant => ant.status) == [:suspended, :faulted(:stack_underflow, 11)]
  expect tournament.ants[0].spent() == 99
}

test "a tournament may have no ants" {
  var recorder = Recorder {}
  var tournament = each(Tournament([], 2, seed: 1), Tournament(walkers(3), 0, seed: 1))
  for allowance in [0, 23] { tournament.play_round(allowance, edit recorder) }
  expect recorder.requests.is_empty() and tournament.granted == 23
}

test "a tournament refuses a mix of rules, even with no ants, and names the first that differs" {
  (plain, same, other) = (
    Program.load([0x35]).to_house(),
    halt_under("price add 1 ; as ever"),
    halt_under("price add 2"),
  )
  count = each(0, 1, 3)
  expect Tournament.from_house([plain, same], count).ants.size == 2 * count
  expect Tournament.from_house([other, halt_under("price add 2")], count).ants.size == 2 * count
  expect Tournament.from_house([], count) succeeds

  expect Tournament.from_house([plain, same, other], count) fails MixedRules { entrant: 2 }
  expect Tournament.from_house([other, plain, same, other], count) fails MixedRules { entrant: 1 }
  expect "{MixedRules { entrant: 2 }}" == "entrant 2's rules differ from entrant 0's"
}

// A world with one crumb in each round, which goes to the first ant to act.
data Picnic { crumbs: List<Int>, has_crumb: Bool = false }

Picnic is World {
  fn sense(edit self, _ant: AntId, _sense: Sense) -> Word { 0 }

  fn act(edit self, ant: AntId, _action: Action) -> Bool {
    @crumbs[ant.colony] += Int(@has_crumb)
    replace(edit @has_crumb, false)
  }
}

// What each colony has won after 1,000 rounds.
fn crumbs_won(take tournament: Tournament, allowance: Fuel) -> List<Int> {
  var world = Picnic { crumbs: List.filled(tournament.ants.count(ant => ant.id.number == 0), 0) }
  for _ in 0..1000 {
    world.has_crumb = true
    tournament.play_round(allowance, edit world)
  }

  world.crumbs
}

// Entrants that are all the same. Their loop costs 21 for each grab, and 2 more.
fn grabbers(count: Size, grabs: Size = 1) -> List<Program> {
  List.filled(count, program_of("go: {"act pick_up, drop, ".repeat(grabs)}jump go"))
}

test "four equal colonies share the crumbs" {
  expect crumbs_won(Tournament(grabbers(4), 1), 23) == [275, 258, 235, 232]
  expect crumbs_won(Tournament(grabbers(4), 1, seed: 1), 23) == [238, 247, 263, 252]
}

test "two equal colonies that only act in every second round share the crumbs" {
  expect crumbs_won(Tournament(grabbers(2, grabs: 2), 1), 22) == [246, 254]
}

test "no seat is favoured, however many ants there are and however often they act" {
  (colonies, ants_per_colony, period) = (each(2..9), each(1, 3, 40), each(1, 2, 4))
  won = crumbs_won(Tournament(grabbers(colonies, grabs: 2), ants_per_colony), 44 / period)
  expect won.sum() == 1000 / period

  // In a fair draw, a colony's standard deviation is under the square root of its share.
  share = won.sum() / colonies
  expect won.all(crumbs => (crumbs - share).abs() <= 4 * share.isqrt())
}
