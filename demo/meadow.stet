// A world for up to four colonies, with a nest near each corner and the same food around each.

import antfuel { Action, AntId, Sense, Word, World }
import random { Rng }

const width = 61
const height = 21
const scent_rounds = 40  // How long a mark lasts.

data Point { x: Int, y: Int }

const nests = [
  Point { x: 4, y: 2 },
  Point { x: width - 5, y: 2 },
  Point { x: 4, y: height - 3 },
  Point { x: width - 5, y: height - 3 },
]

// The machine knows nothing about an ant's body, which is the world's business.
type Body { at: Point, heading: Point, is_carrying: Bool = false }

type Colony { nest: Point, bodies: List<Body>, scent_ends: Map<Point, Int> = Map(), score: Int = 0 }

pub type Meadow { colonies: List<Colony>, food: Map<Point, Int>, rng: Rng, round: Int = 0 }

pub fn Meadow.new(colony_count: Size, ants_per_colony: Size) -> Meadow {
  require colony_count <= nests.size

  colonies = nests[..colony_count].map(nest => {
    heading = Point { x: if nest.x < width / 2 { 1 } else { -1 }, y: 0 }
    Colony { nest, bodies: List.filled(ants_per_colony, Body { at: nest, heading }) }
  })

  var food = Map<Point, Int>()
  for y in 0..height {
    for x in 0..width {
      (across, down) = ((x - width / 2).abs(), (y - height / 2).abs())
      if across + 2 * down <= 6 or (across - 12).abs() + 2 * (down - 5).abs() <= 2 {
        food[Point { x, y }] = 30
      }
    }
  }

  Meadow { colonies, food, rng: random.new(1) }
}

pub Meadow is World {
  fn sense(edit self, ant: AntId, sense: Sense) -> Word {
    colony = @colonies[ant.colony]
    body = colony.bodies[ant.number]
    reading = match sense {
      :food_here => @food_at(body.at)
      :food_ahead => @food_at(body.ahead())
      :carrying => Int(body.is_carrying)
      :at_nest => Int(body.at == colony.nest)
      :nest_bearing => body.bearing_to(colony.nest)
      :blocked_ahead => Int(not body.ahead().is_inside())
      :scent_here => colony.scent_at(body.at, @round)
      :scent_ahead => colony.scent_at(body.ahead(), @round)
      :random => @rng.below(1 << 31)
    }

    i32(reading)
  }

  fn act(edit self, ant: AntId, action: Action) -> Bool {
    edit colony = @colonies[ant.colony]
    edit body = colony.bodies[ant.number]
    match action {
      :move if body.ahead().is_inside() => body.at = body.ahead()
      :turn_left => body.heading = Point { x: body.heading.y, y: -body.heading.x }
      :turn_right => body.heading = Point { x: -body.heading.y, y: body.heading.x }
      :pick_up if not body.is_carrying and (@food.get(body.at) else 0) > 0 => {
        @food.get_or_insert(body.at, 0) -= 1
        body.is_carrying = true
      }
      :put_down if body.is_carrying => {
        if body.at == colony.nest { colony.score += 1 } else { @food.increment(body.at) }
        body.is_carrying = false
      }
      :mark => colony.scent_ends[body.at] = @round + scent_rounds
      :move | :pick_up | :put_down => return false
    }

    true
  }
}

pub fn Meadow.end_round(edit self) { @round += 1 }

pub fn Meadow.score(self, colony: Size) -> Int { @colonies[colony].score }

// Draws nests as capitals, their ants in lower case, food as * and scent as dots.
pub fn Meadow.picture(self) -> Text {
  var picture = "+{"-".repeat(width)}+\n"
  for y in 0..height {
    picture.push('|')
    for x in 0..width { picture.add(@symbol_at(Point { x, y })) }
    picture.add("|\n")
  }

  "{picture}+{"-".repeat(width)}+"
}

fn Meadow.symbol_at(self, point: Point) -> Str {
  for index, colony in @colonies {
    if colony.nest == point { return "ABCD"[index..index + 1] }
  }

  for index, colony in @colonies {
    if colony.bodies.any(body => body.at == point) { return "abcd"[index..index + 1] }
  }

  if @food_at(point) > 0 { return "*" }
  if @colonies.any(colony => colony.scent_at(point, @round) > 0) { "." } else { " " }
}

fn Meadow.food_at(self, point: Point) -> Int { @food.get(point) else 0 }

fn Colony.scent_at(self, point: Point, round: Int) -> Int {
  max((@scent_ends.get(point) else 0) - round, 0)
}

fn Point.is_inside(self) -> Bool { 0 <= @x < width and 0 <= @y < height }

fn Body.ahead(self) -> Point { Point { x: @at.x + @heading.x, y: @at.y + @heading.y } }

// The way ahead counts as right if it gets any closer.
fn Body.bearing_to(self, goal: Point) -> Int {
  (dx, dy) = (goal.x - @at.x, goal.y - @at.y)
  if dx * @heading.x + dy * @heading.y > 0 { return 0 }
  if dx * @heading.y - dy * @heading.x > 0 { -1 } else { 1 }
}
