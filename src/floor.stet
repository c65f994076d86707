// The kitchen's floor plan: where the fixtures are, and where people can walk.

pub const width = 13
pub const height = 9

// Each # is a counter, which may have a fixture on it.
const plan: [Str; height] = [
  "#############",
  ".............",
  ".............",
  ".............",
  ".###.###.###.",
  ".............",
  ".............",
  ".............",
  "#############",
]

pub data Tile { x: Int, y: Int }

pub table Direction | dx: Int | dy: Int {
  left              | -1      | 0
  right             | 1       | 0
  up                | 0       | -1
  down              | 0       | 1
}

pub type Kind = sesame | fridge | board | pan | oven | ladle | tongs | sink | towel | door

// Most kinds come in twos, so that a player who remembers a trace can walk around it.
pub table Fixture | kind: Kind | x: Int | y: Int | title: Str {
  top_fridge      | :fridge    | 1      | 0      | "top fridge handle"
  top_board       | :board     | 3      | 0      | "top board"
  top_pan         | :pan       | 5      | 0      | "top pan"
  oven            | :oven      | 7      | 0      | "oven handle"
  top_towel       | :towel     | 9      | 0      | "top towel"
  top_sink        | :sink      | 11     | 0      | "top sink"
  ladle           | :ladle     | 2      | 4      | "ladle"
  jar             | :sesame    | 6      | 4      | "sesame jar"
  tongs           | :tongs     | 10     | 4      | "tongs"
  bottom_sink     | :sink      | 1      | 8      | "bottom sink"
  bottom_towel    | :towel     | 3      | 8      | "bottom towel"
  door            | :door      | 5      | 8      | "door"
  bottom_pan      | :pan       | 7      | 8      | "bottom pan"
  bottom_board    | :board     | 9      | 8      | "bottom board"
  bottom_fridge   | :fridge    | 11     | 8      | "bottom fridge handle"
}

pub fn Kind.fixtures(self) -> List<Fixture> { Fixture.all.filter(fixture => fixture.kind == self) }

// The jar is where sesame belongs, and no hand ever touches a sink or the door.
pub fn Kind.can_be_scrubbed(self) -> Bool { not (self is :sesame | :sink | :door) }

pub fn Tile.neighbor(self, direction: Direction) -> Tile {
  Tile { x: @x + direction.dx, y: @y + direction.dy }
}

pub fn Tile.is_floor(self) -> Bool { 0 <= @x < width and 0 <= @y < height and plan[@y][@x] == '.' }

// A fixture is used from the tile just above or below it.
pub fn Tile.is_at(self, fixture: Fixture) -> Bool {
  @x == fixture.x and (@y == fixture.y - 1 or @y == fixture.y + 1)
}

// Returns the fixture that someone who stands here can use.
pub fn Tile.fixture(self) -> Fixture? {
  claim if result is some(fixture) { @is_at(fixture) }

  Fixture.all.first_where(fixture => @is_at(fixture))
}

// Returns the first step of a shortest way to `goal`, or none if `from` is already there. The way
// never passes in front of another fixture, so nobody is run into while they work.
pub fn step_toward(from: Tile, goal: Fixture) -> Direction? {
  if from.is_at(goal) { return none }

  var seen = Set.of([from]), frontier = Deque<(Tile, Direction?)>()
  frontier.push_back((from, none))
  while frontier.pop_front() is some((tile, first_step)) {
    for direction in Direction.all {
      next = tile.neighbor(direction)
      if not next.is_floor() or seen.has(next) { continue }
      if next.is_at(goal) { return first_step else direction }
      seen.add(next)
      if next.fixture() is none { frontier.push_back((next, first_step else direction)) }
    }
  }

  panic("the floor plan has a way to every fixture")
}
