// The other cooks, and the routines that they hurry along.
import random { Rng }
import ./floor { Fixture, Kind, Tile, step_toward }
import ./room { Chore, Room }
import ./things { Person }

// How often a cook uses the twin of their usual fixture.
const chance_of_straying = 0.2

// Ben and Gus never go near the jar, so what they carry is always secondhand.
pub table Role | person: Person | start: Tile          | routine: [Kind] {
  salads       | :ana           | Tile { x: 6, y: 2 }  | [:sesame, :board, :fridge, :towel, :sink]
  sauces       | :ben           | Tile { x: 11, y: 2 } | [:pan, :fridge, :ladle, :oven, :sink, :towel]
  noodles      | :kit           | Tile { x: 9, y: 6 }  | [:sesame, :pan, :tongs, :sink, :towel, :board]
  porter       | :gus           | Tile { x: 1, y: 2 }  | [:board, :towel, :pan, :fridge, :tongs, :oven, :ladle]
}

// `habits` has the fixture that this cook usually takes for each part of the routine. Each cook has
// their own `rng`, so that their choices don't depend on who finishes a chore first.
pub type Cook {
  role: Role,
  habits: List<Fixture>,
  step_ticks: Size,
  part: Size = 0,
  goal: Fixture,
  rng: Rng,
}

pub fn Cook.new(role: Role, step_ticks: Size, seed: i128) -> Cook {
  var rng = random.stream(seed, Int(role))
  habits = role.routine.map(kind => any_fixture(kind, edit rng))
  Cook { role, habits, step_ticks, goal: habits[0], rng }
}

// Does this tick's part of the routine.
pub fn Cook.act(edit self, edit room: Room) {
  claim if (old room).is_dirty(:plate) { room.is_dirty(:plate) }

  // Wherever you stand, only another cook can keep this one waiting for the jar.
  claim if (old self).is_next_at_jar(old room) { Room.walk called or Room.start_job called }

  person = @role.person
  if room.finish_job(person) is not none { return @choose_next_goal() }
  if not room.is_free(person) { return }

  // The allergy order comes first, or a tool could be dirtied across the island while it's in use.
  tile = room.bodies[person].tile
  if tile.is_at(@goal) and room.is_taken_by(@goal, :you) { return }
  direction = step_toward(tile, @goal) else return room.start_job(person, @chore())

  // Cooks barge through the aisles, but they queue for a fixture.
  if tile.neighbor(direction).is_at(@goal) and room.is_taken(@goal) { return }
  room.walk(person, direction, @step_ticks)
}

// Whether this cook wants the jar, isn't busy, and has no other cook to queue behind.
spec fn Cook.is_next_at_jar(self, room: Room) -> Bool {
  @goal is :jar and room.is_free(@role.person) and every person, body in room.bodies {
    if body.tile.is_at(:jar) { person is :you or person == @role.person }
  }
}

fn Cook.chore(self) -> Chore {
  if @role is :porter { return :scrub }
  match @goal.kind {
    :sink => :wash_hands
    :towel => :dry_hands
    else => :handle
  }
}

fn Cook.choose_next_goal(edit self) {
  @part = (@part + 1) % @habits.size
  usual = @habits[@part]
  twin = usual.kind.fixtures().first_where(fixture => fixture != usual)
  @goal = if twin is some(other) and @rng.chance(chance_of_straying) { other } else { usual }
}

fn any_fixture(kind: Kind, edit rng: Rng) -> Fixture {
  rng.choice(kind.fixtures()) else panic("the kitchen has every kind of fixture")
}
