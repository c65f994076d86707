// Helpers that play a bare kitchen through its commands. To play the whole game, see game.tests.
import random { Rng }
import ./bots { Bot }
import ./floor { Direction, Fixture, step_toward }
import ./kitchen { Command, Kitchen, Outcome }
import ./room { Room }
import ./things { Thing }

// A person taps about five keys a second.
pub const human_ticks_per_key = 2

pub fn has_sesame(room: Room, thing: Thing) -> Bool { room.traces.trail(thing) is not none }

// Gives one command at a person's speed, and runs the kitchen until it's been carried out.
pub fn perform(edit kitchen: Kitchen, command: Command) -> Outcome? {
  kitchen.press(command)
  var ticks = 0
  while ticks < human_ticks_per_key or not kitchen.room.is_free(:you) {
    if kitchen.tick() is some(outcome) { return outcome }
    ticks += 1
  }

  none
}

// Walks straight to a fixture, and gives the command there.
pub fn perform_at(edit kitchen: Kitchen, goal: Fixture, command: Command) -> Outcome? {
  while step_toward(kitchen.room.bodies[:you].tile, goal) is some(direction) {
    if perform(edit kitchen, :walk(direction)) is some(outcome) { return outcome }
  }

  perform(edit kitchen, command)
}

pub fn wait(edit kitchen: Kitchen, ticks: Int) {
  for _ in 0..ticks { expect kitchen.tick() is none }
}

// Remakes the order or takes the next one, as the game would. Returns false if the night is over.
pub fn carry_on(edit kitchen: Kitchen, outcome: Outcome) -> Bool {
  match outcome {
    :rejected(_) => kitchen.remake()
    :served if not kitchen.orders_to_come.is_empty() => kitchen.take_next_order()
    :served | :guest_left => return false
  }

  true
}

// Usually follows the recipe, but wanders off to other fixtures and presses stray keys. On Saturday
// it pays attention after 20 seconds of each order, or it would seldom see the later ones.
pub type Wanderer { rng: Rng, goal: Fixture = :door }

pub fn Wanderer.new(seed: Int) -> Wanderer { Wanderer { rng: random.new(seed) } }

// Returns the command to give before the next tick, if there is one.
pub fn Wanderer.choose(edit self, kitchen: Kitchen) -> Command? {
  if not kitchen.room.is_free(:you) { return none }
  if kitchen.night is :saturday and kitchen.seconds_waited() > 20 {
    return Bot.attentive.choose(kitchen)
  }

  if step_toward(kitchen.room.bodies[:you].tile, @goal) is some(step) {
    return :walk(if @rng.chance(0.1) { Direction.all[@rng.below(4)] } else { step })
  }

  command = if @rng.chance(0.1) { Command.scrub } else { :use }
  goals: List<Fixture> = if @rng.chance(0.3) {
    Fixture.all
  } else {
    (kitchen.next_step() else :door).fixtures()
  }

  @goal = goals[@rng.below(goals.size)]
  command
}
