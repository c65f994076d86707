// What the game calls things, and what it says to the player.
import ./floor { Kind }
import ./kitchen { Notice }
import ./nights { Night }
import ./orders { Serving, max_stars }
import ./room { Chore }
import ./things { Thing }
import ./washes { Washes }

pub fn name(thing: Thing) -> Text {
  match thing {
    :hands(:you) => "your hands"
    :hands(person) => "{person.title}'s hands"
    :fixture(fixture) => fixture.title
    :plate => "plate"
  }
}

fn in_sentence(thing: Thing) -> Text {
  if thing is :hands(_) { name(thing) } else { "the {name(thing)}" }
}

pub table task(kind: Kind) -> Str {
  :fridge => "Fetch from a fridge"
  :board  => "Chop on a board"
  :pan    => "Fry in a pan"
  :oven   => "Bake in the oven"
  :ladle  => "Pour with the ladle"
  :tongs  => "Dress with the tongs"
  :sink   => "Wash your hands"
  :towel  => "Dry your hands"
  :door   => "Show the chef"
  :sesame => "Keep away"
}

pub table activity(chore: Chore) -> Str {
  :handle or :cook => "Cooking"
  :wash_hands      => "Washing your hands"
  :dry_hands       => "Drying your hands"
  :scrub           => "Scrubbing"
}

pub table refusal(notice: Notice) -> Str {
  :nothing_here => "Stand just above or below something to use it."
  :too_early    => "The order isn't in yet. Watch where the sesame goes."
  :not_next     => "That isn't the next step on the ticket."
  :wet_hands    => "Your hands are wet. Wait for them, or trust a towel."
  :no_sesame    => "Not for this guest!"
  :cannot_scrub => "That can't be scrubbed."
  :unfinished   => "Chef: \"Spotless so far. Now finish it.\""
}

pub fn stars(earned: Int) -> Text { "★".repeat(earned) + "☆".repeat(max_stars - earned) }

pub fn praise(serving: Serving) -> Text {
  "{serving.dish.title}, served clean in {serving.seconds}s  {stars(serving.stars)}"
}

pub fn washing(washes: Washes) -> Text {
  if washes.total == 0 { return "No washing" }
  "Needless washes: {washes.needless} of {washes.total}"
}

// Tells of a touch that passed sesame from one thing to another.
pub fn narration(from: Thing, to: Thing) -> Text {
  match (from, to) {
    (:fixture(:jar), :hands(person)) => "{person.title} reached into the sesame jar."
    (:fixture(source), :hands(person)) => "{person.title} picked it up from the {source.title}."
    (:hands(person), :fixture(target)) => "{person.title} left it on the {target.title}."
    (:hands(person), :hands(_)) => "{person.title} brushed against {name(to)}."
    else => "It went from {in_sentence(from)} onto {in_sentence(to)}."
  }
}

pub table briefing(night: Night) -> Str {
  :monday    => "A quiet start. Watch what Ana touches after the jar, and use the other one."
  :tuesday   => "Ben never touches the jar. But he does open the same fridges."
  :wednesday => "Kit is on noodles, so that's two pairs of hands in the jar."
  :thursday  => "Everyone's in a hurry. Gus is washing up, so remember what he scrubs."
  :friday    => "It's the guest's birthday. Eight steps, a full house, and one clean plate."
  :saturday  => "The family has come, and none can have sesame. Eight orders, and no break."
}
