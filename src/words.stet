// What the game calls things, and what it says to the player.
import ./floor { Kind }
import ./kitchen { Notice }
import ./nights { max_stars }
import ./room { Chore }
import ./things { Thing }

pub fn name(thing: Thing) -> Text {
  match thing {
    :hands(:you) => "your hands"
    :hands(person) => "{person.title}'s hands"
    :fixture(fixture) => fixture.title
    :plate => "plate"
  }
}

pub table task(kind: Kind) -> Str {
  :fridge => "Fetch from a fridge"
  :board  => "Chop on a board"
  :pan    => "Fry in a pan"
  :oven   => "Bake in the oven"
  :ladle  => "Pour with the ladle"
  :tongs  => "Dress with the tongs"
  :sink   => "Wash your hands"
  :towel  => "Dry your hands"
  :door   => "Show the chef"
  :sesame => "Keep away"
}

pub table activity(chore: Chore) -> Str {
  :handle or :cook => "Cooking"
  :wash_hands      => "Washing your hands"
  :dry_hands       => "Drying your hands"
  :scrub           => "Scrubbing"
}

pub table refusal(notice: Notice) -> Str {
  :nothing_here => "Stand just above or below something to use it."
  :too_early    => "The order isn't in yet. Watch where the sesame goes."
  :not_next     => "That isn't the next step on the ticket."
  :wet_hands    => "Your hands are wet. Wait for them, or trust a towel."
  :no_sesame    => "Not for this guest!"
  :cannot_scrub => "That can't be scrubbed."
  :unfinished   => "Chef: \"Spotless so far. Now finish it.\""
}

pub fn stars(earned: Int) -> Text { "★".repeat(earned) + "☆".repeat(max_stars - earned) }
