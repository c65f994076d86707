// The guest comes back every night of the week, to a busier kitchen.
import random { Rng }
import ./cooks { Role }
import ./orders { Order }

// `cook_step` is the ticks that a cook takes to cross a tile.
pub table Night | title: Str  | cook_step: Size {
  monday        | "Monday"    | 4
  tuesday       | "Tuesday"   | 4
  wednesday     | "Wednesday" | 4
  thursday      | "Thursday"  | 3
  friday        | "Friday"    | 3
  saturday      | "Saturday"  | 3
}

// The nights whose stars make up a week, each with its one order.
pub const weeknights: Map<Night, Order> = Map.of_pairs([
  (:monday, Order { dish: :salad, par: 15, patience: 60 }),
  (:tuesday, Order { dish: :soup, par: 20, patience: 60 }),
  (:wednesday, Order { dish: :salmon, par: 26, patience: 70 }),
  (:thursday, Order { dish: :noodles, par: 34, patience: 80 }),
  (:friday, Order { dish: :banquet, par: 44, patience: 90 }),
])

// What sets Saturday apart: the family gives several orders, which are outside the week's stars.
pub fn Night.is_family_night(self) -> Bool { not weeknights.has(self) }

pub const family_patience = 90

// On Saturday the family orders each of these twice.
pub const family_menu: List<Order> = [
  Order { dish: :salad, par: 19, patience: family_patience },
  Order { dish: :soup, par: 24, patience: family_patience },
  Order { dish: :salmon, par: 30, patience: family_patience },
  Order { dish: :noodles, par: 38, patience: family_patience },
]

// The night's orders, as they'll come in. No dish comes twice running.
pub fn Night.orders(self, edit rng: Rng) -> List<Order> {
  if not @is_family_night() { return [weeknights[self]] }

  var sequence = family_menu + family_menu
  loop {
    rng.shuffle(edit sequence)
    if every i in 1..sequence.size { sequence[i].dish != sequence[i - 1].dish } { return sequence }
  }
}

pub table Night.staff(self) -> [Role] {
  :monday                           => [:salads]
  :tuesday                          => [:salads, :sauces]
  :wednesday                        => [:salads, :sauces, :noodles]
  :thursday or :friday or :saturday => [:salads, :sauces, :noodles, :porter]
}

pub fn Night.next(self) -> Night? { Night.all.get(Int(self) + 1) }
