// The guest comes back every night of the week, to a busier kitchen.
import ./cooks { Role }
import ./floor { Kind }

pub const max_stars = 3
const grace_seconds = 10

// `cook_step` is the ticks that a cook takes to cross a tile. `par` is the seconds in which a dish
// earns every star, and `patience` is the seconds that the guest will wait.
pub table Night | title: Str  | dish: Str          | cook_step: Size | par: Size | patience: Size {
  monday        | "Monday"    | "Garden salad"     | 4               | 15        | 60
  tuesday       | "Tuesday"   | "Tomato soup"      | 4               | 20        | 60
  wednesday     | "Wednesday" | "Baked salmon"     | 4               | 26        | 70
  thursday      | "Thursday"  | "Ginger noodles"   | 3               | 34        | 80
  friday        | "Friday"    | "Birthday banquet" | 3               | 44        | 90
}

pub table Night.recipe(self) -> [Kind] {
  :monday    => [:fridge, :board, :tongs]
  :tuesday   => [:fridge, :board, :pan, :ladle]
  :wednesday => [:fridge, :pan, :oven, :board, :tongs]
  :thursday  => [:board, :fridge, :pan, :ladle, :board, :tongs]
  :friday    => [:fridge, :board, :pan, :oven, :fridge, :ladle, :pan, :tongs]
}

pub table Night.staff(self) -> [Role] {
  :monday              => [:salads]
  :tuesday             => [:salads, :sauces]
  :wednesday           => [:salads, :sauces, :noodles]
  :thursday or :friday => [:salads, :sauces, :noodles, :porter]
}

// The longest wait, in seconds, that still earns this many stars.
pub fn Night.deadline(self, stars: Int) -> Int {
  if stars == 1 { @patience } else { @par + (max_stars - stars) * grace_seconds }
}

pub fn Night.stars(self, seconds_waited: Int) -> Int {
  for stars in reverse 2..=max_stars {
    if seconds_waited <= @deadline(stars) { return stars }
  }

  1
}

pub fn Night.next(self) -> Night? { Night.all.get(Int(self) + 1) }
