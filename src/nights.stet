// The guest comes back every night of the week, to a busier kitchen.
import ./cooks { Role }
import ./floor { Kind }

// `cook_step` is the ticks that a cook takes to cross a tile. `patience` is the seconds that the
// guest will wait.
pub table Night | title: Str  | dish: Str          | cook_step: Size | patience: Size {
  monday        | "Monday"    | "Garden salad"     | 4               | 90
  tuesday       | "Tuesday"   | "Tomato soup"      | 4               | 90
  wednesday     | "Wednesday" | "Baked salmon"     | 3               | 90
  thursday      | "Thursday"  | "Ginger noodles"   | 3               | 90
  friday        | "Friday"    | "Birthday banquet" | 2               | 90
}

pub table Night.recipe(self) -> [Kind] {
  :monday    => [:fridge, :board, :tongs]
  :tuesday   => [:fridge, :board, :pan, :ladle]
  :wednesday => [:fridge, :pan, :oven, :board, :tongs]
  :thursday  => [:board, :fridge, :pan, :ladle, :board, :tongs]
  :friday    => [:fridge, :board, :pan, :oven, :fridge, :ladle, :pan, :tongs]
}

pub table Night.staff(self) -> [Role] {
  :monday              => [:salads]
  :tuesday             => [:salads, :sauces]
  :wednesday           => [:salads, :sauces, :noodles]
  :thursday or :friday => [:salads, :sauces, :noodles, :porter]
}
