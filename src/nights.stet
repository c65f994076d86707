// The guest comes back every night of the week, to a busier kitchen.
import ./cooks { Role }
import ./orders { Order }

// `cook_step` is the ticks that a cook takes to cross a tile.
pub table Night | title: Str  | cook_step: Size {
  monday        | "Monday"    | 4
  tuesday       | "Tuesday"   | 4
  wednesday     | "Wednesday" | 4
  thursday      | "Thursday"  | 3
  friday        | "Friday"    | 3
}

pub fn Night.order(self) -> Order {
  match self {
    :monday => Order { dish: :salad, par: 15, patience: 60 }
    :tuesday => Order { dish: :soup, par: 20, patience: 60 }
    :wednesday => Order { dish: :salmon, par: 26, patience: 70 }
    :thursday => Order { dish: :noodles, par: 34, patience: 80 }
    :friday => Order { dish: :banquet, par: 44, patience: 90 }
  }
}

pub table Night.staff(self) -> [Role] {
  :monday              => [:salads]
  :tuesday             => [:salads, :sauces]
  :wednesday           => [:salads, :sauces, :noodles]
  :thursday or :friday => [:salads, :sauces, :noodles, :porter]
}

pub fn Night.next(self) -> Night? { Night.all.get(Int(self) + 1) }
