// What a guest can ask for, and the stars that quick service earns.
import ./floor { Kind }
import ./washes { Washes }

pub const max_stars = 3
const grace_seconds = 10

pub table Dish | title: Str {
  salad        | "Garden salad"
  soup         | "Tomato soup"
  salmon       | "Baked salmon"
  noodles      | "Ginger noodles"
  banquet      | "Birthday banquet"
}

pub table Dish.recipe(self) -> [Kind] {
  :salad   => [:fridge, :board, :tongs]
  :soup    => [:fridge, :board, :pan, :ladle]
  :salmon  => [:fridge, :pan, :oven, :board, :tongs]
  :noodles => [:board, :fridge, :pan, :ladle, :board, :tongs]
  :banquet => [:fridge, :board, :pan, :oven, :fridge, :ladle, :pan, :tongs]
}

// `par` is the seconds in which the dish earns every star, and `patience` is the seconds that the
// guest will wait.
pub data Order { dish: Dish, par: Size, patience: Size } where patience > 0

// The longest wait, in seconds, that still earns this many stars.
pub fn Order.deadline(self, stars: Int) -> Int {
  if stars == 1 { @patience } else { @par + (max_stars - stars) * grace_seconds }
}

pub fn Order.stars(self, seconds_waited: Int) -> Int {
  for stars in reverse 2..=max_stars {
    if seconds_waited <= @deadline(stars) { return stars }
  }

  1
}

// An order that has been served, with the whole seconds that it took.
pub data Serving { dish: Dish, seconds: Int, stars: Int, washes: Washes }

pub data Score { stars: Size, seconds: Size }

pub fn total(servings: [Serving]) -> Score {
  Score {
    stars: servings.sum(serving => serving.stars),
    seconds: servings.sum(serving => serving.seconds),
  }
}
