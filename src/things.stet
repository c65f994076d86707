// Everything that can have sesame on it.
import ./floor { Fixture }

pub table Person | title: Str {
  you            | "You"
  ana            | "Ana"
  ben            | "Ben"
  kit            | "Kit"
  gus            | "Gus"
}

// `plate` is the allergic guest's plate, with the food on it.
pub type Thing = hands(Person) | fixture(Fixture) | plate

pub const sesame: Thing = :fixture(:jar)
