// A count of the player's washes. It's only advice, so nothing in the kitchen depends on it.

// `needless` is how many of them found no sesame to wash off.
pub data Washes { total: Int = 0, needless: Int = 0 }

pub fn Washes.add(edit self, had_sesame: Bool) {
  @total += 1
  if not had_sesame { @needless += 1 }
}

// The washes that have been added since the count stood at `earlier`.
pub fn Washes.since(self, earlier: Washes) -> Washes {
  Washes { total: @total - earlier.total, needless: @needless - earlier.needless }
}
