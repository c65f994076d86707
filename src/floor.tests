test "every fixture is on a counter" {
  fixture = each(Fixture.all)
  expect plan[fixture.y][fixture.x] == '#'
}

test "there's no floor outside the kitchen" {
  tile = each(Tile { x: -1, y: 2 }, Tile { x: 13, y: 2 }, Tile { x: 0, y: -1 }, Tile { x: 0, y: 9 })
  expect not tile.is_floor()
}

test "the island's fixtures can be used from either side, but not from a passage" {
  expect Tile { x: 6, y: 3 }.fixture() == :jar and Tile { x: 6, y: 5 }.fixture() == :jar
  expect Tile { x: 4, y: 4 }.fixture() is none
}

// Otherwise two cooks who each queued for the other's place would wait forever.
test "no two places to work are side by side" {
  for y in 0..height {
    for x in 0..width {
      tile = Tile { x, y }
      if not tile.is_floor() or tile.fixture() is none { continue }
      neighbors = Direction.all.map(direction => tile.neighbor(direction))
      expect neighbors.all(next => not next.is_floor() or next.fixture() is none)
    }
  }
}

test "there's a way from every tile to every fixture, which passes no other" {
  goal = each(Fixture.all)
  for y in 0..height {
    for x in 0..width {
      var tile = Tile { x, y }, steps = 0
      if not tile.is_floor() { continue }
      while step_toward(tile, goal) is some(direction) {
        tile = tile.neighbor(direction)
        steps += 1
        expect tile.is_floor() and (tile.fixture() else goal) == goal and steps <= 20
      }

      expect tile.fixture() == goal
    }
  }
}
