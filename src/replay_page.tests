import ./floor { Tile }
import ./kitchen { Kitchen }
import ./nights { Night }
import ./play { Wanderer, carry_on }
import ./room { Bodies }
import ./traces { Link }

// Watches a whole replay. `seen` has where everyone really was at each tick.
fn expect_true_replay(trail: [Link], room: Room, seen: [Bodies]) {
  var replay = Replay.new(trail), touches = List<Link>()
  for _ in 0..trail.size * 26 {
    var frame = Frame.new((80, 24))
    draw(edit frame, replay, room)
    page = frame.text()

    // Of all that's dirty, only the source glows, and then what it touched.
    link = trail[replay.position]
    var glows = Map.of_pairs([(link.from, Glow.trace(0))])
    if replay.time == link.time {
      glows[link.to] = :trace(0)
      touches.push_unique(link)
    }

    scene = Scene { time: replay.time, bodies: seen[replay.time], glows }.draw().text()
    for row, line in scene.lines() { expect page.lines()[1 + row].starts_with(line) }
    expect page.contains("{link.time / 10}s {words.name(link.to)}")
    told = "{link.time / 10}.{link.time % 10}s  {words.narration(link.from, link.to)}"
    expect page.lines()[21].trim() == "{replay.position + 1}/{trail.size} at {told}"
    replay.tick()
  }

  expect touches == trail
}

// Plays at random and watches each replay. Returns the length of each trail.
fn play_and_replay(night: Night, seed: Int) -> List<Int> {
  var kitchen = Kitchen.new(night, seed), player = Wanderer.new(seed)
  var seen: List<Bodies> = [kitchen.room.bodies], lengths = List<Int>()
  loop {
    if player.choose(kitchen) is some(command) { kitchen.press(command) }
    outcome = kitchen.tick()
    seen.push(kitchen.room.bodies)
    if outcome is some(:rejected(trail)) {
      expect_true_replay(trail, kitchen.room, seen)
      lengths.push(trail.size)
    }

    if not carry_on(edit kitchen, outcome else continue) { return lengths }
  }
}

test "a replay shows every touch in order, with everyone where they stood then" {
  set_time_limit(120s)
  lengths = List.filled_by(40, seed => play_and_replay(:friday, seed)).flat_map(found => found)

  // A trail of five has passed through a second pair of hands.
  expect lengths.size >= 40 and lengths.any(length => length >= 5)
}

test "replays are as true all through Saturday" {
  set_time_limit(120s)
  expect List.filled_by(5, seed => play_and_replay(:saturday, seed).size).sum() >= 20
}

test "every touch of a trail that's too long for the screen can be brought into sight" {
  var room = Room.new([(:you, Tile { x: 0, y: 2 })])
  for _ in 0..1000 { room.tick() }
  var replay = Replay.new(List.filled_by(40, i => {
    Link { event: i, time: 610 + i * 10, from: :hands(:you), to: :fixture(:bottom_fridge) }
  }))

  for second in 61..=100 {
    var frame = Frame.new((80, 24))
    draw(edit frame, replay, room)
    expect frame.text().contains("{second}s bottom fridge handle")
    replay.skip(1)
  }
}
