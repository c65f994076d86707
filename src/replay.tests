fn replay_of(times: [Size]) -> Replay {
  Replay.new(times.map(time => Link { event: 0, time, from: :plate, to: :plate }))
}

test "a replay stops at every touch in order, even at the same moment, and never runs backward" {
  var replay = replay_of([4, 4, 9, 300]), touches = List<Int>()
  for _ in 0..200 {
    before = replay.time
    replay.tick()
    expect replay.time >= before
    if replay.has_touched() { touches.push_unique(replay.position) }
  }

  expect touches == [0, 1, 2, 3] and replay.time == 300
}

test "skipping takes over from the replay, and stops at either end" {
  var replay = replay_of([20, 50, 90])
  replay.skip(-1)
  expect replay.position == 0
  replay.skip(1)
  for _ in 0..200 { replay.tick() }
  expect replay.position == 1 and replay.time == 50
  for _ in 0..3 { replay.skip(1) }
  expect replay.position == 2
}
