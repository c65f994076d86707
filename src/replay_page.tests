import ./floor { Tile }
import ./traces { Link }

test "every touch of a trail that's too long for the screen can be brought into sight" {
  var room = Room.new([(:you, Tile { x: 0, y: 2 })])
  for _ in 0..1000 { room.tick() }
  var replay = Replay.new(List.filled_by(40, i => {
    Link { event: i, time: 610 + i * 10, from: :hands(:you), to: :fixture(:bottom_fridge) }
  }))

  for second in 61..=100 {
    var frame = Frame.new((80, 24))
    draw(edit frame, replay, room)
    expect frame.text().contains("{second}s bottom fridge handle")
    replay.skip(1)
  }
}
