// The chef's replay of a trail: a short clip of each touch, from the sesame to the plate.
import ./traces { Link }

const lead_in_ticks = 10
const freeze_ticks = 15

// `position` is the touch that's being shown, and `time` is the moment that the film has reached.
pub type Replay {
  pub readonly trail: List<Link>,
  pub readonly position: Size = 0,
  pub readonly time: Size,
  frozen_for: Size = 0,
  is_playing: Bool = true,
}

pub fn Replay.new(trail: [Link]) -> Replay {
  require not trail.is_empty()

  Replay { trail: copy trail, time: clip_start(trail, 0) }
}

pub fn Replay.link(self) -> Link { @trail[@position] }
pub fn Replay.has_touched(self) -> Bool { @time == @link().time }

// Runs up to the touch, freezes there, and goes on to the next. It stays on the last one.
pub fn Replay.tick(edit self) {
  if not @has_touched() {
    @time += 1
  } else if @frozen_for < freeze_ticks {
    @frozen_for += 1
  } else if @is_playing and @position + 1 < @trail.size {
    @show(@position + 1)
  }
}

// Shows an earlier or a later touch. After this, the replay no longer goes on by itself.
pub fn Replay.skip(edit self, touches: Int) {
  @is_playing = false
  if 0 <= @position + touches < @trail.size { @show(@position + touches) }
}

fn Replay.show(edit self, position: Size) {
  @position = position
  @time = clip_start(@trail, position)
  @frozen_for = 0
}

// A clip never begins before the touch that came before it.
fn clip_start(trail: [Link], position: Size) -> Size {
  earliest = if position == 0 { 0 } else { trail[position - 1].time }
  max(trail[position].time - lead_in_ticks, earliest)
}
