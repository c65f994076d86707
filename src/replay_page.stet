// The page on which the chef shows how sesame reached the plate.
import extra/tui { Frame }
import ./glow { Glow }
import ./layout
import ./replay { Replay }
import ./room { Room, ticks_per_second }
import ./scene { Scene }
import ./styles
import ./things { Thing, sesame }
import ./words

const list_row = layout.scene_row + 2
const list_rows = scene.rows - 2

// Only the things in the trail glow, so the rest of the kitchen still has to be remembered.
pub fn draw(edit frame: Frame, replay: Replay, room: Room) {
  link = replay.link()
  var glows = Map<Thing, Glow>()
  glows[link.from] = :trace(if replay.has_touched() { glow.glow_ticks / 2 } else { 0 })
  if replay.has_touched() { glows[link.to] = :trace(0) }
  layout.put_scene(edit frame, Scene {
    time: replay.time,
    bodies: room.bodies_at(replay.time),
    glows,
  })

  draw_trail(edit frame, replay)

  frame.put(
    1,
    layout.message_row,
    "Chef: \"Stop. There's sesame on that plate. Watch.\"",
    styles.bad,
  )
  seconds = (F64(link.time) / F64(ticks_per_second)).to_fixed(1)
  frame.put(
    1,
    layout.message_row + 1,
    "{replay.position + 1}/{replay.trail.size} at {seconds}s  ",
    styles.faint,
  )
  frame.append(words.narration(link.from, link.to), styles.amber)
  layout.put_keys(edit frame, [("←/→", "step through"), ("Enter", "remake the order")])
}

// A long trail scrolls, to keep the touch that's being shown in sight.
fn draw_trail(edit frame: Frame, replay: Replay) {
  title = " REJECTED".pad_end(layout.side_columns)
  frame.put(layout.side_column, layout.scene_row, title, styles.alarm)

  var lines: List<Text> = ["     {words.name(sesame)}"]
  for link in replay.trail {
    lines.push("{link.time / ticks_per_second}s ".pad_start(5) + words.name(link.to))
  }

  current = replay.position + 1
  first = max(min(current - list_rows / 2, lines.size - list_rows), 0)
  for row, line in lines[first..].first_items(list_rows) {
    style = if first + row == current {
      styles.paint(16, 220, bold: true)
    } else if first + row < current {
      styles.amber
    } else {
      styles.faint
    }

    frame.put(layout.side_column - 1, list_row + row, line, style)
  }
}
