// The parts of the screen that every page shares.
import extra/tui { Frame, Style }
import ./scene { Scene }
import ./styles

pub const columns = 80
pub const rows = 24

pub const scene_row = 1
pub const side_column = scene.columns + 2
pub const side_columns = columns - side_column

// There are two rows for messages.
pub const message_row = scene_row + scene.rows + 1

// Times and stars have a row of their own, so that no message can hide them.
pub const score_row = message_row + 2

pub fn fill(edit frame: Frame) {
  for row in 0..frame.rows { frame.put(0, row, " ".repeat(frame.columns), styles.plain) }
}

pub fn put_scene(edit frame: Frame, shown: Scene) { frame.put_frame(0, scene_row, shown.draw()) }

pub fn put_centered(edit frame: Frame, row: Int, text: Str, style: Style) {
  frame.put((columns - text.char_count()) / 2, row, text, style)
}

pub const night_keys: (Str, Str) = ("1-6", "choose a night")

// Lists keys and what they do, along the bottom.
pub fn put_keys(edit frame: Frame, keys: [(Str, Str)]) {
  frame.put(1, rows - 1, "", styles.plain)
  for (key, effect) in keys {
    frame.append(key, styles.heading)
    frame.append(" {effect}   ", styles.faint)
  }
}
