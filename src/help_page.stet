// How to play. It's also the pause page, and covers the kitchen so that a glow can't be studied.
import extra/tui { Frame }
import ./layout
import ./styles

const margin = 6

const instructions: [(Str, Str); 12] = [
  ("Watch", "Sesame passes between any two things that touch. A new"),
  ("", "trace glows for a moment, and then you have to remember it."),
  ("Cook", "Stand at the next station on the ticket, and press Space."),
  ("", "If it's dirty, or your hands are, the plate is spoiled."),
  ("Dodge", "Bump into a cook, and your hands brush. Nobody runs into"),
  ("", "you while you stand at a station, but the jar isn't one."),
  ("Wash", "E scrubs a station or a towel, and Space at a sink washes"),
  ("", "your hands. Both are slow. Wet hands can't cook, so wait,"),
  ("", "or dry them on a towel that you trust."),
  ("Serve", "Press Space at the chef, who stops any spoiled plate."),
  ("", "You'll be shown how it happened, and have to start the"),
  ("", "dish again. The guest won't wait forever."),
]

pub fn draw(edit frame: Frame, enter_does: Str) {
  layout.put_centered(
    edit frame,
    2,
    "One guest can't have sesame. Everyone else has ordered it.",
    styles.heading,
  )
  layout.put_centered(edit frame, 3, "jar ∴ hand ∴ handle ∴ hand ∴ towel ∴ you?", styles.amber)

  var row = 4
  for (topic, line) in instructions {
    row += if topic.is_empty() { 1 } else { 2 }
    frame.put(margin, row - 1, topic.pad_end(8), styles.good)
    frame.append(line, styles.plain)
  }

  layout.put_keys(edit frame, [("Enter", enter_does), ("Q", "quit")])
}
