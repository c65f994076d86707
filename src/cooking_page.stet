// The page on which the game is played: the kitchen, the ticket beside it, and the clock below.
import extra/tui { Frame, Style }
import ./floor { Fixture }
import ./glow { Glow }
import ./kitchen { Kitchen }
import ./layout
import ./room { ticks_per_second }
import ./scene { Scene }
import ./styles
import ./things { Thing }
import ./ticket { Ticket }
import ./words

const glow_list_row = 14
const urgent_seconds = 15
const praise_ticks = 4 * ticks_per_second

pub fn draw(edit frame: Frame, kitchen: Kitchen) {
  glows = glow.glows(kitchen.room.traces)
  wanted = kitchen.next_step() else :door
  layout.put_scene(edit frame, Scene {
    time: kitchen.room.now(),
    bodies: kitchen.room.bodies,
    glows,
    wanted: if kitchen.ticks_until_order() == 0 { wanted } else { none },
  })

  Ticket.of(kitchen).draw(edit frame)
  draw_glow_list(edit frame, glows)
  draw_clock(edit frame, kitchen)
  (message, style) = status(kitchen)
  frame.put(1, layout.message_row + 1, message, style)
  if kitchen.served_earlier.last() is some(serving) and kitchen.ticks_waited() < praise_ticks {
    frame.put(1, layout.score_row, words.praise(serving), styles.good)

    // Any other count waits for the result page. Hands that needed washing give away a dirty towel.
    if serving.washes.total == 0 {
      frame.append("  {words.washing(serving.washes)}", styles.good)
    }
  }

  layout.put_keys(edit frame, [
    ("Arrows/WASD", "walk"),
    ("Space", "use"),
    ("E", "scrub"),
    ("P", "pause and help"),
  ])
}

// Nothing calls this. It proves that the page tells of the traces only by their glows: two kitchens
// that glow alike are drawn alike, cell for cell, whatever is dirty in each.
pub fn hides_faded_traces(frame: Frame, one: Kitchen, other: Kitchen) -> ProofOnly<Bool> {
  proved require one.differs_only_in_traces(other)
  proved require identical(glow.glows(one.room.traces), glow.glows(other.room.traces))
  claim result

  var first = copy frame, second = copy frame
  draw(edit first, one)
  draw(edit second, other)
  proof_only(identical(first, second))
}

fn draw_glow_list(edit frame: Frame, glows: Map<Thing, Glow>) {
  frame.put(layout.side_column, glow_list_row - 1, "Just now", styles.faint)
  entries = glows.entry_list()
  for row, entry in entries.last_items(layout.scene_row + scene.rows - glow_list_row) {
    (mark, style) = if entry.value is :suds { ("°", styles.water) } else { ("∴", styles.amber) }
    frame.put(layout.side_column, glow_list_row + row, "{mark} {words.name(entry.key)}", style)
  }
}

fn draw_clock(edit frame: Frame, kitchen: Kitchen) {
  if kitchen.ticks_until_order() > 0 {
    seconds = kitchen.ticks_until_order().ceil_div(ticks_per_second)
    return frame.put(
      1,
      layout.message_row,
      "The order comes in {seconds}s. Watch the cooks!",
      styles.heading,
    )
  }

  order = kitchen.order
  left = seconds_until(kitchen, order.patience)
  stars = order.stars(kitchen.seconds_waited())
  style = if left <= urgent_seconds { styles.bad } else { styles.good }
  frame.put(1, layout.message_row, "Guest {bar(left, order.patience, 42)} {left}s", style)

  prize = "{words.stars(stars)} for {seconds_until(kitchen, order.deadline(stars))}s more"
  frame.put(layout.side_column, layout.message_row, prize, styles.heading)
}

// Rounds up, so that the clock doesn't say 0s while there's still time.
fn seconds_until(kitchen: Kitchen, deadline: Int) -> Int {
  deadline - kitchen.ticks_waited() / ticks_per_second
}

fn status(kitchen: Kitchen) -> (Text, Style) {
  you = kitchen.room.bodies[:you]
  if you.job is some(job) {
    done = job.chore.ticks - (job.end - kitchen.room.now())
    return ("{words.activity(job.chore)} {bar(done, job.chore.ticks, 20)}", styles.heading)
  }

  if kitchen.notice() is some(notice) { return (words.refusal(notice), styles.bad) }
  if kitchen.wet_ticks_left() > 0 {
    seconds = kitchen.wet_ticks_left().ceil_div(ticks_per_second)
    return ("Wet hands: {seconds}s to dry, unless you use a towel.", styles.water)
  }

  fixture = you.tile.fixture() else return ("", styles.plain)
  (hint(kitchen, fixture), styles.plain)
}

// Says what the keys would do at this fixture.
fn hint(kitchen: Kitchen, fixture: Fixture) -> Text {
  var hints = List<Text>()
  is_next = kitchen.next_step() == fixture.kind and kitchen.ticks_until_order() == 0
  if is_next or fixture.kind is :sink | :towel | :door {
    hints.push("Space: {words.task(fixture.kind).lower_ascii()}")
  }

  if fixture.kind.can_be_scrubbed() { hints.push("E: scrub the {fixture.title}") }
  hints.join("    ")
}

fn bar(part: Int, whole: Int, columns: Int) -> Text {
  filled = (part * columns).ceil_div(whole)
  "━".repeat(filled) + "·".repeat(columns - filled)
}
