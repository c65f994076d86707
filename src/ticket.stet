// The order's ticket, which hangs beside the kitchen on the briefing and the cooking page.
import extra/tui { Frame, Style }
import ./floor { Kind }
import ./kitchen { Kitchen }
import ./layout
import ./orders { Dish }
import ./styles
import ./words

// These are copied out of the kitchen for the sake of `cooking_page.hides_faded_traces`. Kitchens
// that differ only in their traces give equal tickets, so that proof needn't look inside `draw`.
pub type Ticket { dish: Dish, number: Int, count: Int, steps_done: Size, remakes: Size }

pub fn Ticket.of(kitchen: Kitchen) -> Ticket {
  Ticket {
    dish: kitchen.order.dish,
    number: kitchen.order_number(),
    count: kitchen.order_count(),
    steps_done: kitchen.steps_done,
    remakes: kitchen.remakes,
  }
}

pub fn Ticket.draw(self, edit frame: Frame) {
  Ticket { dish, number, count, steps_done, remakes } = self
  paper = styles.paint(16, 254)
  remake = if remakes > 0 { "  take {remakes + 1}" } else { "" }
  var lines: List<(Text, Style)> = [(" NO SESAME!{remake}", styles.alarm)]
  if count > 1 { lines.push((" Order {number} of {count}", paper)) }

  lines.push((" {dish.title}", Style { ..paper, bold: true }))
  for step, kind in dish.recipe() + [Kind.door] {
    lines.push(
      if step < steps_done {
        (" ✓ {words.task(kind)}", styles.paint(244, 254))
      } else if step == steps_done {
        (" ▸ {words.task(kind)}", styles.paint(231, 28, bold: true))
      } else {
        ("   {words.task(kind)}", paper)
      }
    )
  }

  for row, (line, style) in lines {
    frame.put(layout.side_column, layout.scene_row + row, line.pad_end(layout.side_columns), style)
  }
}
