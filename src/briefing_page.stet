// The page before a try. It shows the kitchen and the ticket before anyone moves, so that the
// player can plan a route.
import extra/tui { Frame }
import ./kitchen { Kitchen }
import ./layout
import ./nights { family_menu, family_patience }
import ./record_book { RecordBook }
import ./record_rows
import ./scene { Scene }
import ./styles
import ./ticket { Ticket }
import ./words

pub fn draw(edit frame: Frame, kitchen: Kitchen, book: RecordBook) {
  layout.put_scene(edit frame, Scene { time: 0, bodies: kitchen.room.bodies, glows: Map() })
  Ticket.of(kitchen).draw(edit frame)

  record_row = record_rows.top_row(book)
  frame.put(1, record_row - 2, words.briefing(kitchen.night), styles.heading)
  frame.put(1, record_row - 1, terms(kitchen), styles.plain)
  record_rows.draw(edit frame, book, kitchen.night)
  layout.put_keys(edit frame, [("Enter", "start"), layout.night_keys, ("Q", "quit")])
}

fn terms(kitchen: Kitchen) -> Text {
  if kitchen.night.is_family_night() {
    pars = family_menu.map(order => "{order.dish.name} {order.par}s").join(", ")
    return "Each will wait {family_patience}s. Every star: {pars}."
  }

  order = kitchen.order
  "The guest will wait {order.patience}s. Serve within {order.par}s for every star."
}
