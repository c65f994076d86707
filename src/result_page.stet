// The pages that end a night.
import extra/tui { Frame, Style }
import ./kitchen { Kitchen }
import ./layout
import ./nights { Night, weeknights }
import ./orders { Serving, max_stars }
import ./record_book { RecordBook }
import ./record_rows
import ./styles
import ./tally
import ./words

const full_plate: [Str; 5] = [
  "      (  )  (        ",
  " ╷╷╷   )(    )     ▐ ",
  " ╰┬╯    ▄▄▄▄       █ ",
  "  │ ▀▄▄██████▄▄▀   │ ",
  "  │    ▀▀▀▀▀▀      │ ",
]

const empty_place: [Str; 5] = [
  "                     ",
  " ╷╷╷               ▐ ",
  " ╰┬╯               █ ",
  "  │                │ ",
  "  │                │ ",
]

const picture_row = 2
const week_row = 13
const servings_row = 12
const servings_columns = 58

table review(stars: Int) -> Str {
  3    => "\"Served with everyone else, and I didn't have to worry once.\""
  2    => "\"Lovely. Thank you for taking such care.\""
  else => "\"Everyone else had finished, but it was safe.\""
}

pub fn draw_served(
  edit frame: Frame,
  kitchen: Kitchen,
  best: Map<Night, Int>,
  book: RecordBook,
  is_new_record: Bool,
) {
  night = kitchen.night
  if night.is_family_night() {
    remark = "\"We've never all been able to eat out together.\""
    draw_table(edit frame, full_plate, "The whole family, served clean", styles.good, remark)
    draw_servings(edit frame, kitchen.servings())
  } else {
    serving = kitchen.serving()
    headline = "{words.praise(serving)}  {words.washing(serving.washes)}"
    draw_table(edit frame, full_plate, headline, styles.good, review(serving.stars))
    draw_week(edit frame, best)
  }

  if night is :friday and weeknights.all((weeknight, _) => best.has(weeknight)) {
    total = "{best.values().sum()} of {weeknights.size * max_stars} stars"
    praise = "A whole week, and not one seed. {total}!"
    layout.put_centered(edit frame, layout.message_row, praise, styles.good)
  }

  record_rows.draw(edit frame, book, night, is_new_record)
  onward = if night.next() is some(next) { "on to {next.title}" } else { "start a new week" }
  layout.put_keys(edit frame, [("Enter", onward), ("R", "retry"), layout.night_keys, ("Q", "quit")])
}

pub fn draw_guest_left(
  edit frame: Frame,
  kitchen: Kitchen,
  best: Map<Night, Int>,
  book: RecordBook,
) {
  remark = "\"Never mind. I have crackers in the car.\""
  draw_table(edit frame, empty_place, "The guest has gone home hungry", styles.bad, remark)
  if kitchen.night.is_family_night() {
    draw_servings(edit frame, kitchen.served_earlier)
  } else {
    draw_week(edit frame, best)
  }

  record_rows.draw(edit frame, book, kitchen.night)
  layout.put_keys(edit frame, [("Enter", "try again"), layout.night_keys, ("Q", "quit")])
}

fn draw_table(edit frame: Frame, picture: [Str], headline: Str, style: Style, remark: Str) {
  for row, line in picture {
    layout.put_centered(edit frame, picture_row + row, line, styles.plain)
  }

  layout.put_centered(edit frame, picture_row + picture.size + 1, headline, style)
  layout.put_centered(edit frame, picture_row + picture.size + 3, remark, styles.plain)
}

fn draw_week(edit frame: Frame, best: Map<Night, Int>) {
  for row, night in weeknights.keys() {
    dish = weeknights[night].dish
    line = night.title.pad_end(11) + dish.title.pad_end(18) + words.stars(best.get(night) else 0)
    style = if best.has(night) { styles.heading } else { styles.faint }
    layout.put_centered(edit frame, week_row + row, line, style)
  }
}

fn draw_servings(edit frame: Frame, servings: [Serving]) {
  for row, line in tally.dish_lines(servings) + [tally.total_line(servings)] {
    style = if row < servings.size { styles.plain } else { styles.heading }
    layout.put_centered(edit frame, servings_row + row, line.pad_end(servings_columns), style)
  }
}
