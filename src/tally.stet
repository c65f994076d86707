// Saturday's served dishes as lines of text, for its result page and for printing after a quit.
import ./orders { Serving }
import ./words

pub fn dish_lines(servings: [Serving]) -> List<Text> {
  List.filled_by(servings.size, i => {
    Serving { dish, seconds, stars, washes } = servings[i]
    line_up("{i + 1}  {dish.title}", seconds, words.stars(stars).pad_end(8) + words.washing(washes))
  })
}

pub fn total_line(servings: [Serving]) -> Text {
  total = orders.total(servings)
  line_up("   Total", total.seconds, total.stars.with_noun("star", "stars"))
}

fn line_up(title: Str, seconds: Int, rest: Str) -> Text {
  title.pad_end(19) + "{seconds}s  ".pad_start(6) + rest
}
