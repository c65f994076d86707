test "Friday's result adds up the week" {
  var frame = Frame.new((80, 24))
  best = Map.of(weeknights.keys(), night => (night, if night is :tuesday { 1 } else { 3 }))
  draw_served(edit frame, Kitchen.new(:friday, 0), best, RecordBook.new(none), is_new_record: false)
  expect frame.text().contains("Tomato soup       ★☆☆") and frame.text().contains("13 of 15 stars")
}

test "Friday's result doesn't speak of a whole week if a night is missing" {
  var frame = Frame.new((80, 24)), best = Map.of(weeknights.keys(), night => (night, 3))
  _ = best.swap_remove(each(Night.monday, :tuesday, :wednesday, :thursday))
  draw_served(edit frame, Kitchen.new(:friday, 0), best, RecordBook.new(none), is_new_record: false)
  expect not frame.text().contains("whole week")
}
