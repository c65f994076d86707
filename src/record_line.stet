// The line that tells of a night's record, on its briefing and its result page.
import extra/tui { Frame }
import ./layout
import ./nights { Night }
import ./orders { Score }
import ./record_book { RecordBook }
import ./styles

pub fn draw(edit frame: Frame, book: RecordBook, night: Night, is_new: Bool) {
  frame.put(1, layout.score_row, "", styles.plain)
  match book.records.get(night) {
    some(record) if is_new => frame.append("New record: {describe(night, record)}!  ", styles.good)
    some(record) => frame.append("Record: {describe(night, record)}.  ", styles.plain)
    none => if book.is_working() { frame.append("No record yet.  ", styles.faint) }
  }

  if book.is_read_only { frame.append("--seed sets no records.  ", styles.faint) }
  if not book.is_working() { frame.append("Records aren't being kept.", styles.bad) }
}

fn describe(night: Night, record: Score) -> Text {
  if night is :saturday { "{record.stars} stars in {record.seconds}s" } else { "{record.seconds}s" }
}
