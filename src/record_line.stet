// The line that tells of a night's record, on its briefing and its result page. If records aren't
// being kept, a second line says why.
import printf
import unicode
import extra/tui { Frame }
import ./layout
import ./nights { Night }
import ./orders { Score }
import ./record_book { RecordBook, Trouble }
import ./styles

const warning = "Records aren't being kept."

pub fn top_row(book: RecordBook) -> Int {
  if book.is_working() { layout.score_row } else { layout.score_row - 1 }
}

pub fn draw(edit frame: Frame, book: RecordBook, night: Night, is_new: Bool) {
  frame.put(1, top_row(book), "", styles.plain)
  match book.records.get(night) {
    some(record) if is_new => frame.append("New record: {describe(night, record)}!  ", styles.good)
    some(record) => frame.append("Record: {describe(night, record)}.  ", styles.plain)
    none => if book.is_working() { frame.append("No record yet.  ", styles.faint) }
  }

  if book.is_read_only { frame.append("--seed sets no records.  ", styles.faint) }
  if book.trouble() is some(trouble) {
    frame.append(warning, styles.bad)
    frame.put(1, layout.score_row, explain(trouble, layout.columns - 2), styles.bad)
  }
}

fn explain(trouble: Trouble, columns: Int) -> Text {
  (path, reason) = match trouble {
    :no_home => return "There's no home folder and no XDG_STATE_HOME."
    :not_folder(path) => (path, ": not a folder.")
    :cannot_read(path) => (path, ": can't be read.")
    :not_understood(path) => (path, ": not understood.")
    :cannot_save(path) => (path, ": can't be saved.")
  }

  unicode.truncate_start(printf.replace_control_chars(path.display()) + reason, columns)
}

fn describe(night: Night, record: Score) -> Text {
  if night is :saturday { "{record.stars} stars in {record.seconds}s" } else { "{record.seconds}s" }
}
