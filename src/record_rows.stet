// The rows that tell of a night's record, on its briefing and its result page. There's one, or two
// if records aren't being kept. They end at `layout.score_row`.
import printf
import unicode
import extra/tui { Frame }
import ./layout
import ./nights { Night }
import ./orders { Score }
import ./record_book { RecordBook, Trouble }
import ./styles

const warning = "Records aren't being kept."

pub fn top_row(book: RecordBook) -> Int {
  if book.is_working() { layout.score_row } else { layout.score_row - 1 }
}

pub fn draw(edit frame: Frame, book: RecordBook, night: Night, is_new: Bool = false) {
  frame.put(1, top_row(book), "", styles.plain)
  match book.records.get(night) {
    some(record) if is_new => frame.append("New record: {describe(night, record)}!  ", styles.good)
    some(record) => frame.append("Record: {describe(night, record)}.  ", styles.plain)
    none => if book.is_working() { frame.append("No record yet.  ", styles.faint) }
  }

  if book.held.get(night) is some(score) {
    frame.append("Not saved yet: {describe(night, score)}.  ", styles.heading)
  }

  if book.is_read_only { frame.append("--seed sets no records.  ", styles.faint) }
  if book.trouble is some(trouble) { warn(edit frame, trouble) }
}

// The warning ends the first row if there's room, which leaves the whole of the second to the
// path.
fn warn(edit frame: Frame, trouble: Trouble) {
  if columns_left(frame) >= warning.char_count() {
    frame.append(warning, styles.bad)
    frame.put(1, layout.score_row, "", styles.bad)
  } else {
    frame.put(1, layout.score_row, "{warning}  ", styles.bad)
  }

  frame.append(explain(trouble, columns_left(frame)), styles.bad)
}

fn columns_left(frame: Frame) -> Int { layout.columns - 1 - frame.write_position().0 }

fn explain(trouble: Trouble, columns: Int) -> Text {
  (path, reason) = match trouble {
    :no_home => return "There's no home folder and no XDG_STATE_HOME."
    :not_folder(path) => (path, ": not a folder.")
    :cannot_read(path) => (path, ": can't be read.")
    :not_understood(path) => (path, ": not understood.")
    :cannot_save(path) => (path, ": can't be saved.")
  }

  unicode.truncate_start(printf.replace_control_chars(path.display()) + reason, columns)
}

fn describe(night: Night, record: Score) -> Text {
  if night.is_family_night() {
    "{record.stars} stars in {record.seconds}s"
  } else {
    "{record.seconds}s"
  }
}
