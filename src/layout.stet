// The text of a book's file, for claims to use. None of this is built.
import ./book { Delivery, Dismissal, Entry, Line }
import ./cell { Cell }

pub spec fn text_of(lines: [Line]) -> [u8] { lines.flat_map(line_text) }

pub spec fn line_text(line: Line) -> [u8] { line.indent + entry_text(line.entry) + line.comment }

pub spec fn entry_text(entry: Entry) -> [u8] {
  match entry {
    :verbatim(text) => text
    :delivery(delivery) => delivery_text(delivery)
    :dismissal(dismissal) => dismissal_text(dismissal)
    :tally(tally) => tally.label + cell_text(tally.figure)
  }
}

pub spec fn delivery_text(delivery: Delivery) -> [u8] {
  cell_text(delivery.ball)
    + cell_text(delivery.batter)
    + cell_text(delivery.result)
    + cell_text(delivery.score)
}

pub spec fn dismissal_text(dismissal: Dismissal) -> [u8] {
  dismissal.label + cell_text(dismissal.batter) + dismissal.how
}

pub spec fn cell_text(cell: Cell) -> [u8] {
  if cell.is_certain { cell.text + "!" + cell.gap } else { cell.text + cell.gap }
}
