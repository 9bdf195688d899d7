// Takes the delivery that the scorer means out of a book, with any out line that belongs to it.
import ./book { Book, Delivery, Line, Problem }
import ./cell { Cell }
import ./places { Place }

// What a removal did. `index` is where the delivery was, and `result` is as it was typed. `kept`
// has the old index of each line that's left.
pub data Removed { index: Size, result: Text, had_out_line: Bool, kept: List<Size> }

pub fn remove(edit scorebook: Book, place: Place) -> Removed {
  lines = scorebook.lines
  index = places.find(lines, place)
  :delivery(delivery) = lines[index].entry else panic("find returns a delivery")

  // A second out line goes too. If it stayed, it would pass to the delivery above.
  var kept = List<Size>(), is_in_delivery = false
  for at, line in lines {
    if line.entry is :delivery(_) { is_in_delivery = at == index }
    if is_in_delivery and line.entry is :delivery(_) | :dismissal(_) {
      check_nothing_is_certain(line, at + 1)
    } else {
      kept.push(at)
    }
  }

  had_out_line = kept.size < lines.size - 1
  result = delivery.result.text
  scorebook.lines = kept.map(at => lines[at])
  Removed { index, result, had_out_line, kept }
}

// What the scorer marked as certain is never overwritten, so it isn't deleted either.
fn check_nothing_is_certain(line: Line, line_number: Int) {
  match line.entry {
    :delivery(Delivery { ball, batter, result, score, .. }) => {
      check_not_certain(ball, "ball", line_number)
      check_not_certain(batter, "batter", line_number)
      check_not_certain(result, "result", line_number)
      check_not_certain(score, "score", line_number)
    }
    :dismissal(dismissal) => check_not_certain(dismissal.batter, "dismissed batter", line_number)
    :tally(_) | :verbatim(_) => panic("only deliveries and out lines are removed")
  }
}

fn check_not_certain(cell: Cell, column: Str, line_number: Int) {
  if cell.is_certain {
    fail Problem {
      line_number,
      message: "the {column} {cell.marked()} is marked as certain; take off its ! to remove the ball",
    }
  }
}
