// Takes the delivery that the scorer means out of a book, with any out line that belongs to it.
import ./book { Book, Delivery, Line, Problem }
import ./cell { Cell }
import ./columns
import ./laws
import ./out_lines
import ./places { Place }

// What a removal did. `index` is where the delivery was, and `result` is as it was typed. `deleted`
// has its line and then any out lines, and `kept` has the old index of each line that's left.
pub data Removed { index: Size, result: Text, deleted: List<Line>, kept: List<Size> }

pub fn remove(edit scorebook: Book, place: Place) -> Removed {
  spec before = old scorebook.lines
  claim if succeeds {
    result.describes(before, place) and scorebook.lines == laws.without(before, result.index)
  }

  claim every at in 0..before.size {
    if applies_to(place, before, at) { succeeds }
  }

  claim if (old scorebook).is_well_formed() { scorebook.is_well_formed() }

  lines = scorebook.lines
  index = places.find(lines, place)
  :delivery(delivery) = lines[index].entry else panic("find returns a delivery")

  var kept = List<Size>(), deleted = List<Line>()
  var next_deleted: Size? = index
  for at, line in lines {
    invariant kept == laws.staying(lines, index, at)
    invariant deleted == laws.going(lines, index, at)
    invariant if next_deleted is some(next) { at <= next and laws.belongs_to(lines, next, index) }
    invariant every later in at..(next_deleted else lines.size) {
      not laws.belongs_to(lines, later, index)
    }

    invariant every above in 0..at {
      not (laws.belongs_to(lines, above, index) and laws.has_certain(lines[above]))
    }

    if at == next_deleted {
      check_nothing_is_certain(line, at + 1)
      deleted.push(line)

      // A second out line goes too. If it stayed, it would pass to the delivery above.
      next_deleted = out_lines.find(lines, at).map(((found, _)) => found)
    } else {
      kept.push(at)
    }
  }

  result = delivery.result.text
  scorebook.lines = kept.map(at => lines[at])
  proof book.stays_well_formed_without(old scorebook, scorebook, kept)
  Removed { index, result, deleted, kept }
}

// What the scorer marked as certain is never overwritten, so it isn't deleted either.
fn check_nothing_is_certain(line: Line, line_number: Int) {
  match line.entry {
    :delivery(Delivery { ball, batter, result, score, .. }) => {
      check_not_certain(ball, columns.ball, line_number)
      check_not_certain(batter, columns.batter, line_number)
      check_not_certain(result, columns.result, line_number)
      check_not_certain(score, columns.score, line_number)
    }
    :dismissal(dismissal) =>
      check_not_certain(dismissal.batter, columns.dismissed_batter, line_number)
    :tally(_) | :verbatim(_) => panic("only deliveries and out lines are removed")
  }
}

fn check_not_certain(cell: Cell, column: Str, line_number: Int) {
  if cell.is_certain {
    fail Problem {
      line_number,
      message: "the {column} {cell.marked()} is marked as certain; take off its ! to remove the ball",
    }
  }
}

// Whether the line at this index is the one delivery that's meant, and nothing of its is certain.
pub spec fn applies_to(place: Place, lines: [Line], index: Int) -> Bool {
  places.names_only(place, lines, index) and every at, line in lines {
    not (laws.belongs_to(lines, at, index) and laws.has_certain(line))
  }
}

// Whether this is a true account of removing the delivery that's meant from these lines.
pub spec fn Removed.describes(self, lines: [Line], place: Place) -> Bool {
  applies_to(place, lines, @index)
    and lines[@index].entry is :delivery(delivery)
    and @result == delivery.result.text
    and @deleted == laws.going(lines, @index, lines.size)
    and @kept == laws.staying(lines, @index, lines.size)
}
