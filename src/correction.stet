// Replaces the result of the delivery that the scorer means.
import ./book { Book, Delivery, Line, Problem }
import ./cell { Cell, keeps_gap }
import ./laws
import ./layout { cell_text }
import ./out_lines
import ./outcome { Outcome }
import ./places { Place }
import ./replay { keeps_certain }

pub type Correction {
  pub readonly place: Place,
  pub readonly result: Cell,
  pub readonly outcome: Outcome,
}
  claim book.means(@result, @outcome)

// What a correction did. `before` and `after` are the results as they're typed.
pub data Corrected { index: Size, before: Text, after: Text }

pub fn Correction.new(place: Str, typed_result: Str) -> Correction {
  // It has the result that was typed, with its mark, and the place that was named.
  claim if succeeds { cell_text(result.result) == typed_result }
  claim if succeeds and not place.starts_with("line:") {
    result.place is :ball(ball) and ball == place
  }

  claim every number: Size {
    if succeeds and place == "line:" + signed_decimal(number) { result.place == :line(number) }
  }

  result = Cell(typed_result)
  Correction { place: places.parse(place), result, outcome: book.parse_result(result) }
}

pub fn Correction.apply(self, edit scorebook: Book) -> Corrected {
  claim if succeeds { @applies_to(old scorebook.lines, result.index) }
  claim every at in 0..(old scorebook.lines).size {
    if @applies_to(old scorebook.lines, at) { succeeds }
  }

  claim if (old scorebook).is_well_formed() { scorebook.is_well_formed() } by {
    book.stays_well_formed(old scorebook, scorebook)
  }

  index = places.find(scorebook.lines, @place)
  :delivery(delivery) = edit scorebook.lines[index].entry else panic("find returns a delivery")
  before = delivery.result.marked()
  if delivery.result.is_certain {
    fail Problem {
      line_number: index + 1,
      message: "the result {before} is marked as certain; remove its ! to correct it",
    }
  }

  delivery.replace_result(@result, @outcome)
  Corrected { index, before, after: @result.marked() }
}

// Whether the line at this index is the one delivery that's meant, and its result isn't certain.
pub spec fn Correction.applies_to(self, lines: [Line], index: Int) -> Bool {
  places.names_only(@place, lines, index)
    and lines[index].entry is :delivery(delivery)
    and not delivery.result.is_certain
}

// Whether `after` has the correction's result in place of one that wasn't certain, and still has
// the layout, the comment and all that was certain in `before`.
pub spec fn is_corrected(before: Line, after: Line, correction: Correction) -> Bool {
  after.indent == before.indent
    and after.comment == before.comment
    and before.entry is :delivery(was)
    and after.entry is :delivery(now)
    and not was.result.is_certain
    and now.result.text == correction.result.text
    and now.result.is_certain == correction.result.is_certain
    and keeps_gap(was.result, now.result)
    and now.outcome == correction.outcome
    and keeps_certain(was.ball, now.ball)
    and keeps_certain(was.batter, now.batter)
    and keeps_certain(was.score, now.score)
}

// A correction can't change which delivery an out line belongs to, or any name.
pub proof fn only_results_differ(before: [Line], after: [Line]) {
  require before.size == after.size
  require every at, line in before {
    line == after[at]
      or (line.entry is :delivery(was)
        and after[at].entry is :delivery(now)
        and now.batter == was.batter)
  }

  claim laws.has_misfit(before, after.map(laws.outcome_on))
    == laws.has_misfit(after, after.map(laws.outcome_on))

  prove every at in 0..=before.size {
    laws.seen_out(before[at..]) == laws.seen_out(after[at..])
      and before[..at].find_last_where(laws.is_delivery_or_out_line)
        == after[..at].find_last_where(laws.is_delivery_or_out_line)
  } by {
    out_lines.same_seen_out(before, after, at)
  }
}
