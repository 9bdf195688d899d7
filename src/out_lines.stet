// Pairs each out line with its delivery, and refuses one that doesn't fit.
import ./book { Delivery, Dismissal, Line, Problem }
import ./laws

// Refuses an out line below these lines, unless it's the first for a delivery that has a wicket.
pub fn check_has_wicket(above: [Line]) {
  claim succeeds
    == (above.find_last_where(laws.is_delivery_or_out_line) is some(at)
      and laws.takes_wicket(above[at]))

  message = if above.last_where(is_delivery_or_out_line) is not some(line) {
    "an out line needs a delivery above it"
  } else if line.entry is not :delivery(delivery) {
    "a second out line for one delivery"
  } else if delivery.outcome.wicket() is none {
    "an out line for a delivery that has no wicket"
  } else {
    return
  }

  fail Problem { line_number: above.size + 1, message }
}

// Refuses the out line of the delivery at this index, if the batter who was seen dismissed can't
// fit with the one who was seen to face the ball.
pub fn check_names_fit(lines: [Line], index: Size) {
  require index < lines.size
  claim fails
    == laws.clashes(lines[index], laws.outcome_on(lines[index]), laws.seen_out(lines[index + 1..]))

  proof seen_out_is_on_the_next(lines[index + 1..])
  :delivery(Delivery { batter: faced, outcome, .. }) = lines[index].entry else return
  wicket = outcome.wicket() else return
  (at, Dismissal { batter, .. }) = find(lines, index) else return
  if faced.is_certain and batter.is_certain and (faced.text == batter.text) != wicket.is_striker {
    message = "you saw {faced.text} face the ball, so {batter.text} can't be out by its "
      + if wicket.is_striker { "W" } else { "Wn" }
    fail Problem { line_number: at + 1, message }
  }
}

// The out line of the delivery at this index, with its own index. Given an out line's index, it
// finds any further one for the same delivery.
pub fn find(lines: [Line], index: Size) -> (Size, Dismissal)? {
  at = index + 1 + try lines[index + 1..].find_where(is_delivery_or_out_line)
  :dismissal(dismissal) = lines[at].entry else return none
  (at, dismissal)
}

// The certain name on the out line of the delivery at this index, if it has a wicket.
pub fn seen_out(lines: [Line], index: Size) -> Text? {
  require index < lines.size
  claim if laws.takes_wicket(lines[index]) {
    result == laws.seen_out(lines[index + 1..])
  } else {
    result is none
  }

  proof seen_out_is_on_the_next(lines[index + 1..])
  :delivery(delivery) = lines[index].entry else return none
  if delivery.outcome.wicket() is none { return none }
  (_, Dismissal { batter, .. }) = try find(lines, index)
  if batter.is_certain { batter.text } else { none }
}

fn is_delivery_or_out_line(line: Line) -> Bool { line.entry is :delivery(_) | :dismissal(_) }

pub proof fn seen_out_is_on_the_next(below: [Line]) {
  claim laws.seen_out(below)
    == if below.find_where(laws.is_delivery_or_out_line) is some(at) {
      laws.seen_on(below[at])
    } else {
      none
    }

  if below.size > 0 { seen_out_is_on_the_next(below[1..]) }
}

// Only the kinds of the lines and the certain names on out lines have a say in `seen_out`.
pub proof fn same_seen_out(left: [Line], right: [Line], from: Int) {
  require 0 <= from <= left.size == right.size
  require every at, line in left {
    laws.is_delivery_or_out_line(line) == laws.is_delivery_or_out_line(right[at])
      and laws.seen_on(line) == laws.seen_on(right[at])
  }

  decreases left.size - from
  claim laws.seen_out(left[from..]) == laws.seen_out(right[from..])

  if from < left.size { same_seen_out(left, right, from + 1) }
}
