// Pairs each out line with its delivery, and refuses one that doesn't fit.
import ./book { Line, Problem }

// Refuses an out line below these lines, unless it's the first for a delivery that has a wicket.
pub fn check_has_wicket(above: [Line]) {
  message = if above.last_where(is_delivery_or_out_line) is not some(line) {
    "an out line needs a delivery above it"
  } else if line.entry is not :delivery(delivery) {
    "a second out line for one delivery"
  } else if delivery.outcome.wicket() is none {
    "an out line for a delivery that has no wicket"
  } else {
    return
  }

  fail Problem { line_number: above.size + 1, message }
}

fn is_delivery_or_out_line(line: Line) -> Bool { line.entry is :delivery(_) | :dismissal(_) }
