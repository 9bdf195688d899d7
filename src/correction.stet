// Finds the delivery that the scorer means, and replaces its result.
import ./book { Book, Delivery, Line, Problem }
import ./cell { Cell }
import ./layout { cell_text }
import ./outcome { Outcome }

const line_prefix = "line:"

// A ball's number as the book has it now, or a line's number, counted from 1.
pub type Place = ball(Text) | line(Int)

pub type Correction {
  pub readonly place: Place,
  pub readonly result: Cell,
  pub readonly outcome: Outcome,
}
  claim book.means(@result, @outcome)

// What a correction did. `before` and `after` are the results as they're typed.
pub data Corrected { index: Size, before: Text, after: Text }

pub fn Correction.new(place: Str, typed_result: Str) -> Correction {
  // It has the result that was typed, with its mark, and the place that was named.
  claim if succeeds { cell_text(result.result) == typed_result }
  claim if succeeds and not place.starts_with("line:") {
    result.place is :ball(ball) and ball == place
  }

  claim every number: Size {
    if succeeds and place == "line:" + signed_decimal(number) { result.place == :line(number) }
  }

  result = Cell(typed_result)
  Correction { place: parse_place(place), result, outcome: book.parse_result(result) }
}

fn parse_place(typed: Str) -> Place {
  digits = typed.strip_prefix(line_prefix) else return :ball(typed)
  :line(digits.to_int() else fail Problem { message: "\"{digits}\" isn't a line's number" })
}

pub fn Correction.apply(self, edit scorebook: Book) -> Corrected {
  claim if succeeds { @applies_to(old scorebook.lines, result.index) }
  claim every at in 0..(old scorebook.lines).size {
    if @applies_to(old scorebook.lines, at) { succeeds }
  }

  claim if (old scorebook).is_well_formed() { scorebook.is_well_formed() } by {
    book.stays_well_formed(old scorebook, scorebook)
  }

  index = find(scorebook.lines, @place)
  :delivery(delivery) = edit scorebook.lines[index].entry else panic("find returns a delivery")
  before = delivery.result.marked()
  if delivery.result.is_certain {
    fail Problem {
      line_number: index + 1,
      message: "the result {before} is marked as certain; remove its ! to correct it",
    }
  }

  delivery.replace_result(@result, @outcome)
  Corrected { index, before, after: @result.marked() }
}

// Refuses to guess when several deliveries share a number, as a wide and the ball after it do.
fn find(lines: [Line], place: Place) -> Size {
  claim if succeeds { names_only(place, lines, result) }
  claim every at in 0..lines.size {
    if names_only(place, lines, at) { succeeds }
  }

  var found = List<Size>()
  for index, line in lines {
    invariant every at in 0..lines.size {
      if names_only(place, lines, at) {
        found == if at < index { [at] } else { [] }
      }
    }

    if is_at(place, index, line) { found.push(index) }
  }

  if found is [index] { return index }
  message = match place {
    :line(number) => "there's no delivery on line {number}"
    :ball(ball) if found.is_empty() => "there's no ball {ball}"
    :ball(ball) => {
      choices = found.map(index => "{line_prefix}{index + 1}").join(" or ")
      "more than one delivery is numbered {ball}; name {choices} instead"
    }
  }

  fail Problem { message }
}

fn is_at(place: Place, index: Size, line: Line) -> Bool {
  :delivery(delivery) = line.entry else return false
  match place {
    :ball(ball) => delivery.ball.text == ball
    :line(number) => number == index + 1
  }
}

// Whether the line at this index is the one delivery that's meant, and its result isn't certain.
pub spec fn Correction.applies_to(self, lines: [Line], index: Int) -> Bool {
  names_only(@place, lines, index)
    and lines[index].entry is :delivery(delivery)
    and not delivery.result.is_certain
}

spec fn names_only(place: Place, lines: [Line], index: Int) -> Bool {
  0 <= index < lines.size and match place {
    :line(number) => number == index + 1 and lines[index].entry is :delivery(_)
    :ball(ball) => every at, line in lines {
      (line.entry is :delivery(delivery) and delivery.ball.text == ball) == (at == index)
    }
  }
}
