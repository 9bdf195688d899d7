// Finds the delivery that the scorer means, and replaces its result.
import ./book { Book, Delivery, Line, Problem }
import ./cell { Cell }
import ./outcome { Outcome }

const line_prefix = "line:"

// A ball's number as the book has it now, or a line's number, counted from 1.
pub type Place = ball(Text) | line(Int)

// `outcome` is what the text of `result` means.
pub data Correction { place: Place, result: Cell, outcome: Outcome }

// What a correction did. `before` and `after` are the results as they're typed.
pub data Corrected { index: Size, before: Text, after: Text }

pub fn Correction.new(place: Str, typed_result: Str) -> Correction {
  result = Cell(typed_result)
  Correction { place: parse_place(place), result, outcome: book.parse_result(result) }
}

fn parse_place(typed: Str) -> Place {
  digits = typed.strip_prefix(line_prefix) else return :ball(typed)
  :line(digits.to_int() else fail Problem { message: "\"{digits}\" isn't a line's number" })
}

pub fn Correction.apply(self, edit scorebook: Book) -> Corrected {
  claim if succeeds {
    result.index < scorebook.lines.size
      and is_at(@place, result.index, scorebook.lines[result.index])
  }

  index = find(scorebook.lines, @place)
  :delivery(delivery) = edit scorebook.lines[index].entry else panic("find returns a delivery")
  before = delivery.result.marked()
  if delivery.result.is_certain {
    fail Problem {
      line_number: index + 1,
      message: "the result {before} is marked as certain; remove its ! to correct it",
    }
  }

  delivery.result.rewrite(@result.text, @result.is_certain)
  delivery.outcome = @outcome
  Corrected { index, before, after: @result.marked() }
}

// Refuses to guess when several deliveries share a number, as a wide and the ball after it do.
fn find(lines: [Line], place: Place) -> Size {
  claim if succeeds { result < lines.size and is_at(place, result, lines[result]) }

  var found = List<Size>()
  for index, line in lines {
    if is_at(place, index, line) { found.push(index) }
  }

  if found is [index] { return index }
  message = match place {
    :line(number) => "there's no delivery on line {number}"
    :ball(ball) if found.is_empty() => "there's no ball {ball}"
    :ball(ball) => {
      choices = found.map(index => "{line_prefix}{index + 1}").join(" or ")
      "more than one delivery is numbered {ball}; name {choices} instead"
    }
  }

  fail Problem { message }
}

fn is_at(place: Place, index: Size, line: Line) -> Bool {
  :delivery(delivery) = line.entry else return false
  match place {
    :ball(ball) => delivery.ball.text == ball
    :line(number) => number == index + 1
  }
}
