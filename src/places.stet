// Finds the delivery that the scorer means.
import ./book { Line, Problem }

const line_prefix = "line:"

// A ball's number as the book has it now, or a line's number, counted from 1.
pub type Place = ball(Text) | line(Int)

pub fn parse(typed: Str) -> Place {
  claim if not typed.starts_with("line:") { succeeds and result is :ball(ball) and ball == typed }
  claim every number: Size {
    if typed == "line:" + signed_decimal(number) { succeeds and result == :line(number) }
  }

  digits = typed.strip_prefix(line_prefix) else return :ball(typed)
  :line(digits.to_int() else fail Problem { message: "\"{digits}\" isn't a line's number" })
}

// Refuses to guess when several deliveries share a number, as a wide and the ball after it do.
pub fn find(lines: [Line], place: Place) -> Size {
  claim if succeeds { names_only(place, lines, result) }
  claim every at in 0..lines.size {
    if names_only(place, lines, at) { succeeds }
  }

  var found = List<Size>()
  for index, line in lines {
    invariant every at in 0..lines.size {
      if names_only(place, lines, at) {
        found == if at < index { [at] } else { [] }
      }
    }

    if is_at(place, index, line) { found.push(index) }
  }

  if found is [index] { return index }
  message = match place {
    :line(number) => "there's no delivery on line {number}"
    :ball(ball) if found.is_empty() => "there's no ball {ball}"
    :ball(ball) => {
      choices = found.map(index => "{line_prefix}{index + 1}").join(" or ")
      "more than one delivery is numbered {ball}; name {choices} instead"
    }
  }

  fail Problem { message }
}

fn is_at(place: Place, index: Size, line: Line) -> Bool {
  :delivery(delivery) = line.entry else return false
  match place {
    :ball(ball) => delivery.ball.text == ball
    :line(number) => number == index + 1
  }
}

pub spec fn names_only(place: Place, lines: [Line], index: Int) -> Bool {
  0 <= index < lines.size and match place {
    :line(number) => number == index + 1 and lines[index].entry is :delivery(_)
    :ball(ball) => every at, line in lines {
      (line.entry is :delivery(delivery) and delivery.ball.text == ball) == (at == index)
    }
  }
}
