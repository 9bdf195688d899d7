import ./helpers { spell_refusal }

const original = """
  batters: Asha, Ben, Cal, Dev
  0.1 Asha W  0/1
  out: Asha!, b Jones
  0.2 Cal  WD 1/1 # down the leg side
  0.2 Cal  5p 6/1
  0.2 Cal  W  6/2
  # a long wait for the umpire

  = total 6/2!
  OUT: Cal, lbw b Jones # plumb
  0.3 Dev  4  10/2

  """

// Returns the text that's left, or the line at which the removal was refused and why.
fn attempt(typed: Str, place: Str) -> Text {
  var scorebook = book.parse(typed)
  _ = remove(edit scorebook, places.parse(place)) catch problem { return spell_refusal(problem) }
  scorebook.typed()
}

test "a removal takes only the delivery's line, with its comment" {
  (place, line) = each(
    ("line:4", "0.2 Cal  WD 1/1 # down the leg side\n"),
    ("line:5", "0.2 Cal  5p 6/1\n"),
    ("0.3", "0.3 Dev  4  10/2\n"),
  )
  expect attempt(original, place) == original.replace(line, "")
}

test "an out line is removed with its delivery, and what's between them stays" {
  expect attempt(original, "line:6")
    == original.replace("0.2 Cal  W  6/2\n", "").replace("OUT: Cal, lbw b Jones # plumb\n", "")
}

test "an out line that doesn't fit is removed too, and never passes to the delivery above" {
  above = "batters: A, B, C\n0.1 A W 0/1\n"
  expect attempt(above + "0.2 C . 0/1\nout: C\n", "0.2") == above
  expect attempt(above + "0.2 C W 0/2\nout: C\n# again\nout: C\n", "0.2") == above + "# again\n"
}

test "the lines that a removal leaves keep their endings" {
  typed = "\u{feff}batters: A, B\r\n0.1 A 1 1/0\n\t0.2 B 1 2/0 \r\n0.3 A 1 3/0"
  (place, line) =
    each(("0.1", "0.1 A 1 1/0\n"), ("0.2", "\t0.2 B 1 2/0 \r\n"), ("0.3", "0.3 A 1 3/0"))
  expect attempt(typed, place) == typed.replace(line, "")
}

test "nothing that's certain is removed" {
  (lines, refusal) = each(
    ("0.1! A W 0/1", "2: the ball 0.1!"),
    ("0.1 A! W 0/1", "2: the batter A!"),
    ("0.1 A W! 0/1", "2: the result W!"),
    ("0.1 A W 0/1!", "2: the score 0/1!"),
    ("0.1 A W 0/1\nout: A!", "3: the dismissed batter A!"),
    ("0.1 A W 0/1\nout: A\nout: B!", "4: the dismissed batter B!"),
  )
  expect attempt("batters: A, B\n{lines}", "0.1")
    == "{refusal} is marked as certain; take off its ! to remove the ball"
}

test "a removal has to name exactly one delivery" {
  expect attempt(original, "0.2")
    == "0: more than one delivery is numbered 0.2; name line:4 or line:5 or line:6 instead"
  expect attempt(original, "0.4") == "0: there's no ball 0.4"
  number = each(0, 1, 3, 7, 8, 9, 12)
  expect attempt(original, "line:{number}") == "0: there's no delivery on line {number}"
}
