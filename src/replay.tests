import ./book as books
import ./helpers { refusal_of, short_book, shorten }

const order = "batters: Asha, Ben, Cal, Dev\n"

fn replay_lines(lines: [Str]) -> Replay { replay(books.parse(order + lines.join("\n"))) }

fn Replay.lines(self) -> List<Text> {
  typed = @book.typed()
  typed.lines()[1..].map(line => copy line)
}

fn Replay.contradictions(self) -> List<Text> {
  @differences.join([])
    .filter(each => each.is_certain)
    .map(each => "{each.typed} v {each.replayed}")
}

test "derived cells are rewritten around the comments" {
  replayed = replay_lines([
    "0.1  Asha  1   2/0  # pushed to cover",
    "# drinks",
    "0.2  Asha  wd  2/0",
    "?    ?     W   ?    # bowled",
  ])
  expect replayed.lines() == [
    "0.1  Asha  1   1/0  # pushed to cover",
    "# drinks",
    "0.2  Ben   wd  2/0",
    "0.2  Ben   W   2/1  # bowled",
  ]
  expect replayed.contradictions() == []
}

test "indents, tabs and line endings are kept" {
  typed = "\u{feff} batters: Asha, Ben\r\n\t?\t? \t1\t?\r\n  # tea\n  ?  ?  4 ? \r\n \t= total\t?"
  expect replay(books.parse(typed)).book.typed()
    == "\u{feff} batters: Asha, Ben\r\n\t0.1\tAsha \t1\t1/0\r\n  # tea\n  0.2 Ben 4 5/0 \r\n"
      + " \t= total\t5/0"
}

test "names that look like other parts of a line are read back" {
  name = each("A 1", "1 1/0", "= total", "batters: B", "? ?", "0.1", "\u{feff}", "Zoë\u{a0}")
  once = replay(books.parse("batters: {name}, Ben\n? ?\t2 ?\n= {name} ?")).book
  expect once.typed() == "batters: {name}, Ben\n0.1 {name}\t2 2/0\n= {name} 2"
  twice = replay(books.parse(once.typed()))
  expect twice.book == once and twice.differences == [[], [], []]
}

test "the replay takes its batter from an observation" {
  replayed = replay_lines(["0.1 Asha 1 ?", "0.2 Asha! 4 ?", "0.3 ? 1 ?", "0.4 Ben! 2 ?"])
  expect replayed.lines()
    == ["0.1 Asha 1 1/0", "0.2 Asha! 4 5/0", "0.3 Asha 1 6/0", "0.4 Ben! 2 8/0"]
  expect replayed.contradictions() == ["Asha v Ben"]
  expect (replayed.innings.runs_of("Asha"), replayed.innings.runs_of("Ben")) == (6, 2)
}

test "a batter who was seen bats on, though the replay had him out" {
  replayed = replay_lines(["? ? 1 ?", "? ? W ?", "? ? 1 ?", "? Ben! 1 ?", "? ? . ?"])
  expect replayed.lines()[3..] == ["0.4 Ben! 1 3/1", "0.5 Cal . 3/1"]
  expect replayed.contradictions() == ["Ben v Asha"]
}

test "a certain score, or a ball that moves no over's end, is kept and doesn't steer the replay" {
  replayed = replay_lines(["0.1 Asha wd 2/0!", "0.2! Asha 4 6/0", "0.3 Asha . 6/0"])
  expect replayed.lines() == ["0.1 Asha wd 2/0!", "0.2! Asha 4 5/0", "0.2 Asha . 5/0"]
  expect replayed.contradictions() == ["2/0 v 1/0", "0.2 v 0.1"]
}

// Replays some dots and then these lines, and returns what the lines became.
fn after_dots(dots: Size, short_lines: Str) -> Text {
  shorten(replay(short_book(". / ".repeat(dots) + short_lines)).lines()[dots..])
}

test "the next over's first number ends an over, once that has had a legal ball" {
  expect after_dots(1, "1.1! ? . / 2.1! ? 5p / ? ? .") == "1.1! Ben . / 2.1! Asha 5p / 2.1 Asha ."
  expect after_dots(0, "? ? wd / 1.1! ? . / ? ? .") == "0.1 Asha wd / 1.1! Asha . / 0.2 Asha ."
  expect after_dots(6, "2.1! ? . / ? ? .") == "2.1! Ben . / 1.2 Ben ."
  expect after_dots(5, "1.1! ? wd / 1.1! ? .") == "1.1! Ben wd / 1.1! Ben ."
  expect after_dots(6, "0.7! ? wd / 1.1! ? .") == "0.7! Asha wd / 1.1! Ben ."
}

test "one past an over's final ball gives it one more, if there's been no legal ball since" {
  expect after_dots(6, "0.7! ? . / 0.8! ? . / ? ? .") == "0.7! Asha . / 0.8! Asha . / 1.1 Ben ."
  expect after_dots(6, "? ? wd / 0.7! ? . / ? ? .") == "1.1 Ben wd / 0.7! Asha . / 1.1 Ben ."
  expect after_dots(3, "1.1! ? wd / 0.4! ? . / ? ? .") == "1.1! Ben wd / 0.4! Asha . / 1.1 Ben ."
  expect after_dots(6, "0.8! ? . / ? ? .") == "0.8! Ben . / 1.2 Ben ."
  expect after_dots(7, "0.7! ? . / ? ? .") == "0.7! Ben . / 1.3 Ben ."
}

test "a number that isn't certain moves nothing" {
  expect after_dots(5, "1.1 ? . / 0.7 ? .") == "0.6 Asha . / 1.1 Ben ."
}

test "the end of the over is settled before a batter who was seen trades places" {
  expect replay_lines(["? ? . ?", "1.1! Ben! . ?"]).contradictions() == ["1.1 v 0.2"]
  expect replay_lines(["? ? . ?", "1.1! Asha! . ?"]).contradictions() == ["1.1 v 0.2", "Asha v Ben"]
  expect replay_lines(["? ? . ?", "1.1! ? W ?", "out: Ben!"]).contradictions() == ["1.1 v 0.2"]
}

test "what's certain on a line between balls is kept, and the batter who was seen retires" {
  replayed = replay_lines(["0.2! Ben! 5p+R! 0/0! # sent off", "? ? 1 ?", "? ? . ?"])
  expect replayed.lines() == ["0.2! Ben! 5p+R! 0/0! # sent off", "0.1 Cal 1 6/0", "0.2 Asha . 6/0"]
  expect replayed.contradictions() == ["0.2 v 0.1", "Ben v Asha", "0/0 v 5/0"]
}

test "totals are those at their place in the innings" {
  replayed = replay_lines([
    "? ? nb+1 ?",
    "= Asha 2  # at drinks",
    "= Ben 4!",
    "? ? 4 ?",
    "= Ben 4!",
    "= Dev ?",
    "= Extras ?",
    "= total 7/0",
  ])
  expect replayed.lines()[1..3] == ["= Asha 1  # at drinks", "= Ben 4!"]
  expect replayed.lines()[4..] == ["= Ben 4!", "= Dev 0", "= Extras 1", "= total 6/0"]
  expect replayed.contradictions() == ["4 v 0"]
}

test "nobody bats once the side is all out" {
  expect replay_lines(["? ? W ?", "? ? W ?", "? ? W ?", "# tea"]).innings.score() == "0/3"
  expect replay_lines(["? ? W ?", "? ? W ?", "? ? W ?", "? Ben! 1 ?"]) fails Problem {
    line_number: some(5),
    ..,
  }
}

test "nothing happens between balls once the side is all out" {
  last = "? ? {each("5p", "R", "Rn")} ?"
  expect replay_lines(["? ? W ?", "? ? W ?", "? ? W ?", last]) fails Problem {
    line_number: some(5),
    ..,
  }
}

test "an out line names the striker for W, and the other batter for Wn" {
  replayed = replay_lines([
    "? ? 1+W ?",
    "out: ?     , run out  # by a yard",
    "? ? Wn ?",
    "# drinks",
    "= total ?",
    "out:\tAsha\t# backing up",
  ])
  expect replayed.lines()[1] == "out: Asha  , run out  # by a yard"
  expect replayed.lines()[5] == "out:\tCal\t# backing up"
}

fn refusal(lines: [Str]) -> Text { refusal_of(() => replay_lines(lines)) }

test "an out line has to be the only one for a delivery that has a wicket" {
  out = each("out: ?", "out: Asha!, b Jones")
  between = each("", "# drinks", "= total ?")
  expect refusal([between, out, "? ? W ?"]) == "3: an out line needs a delivery above it"
  expect refusal(["? ? W ?", out, between, out]) == "5: a second out line for one delivery"

  result = each(".", "R", "1+Rn", "5p")
  expect refusal(["? ? W ?", "? ? {result} ?", between, out])
    == "5: an out line for a delivery that has no wicket"
}

test "the last wicket can have an out line" {
  expect replay_lines(["? ? W ?", "? ? W ?", "? ? W ?", "out: ?"]).lines()[3] == "out: Dev"
}

test "a batter who was seen dismissed trades places with whoever would have been" {
  (result, seen, faced, next, contradictions) = each(
    ("2+W", "Asha", "Asha", "Cal", ""),
    ("2+W", "Ben", "Ben", "Cal", "Ben v Asha"),
    ("2+W", "Cal", "Cal", "Asha", "Cal v Asha"),
    ("2+Wn", "Ben", "Asha", "Asha", ""),
    ("2+Wn", "Asha", "Ben", "Ben", "Asha v Ben"),
    ("1+Wn", "Cal", "Asha", "Ben", "Cal v Ben"),
  )
  replayed = replay_lines(["? ? {result} ?", "= {faced} ?", "out: {seen}!", "? ? . ?"])
  runs = result[..1]
  expect replayed.lines() == [
    "0.1 {faced} {result} {runs}/1",
    "= {faced} {runs}",
    "out: {seen}!",
    "0.2 {next} . {runs}/1",
  ]
  expect replayed.contradictions().join("") == contradictions
}

test "a batter who was seen on the ball has the strike before the out line's trade" {
  expect replay_lines(["? Ben! W ?", "out: Ben!"]).contradictions() == ["Ben v Asha"]
  expect replay_lines(["? Ben! Wn ?", "out: Asha!"]).contradictions() == ["Ben v Asha"]
  expect replay_lines(["? Ben! Wn ?", "out: Dev!"]).contradictions() == ["Ben v Asha", "Dev v Asha"]
}

test "two certain names have to fit the wicket" {
  expect refusal(["? Asha! W ?", "# drinks", "out: Ben!"])
    == "4: you saw Asha face the ball, so Ben can't be out by its W"
  expect refusal(["? Ben! 1+wn ?", "out: Ben!"])
    == "3: you saw Ben face the ball, so Ben can't be out by its Wn"
  expect refusal(["? Asha W ?", "out: Ben!"]) == "accepted"
  expect refusal(["? Ben! Wn ?", "out: Ben"]) == "accepted"
}
