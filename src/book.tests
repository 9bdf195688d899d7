import ./helpers { refusal_of }

const untidy = "\u{feff}# Away, 12 June\r\n\r\n Batters: J Smith ,Zoë # won the toss\r\n"
  + "0.1\tJ Smith!\t4\t4/0#four # and more!\r\n   ? ? WD! ?  \n  \n=J Smith  4! \n"
  + " OUT:\tZoë! , c  Patel, b Jones! #a skier\r\nout:?\n0.2!  Zoë  .  5/0!  # no break"

fn refusal(text: Str) -> Text { refusal_of(() => parse(text)) }

test "a book is written back exactly as it was typed" { expect parse(untidy).typed() == untidy }

test "a delivery's columns and marks are read as they were typed" {
  book = parse(untidy)
  expect book.order == ["J Smith", "Zoë"]
  :delivery(delivery) = book.lines[3].entry else panic("the fourth line is a delivery")
  expect (delivery.ball.text, delivery.ball.is_certain) == ("0.1", false)
  expect (delivery.batter.text, delivery.batter.is_certain) == ("J Smith", true)
  expect delivery.outcome == Outcome { off_bat: 4 }
  expect delivery.score.text == "4/0"
  expect book.lines[3].comment == "#four # and more!\r\n"
}

test "an out line is read as a name, its mark and how the batter was out" {
  (line, name, is_certain, how) = each(
    ("out: A", "A", false, ""),
    ("Out:?,", "?", false, ","),
    ("out:  J Smith! # a skier, b Jones", "J Smith", true, ""),
    ("out: A! , run out (B, C)! # 2, 3", "A", true, ", run out (B, C)! "),
  )
  :dismissal(dismissal) = parse("batters: A, J Smith\n{line}\n").lines[1].entry
    else panic("the second line is an out line")
  expect (dismissal.batter.text, dismissal.batter.is_certain) == (name, is_certain)
  expect dismissal.how == how
}

test "a damaged book is either refused or kept exactly" (position: u16, inserted: Text, cut: u8) {
  before = untidy.first_bytes(Int(position) % untidy.size)
  after = untidy.last_bytes(max(untidy.size - before.size - Int(cut) % 4, 0))
  text = before + inserted + after
  book = parse(text) catch _ { return }
  expect book.typed() == text
}

// All that Unicode counts as the end of a line, and so all that an editor may show as one.
const line_endings = ["\n", "\r\n", "\r", "\u{b}", "\u{c}", "\u{85}", "\u{2028}", "\u{2029}"]

// All that a book says, apart from its layout and its comments.
fn Book.substance(self) -> (List<Text>, List<Text>) {
  scored = @lines.filter(line => line.entry is not :verbatim(_))
  (@order, scored.map(line => copy line.typed().cut('#').0.trim()))
}

test "however a line ends, the next is read as a line of its own, or the book is refused" {
  order = "batters: A, B"
  above = each(order, "{order},", "{order}\n", "{order}\n0.1 A 1 1/0", "{order}\n= A 0")
    + each("", " ", " # a remark")
  for below in ["", "# tea", "? ? 4 ?", "  ? B! 4 ? # four", "= total 9/0!"] {
    for ending in line_endings {
      read = parse("{above}{ending}{below}\n") catch _ { continue }
      expect read.substance() == parse("{above}\n{below}\n").substance()
    }
  }
}

test "an out line is refused if a stray line break in it would hide another line" {
  above = "batters: A, B\n? ? W ?\n" + each("out:", "out: A", "out: A,", "out: A, b Jones ")
  for below in ["? ? 4 ?", "  ? B! 4 ? # four", "= total 9/0!", "out: B"] {
    for ending in line_endings[2..] {
      expect refusal("{above}{ending}{below}\n").starts_with("3: ")
    }
  }
}

test "a line break with nothing after it in how a batter was out is kept" {
  text = "batters: A, B\n? ? W ?\nout: A, b Jones{each(line_endings)} \r\n"
  expect parse(text).typed() == text
}

test "a line break with nothing after it in a comment hides nothing, so it's kept" {
  text = "batters: A, B # won the toss{each(line_endings)} \r\n? ? 1 ? # last\r"
  expect parse(text).typed() == text
}

test "a mistake in the batting order is refused, with the reason" {
  missing = "expected the batting order first, as in: batters: Asha, Ben, Cal"
  expect refusal(each("", "# rained off\n")) == "0: {missing}"
  expect refusal("0.1 A 1 1/0\nbatters: A, B") == "1: {missing}"
  expect refusal("batters: A") == "1: the batting order needs at least two names"
  expect refusal("batters: A, B, A") == "1: A is in the batting order twice"
  name = each("", "?", "B!", "B\rC", "extras", "Total")
  expect refusal("batters: A, {name}") == "1: \"{name}\" can't be a batter's name"
  expect refusal("batters: A, B\nbatters: C, D")
    == "2: a second batting order; give each innings its own file"
}

test "a mistake in a delivery is refused, with its line and the reason" {
  (line, message) = each(
    ("0.1 A 1", "expected a ball, a batter, a result and a score, as in: 0.1 A 4 4/0"),
    ("1 A 1 1/0", `"1" isn't a ball's number, such as 0.1`),
    ("0.1 C 1 1/0", `"C" isn't in the batting order`),
    ("0.1 A 1 W 1/1", `"A 1" isn't in the batting order`),
    ("0.1 ?! 1 1/0", `"?!" isn't in the batting order`),
    ("0.1 A ? 1/0", `"?" isn't a result, such as 4, wd, nb+2, 1lb or W`),
    ("0.1 A 1 1", `"1" isn't a score, such as 47/2`),
    ("0.1 A 1 01/0!", `"01/0!" isn't a score, such as 47/2`),
  )
  expect refusal("batters: A, B\n\n{line}\n") == "3: {message}"
}

test "a mistake in an out line is refused, with its line and the reason" {
  expected = "expected who was out, as in: out: A, b Jones"
  (line, message) = each(
    ("out:", expected),
    ("out: , b Jones", expected),
    ("out: C", `"C" isn't in the batting order`),
    ("out: ?!", `"?!" isn't in the batting order`),
    ("out: A b Jones", `"A b Jones" isn't in the batting order`),
    ("out: A, b\rJones", "has a line break that isn't LF or CR LF; delete it and type it again"),
  )
  expect refusal("batters: A, B\n? ? W ?\n{line}\n") == "3: {message}"
}

test "a mistake in a total is refused, with its line and the reason" {
  expected = "expected a batter, extras or total, and a figure, as in: = A 12"
  (line, message) = each(
    ("=", expected),
    ("= A", expected),
    ("= C 4", expected),
    ("= A 4/0", `"4/0" isn't a number of runs`),
    ("= extras -1", `"-1" isn't a number of runs`),
    ("= total 4", `"4" isn't a score, such as 47/2`),
  )
  expect refusal("batters: A, B\n{line}\n") == "2: {message}"
}
