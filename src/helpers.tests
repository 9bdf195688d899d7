// What the tests of several modules share.
import ./book { Book, Problem }

// A refusal as the tests expect it, such as "3: why". The number is 0 if it names no line.
pub fn spell_refusal(problem: Problem) -> Text { "{problem.line_number else 0}: {problem.message}" }

// Why the attempt is refused, or else "accepted".
pub fn refusal_of<T>(attempt: fn() -> T fails Problem) -> Text {
  _ = attempt() catch problem { return spell_refusal(problem) }
  "accepted"
}

// A book for Asha, Ben, Cal and Dev, from lines such as "1 / Ben! W / out: ? / 0.7! ? wd". A
// delivery has no score, and may leave off its number, or that and its batter.
pub fn short_book(short_lines: Str) -> Book {
  lines = short_lines.split_text(" / ").map(short => match short.words().list() {
    ["out:", ..] => "{short}\n"
    [_] => "? ? {short} ?\n"
    [_, _] => "? {short} ?\n"
    else => "{short} ?\n"
  })

  book.parse("batters: Asha, Ben, Cal, Dev\n" + lines.join(""))
}

// Writes deliveries as `short_book` reads them, each with its number and its batter.
pub fn shorten(deliveries: [Text]) -> Text {
  deliveries.map(line => copy line.cut_last(' ').0).join(" / ")
}
