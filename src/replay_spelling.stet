// Why every name and figure that the replay writes is one that can be read back.
part of replay

import ./book as books
import ./harm

proof fn writes_well_formed(original: Book, replayed: Replay) {
  require replayed.follows_laws(original.lines), replayed.book.order == original.order
  require every at, line in original.lines { is_preserved(line, replayed.book.lines[at]) }
  require every at, line in replayed.book.lines {
    line.entry is not :dismissal(_) or replayed.book.lines[..at].any(laws.takes_wicket)
  }

  claim if original.is_well_formed() { replayed.book.is_well_formed() }

  if not original.is_well_formed() { return }
  Book { order, lines } = replayed.book
  harm.the_team_adds_up(replayed, original.lines)
  prove every at, line in original.lines { books.is_rewritten(line, lines[at], order) } by {
    figures_are_numerals(order, lines, at)
    if lines[at].entry is :dismissal(_) { harm.only_team_is_due_out(order, lines[..at]) }
  }

  books.stays_well_formed(original, replayed.book)
}

// No figure is above the innings' own, and those fit in an Int.
proof fn figures_are_numerals(order: BattingOrder, lines: [Line], at: Int) {
  require 0 <= at < lines.size <= Int.max_value(), lines.sum(runs_scored) <= Int.max_value()

  spec due = figures(order, lines[..at], lines[at], laws.seen_out(lines[at + 1..]))
  claim match lines[at].entry {
    :verbatim(_) | :dismissal(_) => true
    :delivery(_) =>
      books.is_two_numerals(due[0].text, '.') and books.is_two_numerals(due[2].text, '/')
    :tally(tally) => if tally.subject is :team {
      books.is_two_numerals(due[0].text, '/')
    } else {
      books.is_numeral(due[0].text)
    }
  }

  above = lines[..at]
  prove 0 <= above.sum(runs_scored) <= lines[..=at].sum(runs_scored) <= lines.sum(runs_scored)
  (over, ball) = laws.over_after(above).next()
  books.counts_are_numerals(over, '.', ball)
  prove 0 <= above.sum(laws.extras_on) <= above.sum(runs_scored)
  if lines[at].entry is :tally(Tally { subject: :batter(name), .. }) {
    prove 0 <= laws.runs_of(above, name) <= above.sum(runs_scored)
  }
}
