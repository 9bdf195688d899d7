// What must never happen to the scorer, in her terms and not those of laws.stet. These would fail
// if the rules there shared a mistake with the code.
import ./book { Delivery, Line }
import ./innings { BattingOrder }
import ./laws { Positions, positions_after }
import ./outcome { Outcome }
import ./replay { Replay }

// From one delivery to the next, the name changes just when the batters swapped an odd number of
// times. That's so even if the first name was one that she saw, and the replay had another.
pub proof fn strike_follows_the_runs(replayed: Replay, typed: [Line], first: Int, second: Int) {
  require replayed.follows_laws(typed), 0 <= first < second < typed.size
  require every line in replayed.book.lines[first + 1..second] { line.entry is not :delivery(_) }

  spec lines = replayed.book.lines
  claim if lines[first].entry is :delivery(this)
      and lines[second].entry is :delivery(next)
      and this.outcome.departure is none
      and not next.batter.is_certain {
    ends_over = this.outcome.call == :legal and lines[..=first].count(laws.is_legal_ball) % 6 == 0
    ran_odd = ((this.outcome.off_bat + this.outcome.byes) % 2 == 1) != this.outcome.crossed
    (next.batter.text != this.batter.text) == (ran_odd != ends_over)
  }

  nobody_moves_between_deliveries(replayed.book.order, lines, first + 1, second)
  nobody_is_in_two_places(replayed.book.order, lines[..first])
}

// An over ends after six legal balls that were really bowled, whatever is written between them.
// This goes by the results as she typed them, and not by what the program took them for.
pub proof fn an_over_has_six_balls(replayed: Replay, typed: [Line], at: Int) {
  require replayed.follows_laws(typed), 0 <= at < typed.size

  spec lines = replayed.book.lines
  claim if lines[at].entry is :delivery(Delivery { ball, .. }) and not ball.is_certain {
    ball.text == laws.spell_ball(lines[..at].count(is_one_of_the_six))
  }
}

spec fn is_one_of_the_six(line: Line) -> Bool {
  line.entry is :delivery(delivery) and laws.counts_toward_six(delivery.result.text)
}

// A line between balls adds nothing to the score but its penalty, and whoever doesn't retire on it
// stays at the same end, even if it comes just before an over's last ball or just after it.
pub proof fn nothing_is_bowled_between_balls(replayed: Replay, typed: [Line], at: Int) {
  require replayed.follows_laws(typed), 0 <= at < typed.size

  spec order = replayed.book.order
  spec lines = replayed.book.lines
  claim if lines[at].entry is :delivery(this) and laws.is_between_balls(this.result.text) {
    Outcome { penalty, departure, .. } = this.outcome
    before = positions_after(order, lines[..at]).facing(this.batter.text)
    after = positions_after(order, lines[..=at])
    laws.runs_scored(lines[at]) == penalty
      and laws.extras_on(lines[at]) == penalty
      and not laws.takes_wicket(lines[at])
      and (departure == :striker_retires or after.striker == before.striker)
      and (departure == :non_striker_retires or after.non_striker == before.non_striker)
  }
}

// No runs go to a name outside the batting order, so the report's last line adds up.
pub proof fn the_team_adds_up(replayed: Replay, typed: [Line]) {
  require replayed.follows_laws(typed), only_sees_team(replayed.book.order, replayed.book.lines)

  spec order = replayed.book.order
  spec lines = replayed.book.lines
  claim every line in lines {
    if line.entry is :delivery(delivery) { order.has(delivery.batter.text) }
  }

  claim order.sum(name => replayed.innings.runs_of(name)) + replayed.innings.extras
    == replayed.innings.total

  prove every at in 0..lines.size { order.has(positions_after(order, lines[..at]).striker) } by {
    only_team_bats(order, lines[..at])
  }

  runs_add_up(order, lines)
}

pub spec fn only_sees_team(order: BattingOrder, lines: [Line]) -> Bool {
  every line in lines {
    if line.entry is :delivery(Delivery { batter, .. }) and batter.is_certain {
      order.has(batter.text)
    }
  }
}

proof fn nobody_moves_between_deliveries(order: BattingOrder, lines: [Line], from: Int, to: Int) {
  require 0 <= from <= to <= lines.size
  require every line in lines[from..to] { line.entry is not :delivery(_) }
  claim positions_after(order, lines[..to]) == positions_after(order, lines[..from])

  if from < to { nobody_moves_between_deliveries(order, lines, from, to - 1) }
}

spec fn are_apart(positions: Positions) -> Bool {
  Positions { striker, non_striker, waiting } = positions
  striker != non_striker and every at, name in waiting {
    name != striker and name != non_striker and every earlier in 0..at { waiting[earlier] != name }
  }
}

proof fn nobody_is_in_two_places(order: BattingOrder, lines: [Line]) {
  claim are_apart(positions_after(order, lines))

  if lines.size > 0 { nobody_is_in_two_places(order, lines[..lines.size - 1]) }
}

proof fn only_team_bats(order: BattingOrder, lines: [Line]) {
  require only_sees_team(order, lines)
  claim {
    Positions { striker, non_striker, waiting } = positions_after(order, lines)
    order.has(striker) and order.has(non_striker) and every name in waiting { order.has(name) }
  }

  if lines.size > 0 { only_team_bats(order, lines[..lines.size - 1]) }
}

proof fn runs_add_up(order: BattingOrder, lines: [Line]) {
  require every line in lines {
    if line.entry is :delivery(delivery) { order.has(delivery.batter.text) }
  }

  claim order.sum(name => laws.runs_of(lines, name)) + lines.sum(laws.extras_on)
    == lines.sum(laws.runs_scored)

  last = lines.last() else return
  above = lines[..lines.size - 1]
  runs_add_up(order, above)

  prove order.sum(name => laws.credit(last, name)) + laws.extras_on(last) == laws.runs_scored(last)
}
