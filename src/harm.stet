// What must never happen to the scorer. Each rule is worded from her side, and isn't a copy of one
// in laws.stet, so it can catch a mistake that the laws share with the code.
//
// They do borrow some of the laws' terms: what a line or a result is, which over it's in, and where
// the batters stood. A rule takes those on trust. For instance, `strike_follows_the_runs` asks the
// laws where an over ended, and it's `an_over_has_six_balls` that checks that.
//
// To judge a rule, read its comment, its `require` and its `claim`. The lines after those are only
// its proof, as is all of harm_lemmas.stet. The rules' own terms are at the end of this file.
part harm_lemmas

import ./book { Delivery, Line }
import ./card { Card }
import ./innings { BattingOrder }
import ./laws { Positions, positions_after, positions_before, seen_out }
import ./out_lines
import ./outcome { Outcome }
import ./places { Place }
import ./removal
import ./replay { Replay, Wicket }

// From one delivery to the next, the name changes just when the batters swapped an odd number of
// times. That's so even if the first name was one that she saw, and the replay had another.
// They swap for an over just when the two are in different overs, however long those were. Only a
// batter whom she saw on the second, or saw dismissed on it, has a say against that.
pub proof fn strike_follows_the_runs(replayed: Replay, typed: [Line], first: Int, second: Int) {
  require replayed.follows_laws(typed), 0 <= first < second < typed.size
  require every line in replayed.book.lines[first + 1..second] { line.entry is not :delivery(_) }

  spec lines = replayed.book.lines
  claim if lines[first].entry is :delivery(this)
      and lines[second].entry is :delivery(next)
      and this.outcome.departure is none
      and not next.batter.is_certain
      and seen_out(lines[second + 1..]) is none {
    ends_over = number_of(lines, first).0 != number_of(lines, second).0
    ran_odd = ((this.outcome.off_bat + this.outcome.byes) % 2 == 1) != this.outcome.crossed
    (next.batter.text != this.batter.text) == (ran_odd != ends_over)
  }

  nobody_moves_between_deliveries(replayed.book.order, lines, first + 1, second)
  nobody_is_in_two_places(replayed.book.order, lines[..first], none)
}

// An over ends after six legal balls that were really bowled, whatever is written between them,
// unless a certain number moves its end. Any other, such as `1.5!` for 1.3, makes no difference.
// That holds from the top of the book, and again from the start of any over, so one that was
// miscounted doesn't put the later ones out. This goes by the results as she typed them, and not by
// what the program took them for.
pub proof fn an_over_has_six_balls(replayed: Replay, typed: [Line], over: Int, from: Int, at: Int) {
  require replayed.follows_laws(typed), 0 <= from <= at < typed.size
  require (from == 0 and over == 0) or number_of(replayed.book.lines, from) == (over, 1)
  require no_end_is_moved(replayed.book.lines, over, from, at)

  spec lines = replayed.book.lines
  claim if lines[at].entry is :delivery(Delivery { ball, .. }) and not ball.is_certain {
    ball.text == number_by_sixes(over, lines[from..at])
  }

  counts_by_sixes(lines, over, from, at)
}

// A line between balls adds no runs to the score but its penalty, and whoever doesn't leave on it
// stays at the same end, even if it comes just before an over's last ball or just after it. It
// takes a wicket just if it's marked `dead`.
pub proof fn nothing_is_bowled_between_balls(replayed: Replay, typed: [Line], at: Int) {
  require replayed.follows_laws(typed), 0 <= at < typed.size

  spec order = replayed.book.order
  spec lines = replayed.book.lines
  claim if lines[at].entry is :delivery(this) and laws.is_between_balls(this.result.text) {
    Outcome { penalty, departure, .. } = this.outcome
    before = laws.positions_for(order, lines[..at], lines[at])
      .after_trades(this, seen_out(lines[at + 1..]))
    after = positions_before(order, lines, at + 1)
    laws.runs_scored(lines[at]) == penalty
      and laws.extras_on(lines[at]) == penalty
      and laws.takes_wicket(lines[at]) == laws.is_dead(this.result.text)
      and (laws.takes_wicket(lines[at]) or before.striker == this.batter.text)
      and (departure is some(:striker_retires | :striker_out) or after.striker == before.striker)
      and (departure is some(:non_striker_retires | :non_striker_out)
        or after.non_striker == before.non_striker)
  }
}

// No runs go to a name outside the batting order, so the report's last line adds up.
pub proof fn the_team_adds_up(replayed: Replay, typed: [Line]) {
  require replayed.follows_laws(typed), only_sees_team(replayed.book.order, replayed.book.lines)

  spec order = replayed.book.order
  spec lines = replayed.book.lines
  claim every line in lines {
    if line.entry is :delivery(delivery) { order.has(delivery.batter.text) }
  }

  claim order.sum(name => replayed.innings.runs_of(name)) + replayed.innings.extras
    == replayed.innings.total

  prove every at in 0..lines.size {
    if lines[at].entry is :delivery(delivery) { order.has(delivery.batter.text) }
  } by {
    only_team_bats(order, lines[..at], none)
    only_team_is_seen_out(order, lines[at + 1..])
  }

  runs_add_up(order, lines)
}

// The name on an out line is that of the batter who's out on its delivery, even if she saw one whom
// the replay didn't have.
pub proof fn the_batter_on_an_out_line_is_out(
  replayed: Replay,
  typed: [Line],
  wicket: Wicket,
  at: Int,
) {
  require replayed.follows_laws(typed), replayed.wickets.has(wicket), wicket.index < at < typed.size
  require every line in replayed.book.lines[wicket.index + 1..at] {
    not laws.is_delivery_or_out_line(line)
  }

  spec order = replayed.book.order
  spec lines = replayed.book.lines
  claim if lines[at].entry is :dismissal(dismissal) { dismissal.batter.text == wicket.batter }

  out_lines.seen_out_is_on_the_next(lines[wicket.index + 1..])
  due_out_stays(order, lines, wicket.index + 1, at)
}

// The batters' runs and the kinds of extras make a card's total, and each wicket is against a
// batter who's on the card.
pub proof fn a_card_adds_up(replayed: Replay, typed: [Line]) {
  require replayed.follows_laws(typed), replayed.book.is_well_formed()

  spec order = replayed.book.order
  spec lines = replayed.book.lines
  claim if Card(replayed) returns scorecard {
    Card { batters, extras, total, .. } = scorecard
    batters.sum(batting => batting.runs)
        + extras.byes
        + extras.leg_byes
        + extras.wides
        + extras.no_balls
        + extras.penalties
      == total
  }

  claim every wicket in replayed.wickets { order.has(wicket.batter) } by {
    only_team_bats(order, lines[..wicket.index], none)
    only_team_is_seen_out(order, lines[wicket.index + 1..])
  }

  prove only_sees_team(order, lines)
  the_team_adds_up(replayed, typed)
}

// In a book that has a card, a batter who's out is at neither end for any later delivery. So he has
// no more runs, and isn't out again.
pub proof fn nobody_bats_once_out(replayed: Replay, typed: [Line], wicket: Wicket, at: Int) {
  require replayed.follows_laws(typed), replayed.wickets.has(wicket), wicket.index < at < typed.size
  require not card.is_seen_after_out(replayed.book.lines, replayed.wickets)

  spec order = replayed.book.order
  spec lines = replayed.book.lines
  claim if lines[at].entry is :delivery(delivery) {
    ends = laws.positions_for(order, lines[..at], lines[at])
      .after_trades(delivery, seen_out(lines[at + 1..]))
    wicket.batter != ends.striker
      and wicket.batter != ends.non_striker
      and wicket.batter != delivery.batter.text
  }

  claim every later in replayed.wickets { later.index != at or later.batter != wicket.batter }

  if lines[at].entry is not :delivery(_) { return }
  prove lines[..=wicket.index].count(laws.takes_wicket) <= lines[..at].count(laws.takes_wicket)
  leaves_when_out(order, lines, wicket.index)
  prove every between in wicket.index + 1..=at {
    not card.sees_one_who_is_out(lines, replayed.wickets, between)
  }

  stays_away(order, lines, wicket.batter, wicket.index + 1, at)
}

// A removal takes out the one delivery that she named, and no other. It takes nothing that's
// certain, and no line that isn't a delivery or an out line.
pub proof fn a_removal_takes_one_delivery(lines: [Line], place: Place, index: Int) {
  require removal.applies_to(place, lines, index)

  spec left = laws.without(lines, index)
  claim left.filter(laws.is_delivery)
    == lines[..index].filter(laws.is_delivery) + lines[index + 1..].filter(laws.is_delivery)
  claim left.filter(is_never_removed) == lines.filter(is_never_removed)

  keeps_other_deliveries(lines, index, lines.size)
  keeps_other_lines(lines, place, index, lines.size)
}

// How a batter was out never passes to another delivery, and isn't lost from one that stays.
pub proof fn an_out_line_stays_with_its_delivery(lines: [Line], index: Int, at: Int) {
  require 0 <= index < lines.size, laws.is_delivery(lines[index])
  require 0 <= at < lines.size, lines[at].entry is :dismissal(_)

  spec kept = laws.staying(lines, index, lines.size)
  claim if lines[..at].find_last_where(laws.is_delivery) is some(its_own) {
    kept.has(at) == kept.has(its_own)
  }
}

// The over that the replay puts this line in, and its place there.
spec fn number_of(lines: [Line], at: Int) -> (Int, Int) {
  require 0 <= at < lines.size

  laws.over_for(lines[..at], lines[at]).next()
}

// The next ball's number, if these lines begin this over and every over has six balls.
spec fn number_by_sixes(over: Int, lines: [Line]) -> [u8] {
  balls = lines.count(is_one_of_the_six)
  laws.spell_ball(over + balls / 6, balls % 6 + 1)
}

spec fn no_end_is_moved(lines: [Line], over: Int, from: Int, to: Int) -> Bool {
  require 0 <= from <= to < lines.size

  every at in from + 1..=to {
    if lines[at].entry is :delivery(Delivery { ball, .. }) and ball.is_certain {
      ball.text != number_that_moves_an_end(lines, over, from, at)
    }
  }
}

// The one number that would move an over's end if it were certain at `at`, given that this over
// began at `from` and no end has been moved since. Partway through an over, it's the next one's
// first. Between overs, it's one past the last one's final ball.
spec fn number_that_moves_an_end(lines: [Line], over: Int, from: Int, at: Int) -> [u8]? {
  require 0 <= from <= at < lines.size

  balls = lines[from..at].count(is_one_of_the_six)
  if balls % 6 > 0 {
    laws.spell_ball(over + balls / 6 + 1, 1)
  } else if balls > 0 {
    laws.spell_ball(over + balls / 6 - 1, 7)
  } else if over > 0 {
    // The over before `from` may itself have been miscounted.
    laws.spell_ball(over - 1, laws.over_for(lines[..from], lines[from]).bowled + 1)
  } else {
    none
  }
}

spec fn is_one_of_the_six(line: Line) -> Bool {
  line.entry is :delivery(delivery) and laws.counts_toward_six(delivery.result.text)
}

spec fn is_never_removed(line: Line) -> Bool {
  laws.has_certain(line) or line.entry is :verbatim(_) | :tally(_)
}

pub spec fn only_sees_team(order: BattingOrder, lines: [Line]) -> Bool {
  every line in lines {
    (line.entry is not :delivery(Delivery { batter, .. })
        or not batter.is_certain
        or order.has(batter.text))
      and (laws.seen_on(line) is not some(name) or order.has(name))
  }
}
