// What must never happen to the scorer, in her terms and not those of laws.stet. These would fail
// if the rules there shared a mistake with the code.
import ./book { Delivery, Line }
import ./card { Card }
import ./innings { BattingOrder }
import ./laws { Positions, positions_after, positions_before, seen_out }
import ./out_lines
import ./outcome { Outcome }
import ./places { Place }
import ./removal
import ./replay { Replay, Wicket }

// From one delivery to the next, the name changes just when the batters swapped an odd number of
// times. That's so even if the first name was one that she saw, and the replay had another.
// They swap for an over just when the two are in different overs, however long those were. Only a
// batter whom she saw on the second, or saw dismissed on it, has a say against that.
pub proof fn strike_follows_the_runs(replayed: Replay, typed: [Line], first: Int, second: Int) {
  require replayed.follows_laws(typed), 0 <= first < second < typed.size
  require every line in replayed.book.lines[first + 1..second] { line.entry is not :delivery(_) }

  spec lines = replayed.book.lines
  claim if lines[first].entry is :delivery(this)
      and lines[second].entry is :delivery(next)
      and this.outcome.departure is none
      and not next.batter.is_certain
      and seen_out(lines[second + 1..]) is none {
    ends_over = number_of(lines, first).0 != number_of(lines, second).0
    ran_odd = ((this.outcome.off_bat + this.outcome.byes) % 2 == 1) != this.outcome.crossed
    (next.batter.text != this.batter.text) == (ran_odd != ends_over)
  }

  nobody_moves_between_deliveries(replayed.book.order, lines, first + 1, second)
  nobody_is_in_two_places(replayed.book.order, lines[..first], none)
}

// The over that the replay puts this line in, and its place there.
spec fn number_of(lines: [Line], at: Int) -> (Int, Int) {
  require 0 <= at < lines.size

  laws.over_for(lines[..at], lines[at]).next()
}

// An over ends after six legal balls that were really bowled, whatever is written between them,
// unless a certain number says otherwise. That holds from the top of the book, and again from the
// start of any over, so one that was miscounted doesn't put the later ones out. This goes by the
// results as she typed them, and not by what the program took them for.
pub proof fn an_over_has_six_balls(replayed: Replay, typed: [Line], over: Int, from: Int, at: Int) {
  require replayed.follows_laws(typed), 0 <= from <= at < typed.size
  require (from == 0 and over == 0) or number_of(replayed.book.lines, from) == (over, 1)
  require marks_go_by_sixes(replayed.book.lines, over, from, at)

  spec lines = replayed.book.lines
  claim if lines[at].entry is :delivery(Delivery { ball, .. }) and not ball.is_certain {
    ball.text == number_by_sixes(over, lines[from..at])
  }

  counts_by_sixes(lines, over, from, at)
}

// The next ball's number, if these lines begin this over and every over has six balls.
spec fn number_by_sixes(over: Int, lines: [Line]) -> [u8] {
  balls = lines.count(is_one_of_the_six)
  laws.spell_ball(over + balls / 6, balls % 6 + 1)
}

spec fn marks_go_by_sixes(lines: [Line], over: Int, from: Int, to: Int) -> Bool {
  require 0 <= from <= to < lines.size

  every at in from + 1..=to {
    if lines[at].entry is :delivery(Delivery { ball, .. }) and ball.is_certain {
      ball.text == number_by_sixes(over, lines[from..at])
    }
  }
}

proof fn counts_by_sixes(lines: [Line], over: Int, from: Int, to: Int) {
  require 0 <= from <= to < lines.size, number_of(lines, from) == (over, 1)
  require marks_go_by_sixes(lines, over, from, to)

  spec balls = lines[from..to].count(is_one_of_the_six)
  spec count = laws.over_for(lines[..to], lines[to])
  claim count.next() == (over + balls / 6, balls % 6 + 1)
  claim count.has_ended() or count.length == 6

  if from == to { return }
  counts_by_sixes(lines, over, from, to - 1)
  before = laws.over_after(lines[..to])
  overs_are_spelled_apart(before.number, before.bowled + 1)
}

proof fn overs_are_spelled_apart(over: Int, ball: Int) {
  require over >= 0, ball >= 0
  claim laws.spell_ball(over, ball) != laws.spell_ball(over + 1, 1)
}

spec fn is_one_of_the_six(line: Line) -> Bool {
  line.entry is :delivery(delivery) and laws.counts_toward_six(delivery.result.text)
}

// A line between balls adds no runs to the score but its penalty, and whoever doesn't leave on it
// stays at the same end, even if it comes just before an over's last ball or just after it. It
// takes a wicket just if it's marked `dead`.
pub proof fn nothing_is_bowled_between_balls(replayed: Replay, typed: [Line], at: Int) {
  require replayed.follows_laws(typed), 0 <= at < typed.size

  spec order = replayed.book.order
  spec lines = replayed.book.lines
  claim if lines[at].entry is :delivery(this) and laws.is_between_balls(this.result.text) {
    Outcome { penalty, departure, .. } = this.outcome
    before = laws.positions_for(order, lines[..at], lines[at])
      .after_trades(this, seen_out(lines[at + 1..]))
    after = positions_before(order, lines, at + 1)
    laws.runs_scored(lines[at]) == penalty
      and laws.extras_on(lines[at]) == penalty
      and laws.takes_wicket(lines[at]) == laws.is_dead(this.result.text)
      and (laws.takes_wicket(lines[at]) or before.striker == this.batter.text)
      and (departure is some(:striker_retires | :striker_out) or after.striker == before.striker)
      and (departure is some(:non_striker_retires | :non_striker_out)
        or after.non_striker == before.non_striker)
  }
}

// No runs go to a name outside the batting order, so the report's last line adds up.
pub proof fn the_team_adds_up(replayed: Replay, typed: [Line]) {
  require replayed.follows_laws(typed), only_sees_team(replayed.book.order, replayed.book.lines)

  spec order = replayed.book.order
  spec lines = replayed.book.lines
  claim every line in lines {
    if line.entry is :delivery(delivery) { order.has(delivery.batter.text) }
  }

  claim order.sum(name => replayed.innings.runs_of(name)) + replayed.innings.extras
    == replayed.innings.total

  prove every at in 0..lines.size {
    if lines[at].entry is :delivery(delivery) { order.has(delivery.batter.text) }
  } by {
    only_team_bats(order, lines[..at], none)
    only_team_is_seen_out(order, lines[at + 1..])
  }

  runs_add_up(order, lines)
}

// The name on an out line is that of the batter who's out on its delivery, even if she saw one whom
// the replay didn't have.
pub proof fn the_batter_on_an_out_line_is_out(
  replayed: Replay,
  typed: [Line],
  wicket: Wicket,
  at: Int,
) {
  require replayed.follows_laws(typed), replayed.wickets.has(wicket), wicket.index < at < typed.size
  require every line in replayed.book.lines[wicket.index + 1..at] {
    not laws.is_delivery_or_out_line(line)
  }

  spec order = replayed.book.order
  spec lines = replayed.book.lines
  claim if lines[at].entry is :dismissal(dismissal) { dismissal.batter.text == wicket.batter }

  out_lines.seen_out_is_on_the_next(lines[wicket.index + 1..])
  due_out_stays(order, lines, wicket.index + 1, at)
}

proof fn due_out_stays(order: BattingOrder, lines: [Line], from: Int, to: Int) {
  require 0 <= from <= to <= lines.size
  require every line in lines[from..to] { line.entry is not :delivery(_) }
  claim laws.due_out(order, lines[..to]) == laws.due_out(order, lines[..from])

  if from < to { due_out_stays(order, lines, from, to - 1) }
}

// The batters' runs and the kinds of extras make a card's total, and each wicket is against a
// batter who's on the card.
pub proof fn a_card_adds_up(replayed: Replay, typed: [Line]) {
  require replayed.follows_laws(typed), replayed.book.is_well_formed()

  spec order = replayed.book.order
  spec lines = replayed.book.lines
  claim if Card(replayed) returns scorecard {
    Card { batters, extras, total, .. } = scorecard
    batters.sum(batting => batting.runs)
        + extras.byes
        + extras.leg_byes
        + extras.wides
        + extras.no_balls
        + extras.penalties
      == total
  }

  claim every wicket in replayed.wickets { order.has(wicket.batter) } by {
    only_team_bats(order, lines[..wicket.index], none)
    only_team_is_seen_out(order, lines[wicket.index + 1..])
  }

  prove only_sees_team(order, lines)
  the_team_adds_up(replayed, typed)
}

// In a book that has a card, a batter who's out is at neither end for any later delivery. So he has
// no more runs, and isn't out again.
pub proof fn nobody_bats_once_out(replayed: Replay, typed: [Line], wicket: Wicket, at: Int) {
  require replayed.follows_laws(typed), replayed.wickets.has(wicket), wicket.index < at < typed.size
  require not card.is_seen_after_out(replayed.book.lines, replayed.wickets)

  spec order = replayed.book.order
  spec lines = replayed.book.lines
  claim if lines[at].entry is :delivery(delivery) {
    ends = laws.positions_for(order, lines[..at], lines[at])
      .after_trades(delivery, seen_out(lines[at + 1..]))
    wicket.batter != ends.striker
      and wicket.batter != ends.non_striker
      and wicket.batter != delivery.batter.text
  }

  claim every later in replayed.wickets { later.index != at or later.batter != wicket.batter }

  if lines[at].entry is not :delivery(_) { return }
  prove lines[..=wicket.index].count(laws.takes_wicket) <= lines[..at].count(laws.takes_wicket)
  leaves_when_out(order, lines, wicket.index)
  prove every between in wicket.index + 1..=at {
    not card.sees_one_who_is_out(lines, replayed.wickets, between)
  }

  stays_away(order, lines, wicket.batter, wicket.index + 1, at)
}

// A removal takes out the one delivery that she named, and no other. It takes nothing that's
// certain, and no line that isn't a delivery or an out line.
pub proof fn a_removal_takes_one_delivery(lines: [Line], place: Place, index: Int) {
  require removal.applies_to(place, lines, index)

  spec left = laws.without(lines, index)
  claim left.filter(laws.is_delivery)
    == lines[..index].filter(laws.is_delivery) + lines[index + 1..].filter(laws.is_delivery)
  claim left.filter(is_never_removed) == lines.filter(is_never_removed)

  keeps_other_deliveries(lines, index, lines.size)
  keeps_other_lines(lines, place, index, lines.size)
}

spec fn is_never_removed(line: Line) -> Bool {
  laws.has_certain(line) or line.entry is :verbatim(_) | :tally(_)
}

proof fn keeps_other_deliveries(lines: [Line], index: Int, count: Int) {
  require 0 <= index < lines.size, 0 <= count <= lines.size, laws.is_delivery(lines[index])
  claim laws.staying(lines, index, count).map(at => lines[at]).filter(laws.is_delivery)
    == if count <= index {
      lines[..count].filter(laws.is_delivery)
    } else {
      lines[..index].filter(laws.is_delivery) + lines[index + 1..count].filter(laws.is_delivery)
    }

  if count > 0 { keeps_other_deliveries(lines, index, count - 1) }
}

proof fn keeps_other_lines(lines: [Line], place: Place, index: Int, count: Int) {
  require removal.applies_to(place, lines, index), 0 <= count <= lines.size
  claim laws.staying(lines, index, count).map(at => lines[at]).filter(is_never_removed)
    == lines[..count].filter(is_never_removed)

  if count > 0 { keeps_other_lines(lines, place, index, count - 1) }
}

// How a batter was out never passes to another delivery, and isn't lost from one that stays.
pub proof fn an_out_line_stays_with_its_delivery(lines: [Line], index: Int, at: Int) {
  require 0 <= index < lines.size, laws.is_delivery(lines[index])
  require 0 <= at < lines.size, lines[at].entry is :dismissal(_)

  spec kept = laws.staying(lines, index, lines.size)
  claim if lines[..at].find_last_where(laws.is_delivery) is some(its_own) {
    kept.has(at) == kept.has(its_own)
  }
}

spec fn is_away(positions: Positions, batter: [u8]) -> Bool {
  batter != positions.striker
    and batter != positions.non_striker
    and every name in positions.waiting { name != batter }
}

proof fn leaves_when_out(order: BattingOrder, lines: [Line], at: Int) {
  require 0 <= at < lines.size, laws.takes_wicket(lines[at])
  require lines[..=at].count(laws.takes_wicket) < order.size - 1
  claim is_away(
    positions_before(order, lines, at + 1),
    laws.dismissed(order, lines[..at], lines[at], seen_out(lines[at + 1..])),
  )

  nobody_is_in_two_places(order, lines[..at], none)
  each_wicket_takes_one(order, lines[..at], none)
}

proof fn each_wicket_takes_one(order: BattingOrder, lines: [Line], seen: [u8]?) {
  claim positions_after(order, lines, seen).waiting.size
    == max(order.size - 2 - lines.count(laws.takes_wicket), 0)

  last = lines.last() else return
  each_wicket_takes_one(order, lines[..lines.size - 1], seen)
  each_wicket_takes_one(order, lines[..lines.size - 1], laws.seen_on(last))
}

proof fn stays_away(order: BattingOrder, lines: [Line], batter: [u8], from: Int, to: Int) {
  require 0 <= from <= to <= lines.size, is_away(positions_before(order, lines, from), batter)
  require every at in from..to {
    if lines[at].entry is :delivery(delivery) {
      (not delivery.batter.is_certain or delivery.batter.text != batter)
        and seen_out(lines[at + 1..]) != batter
    }
  }

  claim is_away(positions_before(order, lines, to), batter)

  if from < to { stays_away(order, lines, batter, from, to - 1) }
}

pub spec fn only_sees_team(order: BattingOrder, lines: [Line]) -> Bool {
  every line in lines {
    (line.entry is not :delivery(Delivery { batter, .. })
        or not batter.is_certain
        or order.has(batter.text))
      and (laws.seen_on(line) is not some(name) or order.has(name))
  }
}

proof fn nobody_moves_between_deliveries(order: BattingOrder, lines: [Line], from: Int, to: Int) {
  require 0 <= from <= to <= lines.size
  require every line in lines[from..to] { line.entry is not :delivery(_) }
  claim positions_before(order, lines, to) == positions_before(order, lines, from)
  claim laws.over_after(lines[..to]) == laws.over_after(lines[..from])

  if from < to { nobody_moves_between_deliveries(order, lines, from, to - 1) }
}

spec fn are_apart(positions: Positions) -> Bool {
  Positions { striker, non_striker, waiting } = positions
  striker != non_striker and every at, name in waiting {
    name != striker and name != non_striker and every earlier in 0..at { waiting[earlier] != name }
  }
}

proof fn nobody_is_in_two_places(order: BattingOrder, lines: [Line], seen: [u8]?) {
  claim are_apart(positions_after(order, lines, seen))

  last = lines.last() else return
  nobody_is_in_two_places(order, lines[..lines.size - 1], seen)
  nobody_is_in_two_places(order, lines[..lines.size - 1], laws.seen_on(last))
}

proof fn only_team_is_seen_out(order: BattingOrder, below: [Line]) {
  require only_sees_team(order, below)
  claim if seen_out(below) is some(name) { order.has(name) }

  if below.size > 0 { only_team_is_seen_out(order, below[1..]) }
}

pub proof fn only_team_is_due_out(order: BattingOrder, lines: [Line]) {
  require only_sees_team(order, lines), lines.any(laws.takes_wicket)
  claim order.has(laws.due_out(order, lines))

  above = lines[..lines.size - 1]
  only_team_bats(order, above, none)
  if not laws.takes_wicket(lines[above.size]) { only_team_is_due_out(order, above) }
}

proof fn only_team_bats(order: BattingOrder, lines: [Line], seen: [u8]?) {
  require only_sees_team(order, lines), seen is not some(name) or order.has(name)
  claim {
    Positions { striker, non_striker, waiting } = positions_after(order, lines, seen)
    order.has(striker) and order.has(non_striker) and every name in waiting { order.has(name) }
  }

  last = lines.last() else return
  only_team_bats(order, lines[..lines.size - 1], seen)
  only_team_bats(order, lines[..lines.size - 1], laws.seen_on(last))
}

proof fn runs_add_up(order: BattingOrder, lines: [Line]) {
  require every line in lines {
    if line.entry is :delivery(delivery) { order.has(delivery.batter.text) }
  }

  claim order.sum(name => laws.runs_of(lines, name)) + lines.sum(laws.extras_on)
    == lines.sum(laws.runs_scored)

  last = lines.last() else return
  above = lines[..lines.size - 1]
  runs_add_up(order, above)

  prove order.sum(name => laws.credit(last, name)) + laws.extras_on(last) == laws.runs_scored(last)
}
