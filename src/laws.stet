// The rules of scoring, for claims to use. None of this is built. It calls none of the code that it
// judges, so that one slip can't change both.
import ./book { Book, Delivery, Line }
import ./cell { Cell }
import ./innings { BattingOrder }
import ./outcome { Departure, Outcome }

// What the rules give for a cell, and what the report calls that cell.
pub spec data Figure { column: [u8], text: [u8] }

// The cells that the replay derives unless they're certain, from left to right.
pub spec fn cells(line: Line) -> [Cell] {
  match line.entry {
    :verbatim(_) => []
    :delivery(delivery) => [delivery.ball, delivery.batter, delivery.score]
    :dismissal(dismissal) => [dismissal.batter]
    :tally(tally) => [tally.figure]
  }
}

// A figure for each of `cells(line)`, given all the lines above it, and `seen_out` of those below.
pub spec fn figures(order: BattingOrder, above: [Line], line: Line, seen: [u8]?) -> [Figure] {
  match line.entry {
    :verbatim(_) => []
    :delivery(delivery) => [
      Figure { column: "ball", text: over_after(above).next_ball() },
      Figure {
        column: "batter",
        text: positions_for(order, above, line).due_to_face(delivery, seen),
      },
      Figure { column: "score", text: score(above + [line]) },
    ]
    :dismissal(_) => [Figure { column: "dismissed batter", text: due_out(order, above) }]
    :tally(tally) => [
      match tally.subject {
        :batter(name) => Figure {
          column: name + "'s runs",
          text: signed_decimal(runs_of(above, name)),
        }
        :extras => Figure { column: "extras", text: signed_decimal(above.sum(extras_on)) }
        :team => Figure { column: "total", text: score(above) }
      },
    ]
  }
}

// Whether the book has something marked as certain that isn't what the rules give.
pub spec fn is_contradicted(scorebook: Book) -> Bool {
  Book { order, lines } = scorebook
  any at, line in lines {
    contradicts(line, figures(order, lines[..at], line, seen_out(lines[at + 1..])))
  }
}

pub spec fn contradicts(line: Line, due: [Figure]) -> Bool {
  any at, cell in cells(line) {
    cell.is_certain and at < due.size and cell.text != due[at].text
  }
}

// `outcomes` has an item for each line, as from `outcome_on`, and stands in for the lines' own.
pub spec fn is_refused(order: BattingOrder, lines: [Line], outcomes: [Outcome?]) -> Bool {
  goes_past_all_out(order, outcomes) or has_misfit(lines, outcomes)
}

pub spec fn has_misfit(lines: [Line], outcomes: [Outcome?]) -> Bool {
  any at, outcome in outcomes {
    at < lines.size
      and (is_stray(lines[at], lines[..at], outcomes)
        or clashes(lines[at], outcome, seen_out(lines[at + 1..])))
  }
}

// Whether it's an out line whose delivery is missing, has no wicket or has another out line.
pub spec fn is_stray(line: Line, above: [Line], outcomes: [Outcome?]) -> Bool {
  line.entry is :dismissal(_)
    and not (above.find_last_where(is_delivery_or_out_line) is some(at)
      and at < outcomes.size
      and outcomes[at] is some(outcome)
      and is_wicket(outcome))
}

// Whether a batter was seen to face the ball, and another to be out for W, or the same for Wn.
pub spec fn clashes(line: Line, outcome: Outcome?, seen: [u8]?) -> Bool {
  line.entry is :delivery(delivery)
    and outcome is some(played)
    and names_clash(delivery.batter, played, seen)
}

pub spec fn names_clash(batter: Cell, outcome: Outcome, seen: [u8]?) -> Bool {
  batter.is_certain
    and seen is some(name)
    and outcome.departure
      == if batter.text == name { Departure.non_striker_out } else { Departure.striker_out }
}

pub spec fn has_certain(line: Line) -> Bool {
  cells(line).any(cell => cell.is_certain)
    or (line.entry is :delivery(delivery) and delivery.result.is_certain)
}

pub spec fn is_delivery_or_out_line(line: Line) -> Bool {
  line.entry is :delivery(_) | :dismissal(_)
}

pub spec fn is_delivery(line: Line) -> Bool { line.entry is :delivery(_) }

// Whether the line at `at` is the delivery at `index`, or an out line that belongs to it.
pub spec fn belongs_to(lines: [Line], at: Int, index: Int) -> Bool {
  0 <= index <= at < lines.size
    and is_delivery_or_out_line(lines[at])
    and every later in index + 1..=at { not is_delivery(lines[later]) }
}

// The indexes of the first `count` lines, apart from those that belong to the delivery at `index`.
pub spec fn staying(lines: [Line], index: Int, count: Int) -> [Int] {
  decreases count
  claim every at in result { 0 <= at < count and not belongs_to(lines, at, index) }
  claim every at in 0..count { belongs_to(lines, at, index) or result.has(at) }
  claim every later in 0..result.size {
    every earlier in 0..later { result[earlier] < result[later] }
  }

  if count <= 0 { return [] }
  above = staying(lines, index, count - 1)
  if belongs_to(lines, count - 1, index) { above } else { above + [count - 1] }
}

// Those of the first `count` lines that belong to the delivery at `index`.
pub spec fn going(lines: [Line], index: Int, count: Int) -> [Line] {
  decreases count
  claim result.size + staying(lines, index, count).size == max(count, 0)

  if count <= 0 { return [] }
  above = going(lines, index, count - 1)
  if belongs_to(lines, count - 1, index) { above + [lines[count - 1]] } else { above }
}

// The lines that are left when the delivery at `index` is removed.
pub spec fn without(lines: [Line], index: Int) -> [Line] {
  staying(lines, index, lines.size).map(at => lines[at])
}

// The certain name on the out line of the delivery that's just above these lines.
pub spec fn seen_out(below: [Line]) -> [u8]? {
  first = below.first() else return none
  if is_delivery_or_out_line(first) { seen_on(first) } else { seen_out(below[1..]) }
}

pub spec fn seen_on(line: Line) -> [u8]? {
  :dismissal(dismissal) = line.entry else return none
  if dismissal.batter.is_certain { dismissal.batter.text } else { none }
}

// Whom the file names as out on this line: the out line's batter, or else the delivery's for a W.
pub spec fn named_out(line: Line, below: [Line]) -> [u8]? {
  :delivery(Delivery { batter, outcome, .. }) = line.entry else return none
  if below.find_where(is_delivery_or_out_line) is some(at)
      and below[at].entry is :dismissal(dismissal)
      and dismissal.batter.text != "?" {
    return dismissal.batter.text
  }

  if outcome.departure == :striker_out and batter.text != "?" { batter.text } else { none }
}

// Who'd have been out on the last wicket in these lines, but for a certain name on its out line.
pub spec fn due_out(order: BattingOrder, lines: [Line]) -> [u8] {
  last = lines.last() else return []
  above = lines[..lines.size - 1]
  if takes_wicket(last) { dismissed(order, above, last, none) } else { due_out(order, above) }
}

// Who's out on a line that takes a wicket.
pub spec fn dismissed(order: BattingOrder, above: [Line], line: Line, seen: [u8]?) -> [u8] {
  :delivery(delivery) = line.entry else return []
  positions_for(order, above, line).after_trades(delivery, seen).dismissed_by(delivery.outcome)
}

// Whether there's a delivery after all but one of the batters are out.
pub spec fn goes_past_all_out(order: BattingOrder, outcomes: [Outcome?]) -> Bool {
  any at, outcome in outcomes {
    outcome is not none
      and outcomes[..at].count(each => each is some(earlier) and is_wicket(earlier))
        >= order.size - 1
  }
}

pub spec fn outcome_on(line: Line) -> Outcome? {
  :delivery(delivery) = line.entry else return none
  delivery.outcome
}

pub spec fn score(lines: [Line]) -> [u8] {
  spell_score(lines.sum(runs_scored), lines.count(takes_wicket))
}

// The runs off the bat on the deliveries that have this batter's name.
pub spec fn runs_of(lines: [Line], batter: [u8]) -> Int { lines.sum(line => credit(line, batter)) }

pub spec fn credit(line: Line, batter: [u8]) -> Int {
  :delivery(delivery) = line.entry else return 0
  if delivery.batter.text == batter { delivery.outcome.off_bat } else { 0 }
}

pub spec fn is_ball_faced(line: Line, batter: [u8]) -> Bool {
  line.entry is :delivery(delivery)
    and delivery.batter.text == batter
    and delivery.outcome.call is not :wide | :between_balls
}

pub spec fn runs_scored(line: Line) -> Int {
  :delivery(delivery) = line.entry else return 0
  delivery.outcome.off_bat + extras_on(line)
}

pub spec fn extras_on(line: Line) -> Int {
  :delivery(Delivery { outcome, .. }) = line.entry else return 0
  outcome.byes + outcome.penalty + if outcome.call is :wide | :no_ball { 1 } else { 0 }
}

// Whether a result, as it's typed, is a ball that was bowled and was neither a wide nor a no-ball.
pub spec fn counts_toward_six(result: Str) -> Bool {
  not is_between_balls(result)
    and every part in result.lower_ascii().bytes.parts('+') { not is_illegal_call(part) }
}

pub spec fn is_between_balls(result: Str) -> Bool {
  is_dead(result)
    or every part in result.lower_ascii().bytes.parts('+') { is_penalty_or_retirement(part) }
}

pub spec fn is_dead(result: Str) -> Bool {
  any part in result.lower_ascii().bytes.parts('+') { part == "dead" }
}

pub spec fn is_illegal_call(part: [u8]) -> Bool { part == "nb" or part.ends_with("wd") }

pub spec fn is_penalty_or_retirement(part: [u8]) -> Bool {
  part.ends_with("p") or part == "r" or part == "rn"
}

pub spec fn takes_wicket(line: Line) -> Bool {
  line.entry is :delivery(delivery) and is_wicket(delivery.outcome)
}

// The over of the last legal ball, which has had `bowled` of them and is to have `length`.
pub spec data OverCount { number: Int, bowled: Int, length: Int }

pub spec fn over_after(lines: [Line]) -> OverCount {
  claim result.number >= 0 and result.bowled >= 0 and result.number + result.bowled <= lines.size
  claim result.bowled > 0 or result.length == 6

  last = lines.last() else return OverCount { number: 0, bowled: 0, length: 6 }
  before = over_after(lines[..lines.size - 1])
  :delivery(delivery) = last.entry else return before
  before.settled_by(delivery).after_ball(delivery.outcome)
}

// The count just before this line is played, once its number has had its say.
pub spec fn over_for(above: [Line], line: Line) -> OverCount {
  :delivery(delivery) = line.entry else return over_after(above)
  over_after(above).settled_by(delivery)
}

pub spec fn OverCount.settled_by(self, delivery: Delivery) -> OverCount {
  if delivery.ball.is_certain { @with_certain(delivery.ball.text) } else { self }
}

// The two ways in which a certain number moves the end of an over.
pub spec fn OverCount.with_certain(self, ball: [u8]) -> OverCount {
  if ball == spell_ball(@number, @bowled + 1) and @has_ended() {
    OverCount { ..self, length: @bowled + 1 }
  } else if ball == spell_ball(@number + 1, 1) and @bowled > 0 {
    OverCount { ..self, length: @bowled }
  } else {
    self
  }
}

pub spec fn OverCount.after_ball(self, outcome: Outcome) -> OverCount {
  if outcome.call == :legal { @after_legal_ball() } else { self }
}

pub spec fn OverCount.after_legal_ball(self) -> OverCount {
  (number, bowled) = @next()
  OverCount { number, bowled, length: if @has_ended() { 6 } else { @length } }
}

pub spec fn OverCount.has_ended(self) -> Bool { @bowled == @length }

// The next delivery's over, and its place in that over.
pub spec fn OverCount.next(self) -> (Int, Int) {
  if @has_ended() { (@number + 1, 1) } else { (@number, @bowled + 1) }
}

pub spec fn OverCount.next_ball(self) -> [u8] { spell_ball(@next().0, @next().1) }

// Where the batters are. The first of `waiting` is next in.
pub spec data Positions { striker: [u8], non_striker: [u8], waiting: [[u8]] }

// Only the results and the certain names and numbers have a say in this. `seen` is `seen_out` of
// the lines that follow, since an out line has its say before the delivery above it.
pub spec fn positions_after(order: BattingOrder, lines: [Line], seen: [u8]?) -> Positions {
  last = lines.last()
    else return Positions { striker: order[0], non_striker: order[1], waiting: order[2..] }
  above = lines[..lines.size - 1]
  before =
    positions_after(order, above, if is_delivery_or_out_line(last) { seen_on(last) } else { seen })
  :delivery(delivery) = last.entry else return before
  before.after_delivery(delivery, seen, over_after(above))
}

pub spec fn positions_before(order: BattingOrder, lines: [Line], at: Int) -> Positions {
  require 0 <= at <= lines.size

  positions_after(order, lines[..at], seen_out(lines[at..]))
}

// Where the batters are once this line's number has had its say, and before any trade.
pub spec fn positions_for(order: BattingOrder, above: [Line], line: Line) -> Positions {
  positions_after(order, above, none).after_move(over_after(above), over_for(above, line))
}

pub spec fn Positions.after_delivery(
  self,
  delivery: Delivery,
  seen: [u8]?,
  over: OverCount,
) -> Positions {
  settled = over.settled_by(delivery)
  @after_move(over, settled).after_trades(delivery, seen).after_ball(delivery.outcome, settled)
}

// The batters change ends if a certain number has moved the next delivery to another over.
pub spec fn Positions.after_move(self, before: OverCount, after: OverCount) -> Positions {
  if after.next().0 == before.next().0 { self } else { @swapped() }
}

// First a batter who was seen on the ball has the strike, and then one who was seen out trades.
pub spec fn Positions.after_trades(self, delivery: Delivery, seen: [u8]?) -> Positions {
  ready = if delivery.batter.is_certain { @facing(delivery.batter.text) } else { self }
  if seen is some(name) { ready.about_to_lose(name, delivery.outcome) } else { ready }
}

// A certain batter is held against the striker before the trades, and a derived one comes after.
pub spec fn Positions.due_to_face(self, delivery: Delivery, seen: [u8]?) -> [u8] {
  if delivery.batter.is_certain { @striker } else { @after_trades(delivery, seen).striker }
}

pub spec fn Positions.dismissed_by(self, wicket: Outcome) -> [u8] {
  if wicket.departure == :non_striker_out { @non_striker } else { @striker }
}

// The batter who was seen dismissed trades places with whoever would have been.
pub spec fn Positions.about_to_lose(self, seen: [u8], outcome: Outcome) -> Positions {
  match outcome.departure {
    some(:striker_out) => @facing(seen)
    some(:non_striker_out) => Positions {
      striker: if @striker == seen { @non_striker } else { @striker },
      non_striker: seen,
      waiting: @waiting_after_trade(seen, @non_striker),
    }
    else => self
  }
}

// The batter who was seen trades places with the striker.
pub spec fn Positions.facing(self, seen: [u8]) -> Positions {
  Positions {
    striker: seen,
    non_striker: if @non_striker == seen { @striker } else { @non_striker },
    waiting: @waiting_after_trade(seen, @striker),
  }
}

// If the batter who was seen was waiting, whoever he displaces is next in.
spec fn Positions.waiting_after_trade(self, seen: [u8], displaced: [u8]) -> [[u8]] {
  at = @waiting.find(seen) else return @waiting
  [displaced] + @waiting[..at] + @waiting[at + 1..]
}

pub spec fn Positions.after_ball(self, outcome: Outcome, over: OverCount) -> Positions {
  batting = @after_departure(outcome)
  if swaps(outcome, over) % 2 == 0 { batting } else { batting.swapped() }
}

spec fn Positions.swapped(self) -> Positions {
  Positions { ..self, striker: @non_striker, non_striker: @striker }
}

// The next batter takes the place of one who leaves, and one who retires goes to the end of the
// order. Nobody moves if nobody is waiting.
spec fn Positions.after_departure(self, outcome: Outcome) -> Positions {
  departure = outcome.departure else return self
  next = @waiting.first() else return self
  rest = @waiting[1..]
  match departure {
    :striker_out => Positions { ..self, striker: next, waiting: rest }
    :non_striker_out => Positions { ..self, non_striker: next, waiting: rest }
    :striker_retires => Positions { ..self, striker: next, waiting: rest + [@striker] }
    :non_striker_retires => Positions { ..self, non_striker: next, waiting: rest + [@non_striker] }
  }
}

// How often the batters change ends: for each run, for a crossing and after an over's last ball.
pub spec fn swaps(outcome: Outcome, over: OverCount) -> Int {
  outcome.off_bat
    + outcome.byes
    + (if outcome.crossed { 1 } else { 0 })
    + (if outcome.call == :legal and over.after_legal_ball().has_ended() { 1 } else { 0 })
}

pub spec fn is_wicket(outcome: Outcome) -> Bool {
  outcome.departure is some(:striker_out | :non_striker_out)
}

pub spec fn spell_score(runs: Int, wickets: Int) -> [u8] {
  signed_decimal(runs) + "/" + signed_decimal(wickets)
}

pub spec fn spell_ball(over: Int, ball: Int) -> [u8] {
  signed_decimal(over) + "." + signed_decimal(ball)
}
