// Compares whole books with a model that's written from the laws, and shares no code with the
// program. It keeps the batters at their ends of the pitch, and moves the bowling instead.
import random
import ./book as books
import ./card { Card }
import ./helpers { spell_refusal }
import ./report

const team = ["A", "B", "C", "D", "E", "F"]

// `ran` is how often the batters passed each other. `leaves` is 0 for the striker and 1 for the
// other.
table Ball | typed: Str | bat: Int | extras: Int | ran: Int | counts: Bool | leaves: Int?
    | is_out: Bool {
  dot          | "."          | 0 | 0 | 0 | true  | none | false
  single       | "1"          | 1 | 0 | 1 | true  | none | false
  two          | "2"          | 2 | 0 | 2 | true  | none | false
  three        | "3"          | 3 | 0 | 3 | true  | none | false
  four         | "4"          | 4 | 0 | 0 | true  | none | false
  six          | "6"          | 6 | 0 | 0 | true  | none | false
  one_short    | "1+x"        | 1 | 0 | 2 | true  | none | false
  bye          | "b"          | 0 | 1 | 1 | true  | none | false
  leg_byes     | "2lb"        | 0 | 2 | 2 | true  | none | false
  helmet       | ".+5p"       | 0 | 5 | 0 | true  | none | false
  wide         | "wd"         | 0 | 1 | 0 | false | none | false
  two_wides    | "2wd"        | 0 | 2 | 1 | false | none | false
  no_ball      | "nb"         | 0 | 1 | 0 | false | none | false
  no_ball_run  | "nb+1"       | 1 | 1 | 1 | false | none | false
  no_ball_bye  | "nb+b"       | 0 | 2 | 1 | false | none | false
  bowled       | "W"          | 0 | 0 | 0 | true  | 0    | true
  stumped_wide | "wd+W"       | 0 | 1 | 0 | false | 0    | true
  run_out      | "1+Wn+x"     | 1 | 0 | 2 | true  | 1    | true
  retires      | "1+R"        | 1 | 0 | 1 | true  | 0    | false
  hit_and_hurt | ".+R"        | 0 | 0 | 0 | true  | 0    | false
  penalty      | "5p"         | 0 | 5 | 0 | false | none | false
  goes_off     | "R"          | 0 | 0 | 0 | false | 0    | false
  partner_off  | "Rn"         | 0 | 0 | 0 | false | 1    | false
  penalty_off  | "rn+5P"      | 0 | 5 | 0 | false | 1    | false
  timed_out    | "W+dead"     | 0 | 0 | 0 | false | 0    | true
  backing_up   | "DEAD+wn+5p" | 0 | 5 | 0 | false | 1    | true
}

type Player = Int where 0 <= it < 6

// What the scorer marked as certain in a cell. `agreed` is whatever the laws gave there before the
// correction, and `seen` is a figure of her own, in the numbering that the model uses for that
// cell.
type Mark = unmarked | agreed | seen(u16)

data Bowled {
  ball: Ball,
  number: Mark = :unmarked,
  batter: Mark = :unmarked,
  score: Mark = :unmarked,
}

type Counted = player(Player) | extras | total
type Event = bowled(Bowled) | out(Mark) | counted(Counted, Mark) | remark

table Layout | indent: Str | ending: Str {
  flush      | ""          | "\n"
  spaced     | "  "        | "\r\n"
  tabbed     | "\t"        | " \n"
}

data Row { event: Event, layout: Layout = :flush }

// What the laws give for a cell, and what the scorer is certain that it was.
data Figure { column: Text, scored: Text, seen: Text? }

fn Figure.new(column: Str, scored: Int, edit mark: Mark, spell: fn(Int) -> Text) -> Figure {
  if mark is :agreed { mark = :seen(u16(scored)) }
  seen: Text? = if mark is :seen(number) { spell(number) } else { none }
  Figure { column, scored: spell(scored), seen }
}

fn Figure.typed(self) -> Text {
  if @seen is some(seen) { seen + "!" } else { @scored }
}

// The model numbers a score as ten times its runs, plus its wickets.
fn spell_score(number: Int) -> Text { "{number / 10}/{number % 10}" }

// It numbers a ball as a hundred times its over, plus the legal balls before it in that over.
fn spell_ball(number: Int) -> Text { "{number / 100}.{number % 100 + 1}" }

// A delivery, with the batters at its ends after its trades. `seen` has the players who are named
// as certain on it or on its out line, each with that line's number.
data Logged {
  line: Int,
  ball: Ball,
  number: Text,
  ends: [Int; 2],
  seen: List<(Int, Int)>,
  how: Text = "out",
}

// `figures` has a list for each row, and `dismissed` a name for each row that has a wicket.
data Modeled {
  text: Text,
  line_numbers: List<Int>,
  figures: List<List<Figure>>,
  dismissed: Map<Int, Text>,
  totals: Text,
  overs: Text,
  log: List<Logged>,
}

// The player whom the scorer saw dismissed on the delivery above these rows.
fn seen_out(below: [Row]) -> Int? {
  for row in below {
    if row.event is :bowled(_) { break }
    if row.event is :out(:seen(n)) { return Int(n) % 6 }
  }

  none
}

fn trade(edit lineup: List<Int>, player: Int, end: Int) {
  match lineup.find(player) {
    none => lineup[end] = player
    some(at) if at < 2 => lineup.swap(at, end)
    some(at) => {
      // He moves up the order, a place at a time, until he's next in.
      for place in reverse 2..at { lineup.swap(place, place + 1) }
      lineup.swap(2, end)
    }
  }
}

// Returns none if there's a delivery after the side is all out, or an out line that doesn't fit.
// Each mark that's `agreed` becomes the figure that it agrees with. The rows in `gone` are left
// out.
fn model(edit rows: List<Row>, gone: [Int] = []) -> Modeled? {
  // The batters at the two ends, then those to come, in order.
  var lineup: List<Int> = [0, 1, 2, 3, 4, 5]
  var runs = [0; 6], extras = 0, wickets = 0

  // The legal balls in each over that has ended, in the one that hasn't, and still to come in it.
  var overs = List<Int>(), balls = 0, to_bowl = 6
  var text = "batters: {team.join(", ")}\n", figures = List<List<Figure>>()
  var dismissed = Map<Int, Text>(), log = List<Logged>(), line_numbers = List<Int>()
  var due_out: Int? = none  // Whom the laws dismissed on the last ball, until an out line is read.
  for index in 0..rows.size {
    line = index + 2 - gone.count(at => at < index)
    line_numbers.push(line)
    if gone.has(index) {
      figures.push([])
      continue
    }

    victim = seen_out(rows[index + 1..])
    edit row = rows[index]
    text.add(row.layout.indent)
    match edit row.event {
      :remark => figures.push([])
      :bowled(delivery) => {
        if wickets == 5 { return none }
        ball = delivery.ball
        number = Figure("ball", overs.size * 100 + balls, edit delivery.number, spell_ball)
        if number.seen == "{overs.size + 1}.1" and balls > 0 {
          overs.push(balls)
          (balls, to_bowl) = (0, 6)
        } else if overs.last() is some(last)
            and number.seen == "{overs.size - 1}.{last + 1}"
            and balls == 0 {
          (balls, to_bowl) = (last, 1)
          _ = overs.pop()
        }

        end = overs.size % 2
        var name = Figure("batter", lineup[end], edit delivery.batter, n => team[n % 6])
        if delivery.batter is :seen(n) { trade(edit lineup, Int(n) % 6, end) }

        due_out = none
        if ball.is_out and ball.leaves is some(which) {
          due_out = lineup[(end + which) % 2]
          if victim is some(player) { trade(edit lineup, player, (end + which) % 2) }
          dismissed[index] = team[lineup[(end + which) % 2]]
        }

        if name.seen is none { name.scored = team[lineup[end]] }
        if name.seen is some(seen) and seen != team[lineup[end]] { return none }

        log.push(Logged {
          line,
          ball,
          number: spell_ball(overs.size * 100 + balls),
          ends: [lineup[end], lineup[1 - end]],
          seen: if delivery.batter is :seen(n) { [(Int(n) % 6, line)] } else { [] },
        })

        runs[lineup[end]] += ball.bat
        extras += ball.extras
        if ball.leaves is some(which) {
          if ball.is_out { wickets += 1 } else { lineup.push(lineup[(end + which) % 2]) }
          if wickets < 5 { lineup[(end + which) % 2] = lineup.remove(2) }
        }

        for _ in 0..ball.ran { lineup.swap(0, 1) }
        if ball.counts { (balls, to_bowl) = (balls + 1, to_bowl - 1) }
        if to_bowl == 0 {
          overs.push(balls)
          (balls, to_bowl) = (0, 6)
        }

        total = (runs.sum() + extras) * 10 + wickets
        score = Figure("score", total, edit delivery.score, spell_score)
        text.add("{number.typed()}\t{name.typed()}\t{ball.typed}\t{score.typed()}\t")
        figures.push([number, name, score])
      }
      :out(mark) => {
        name = Figure("dismissed batter", try due_out.take(), edit mark, n => team[n % 6])
        text.add("out: {name.typed()}{if index % 3 == 0 { "" } else { ", b Jones {index}" }}\t")
        figures.push([name])

        edit wicket = log[log.size - 1]
        if index % 3 != 0 { wicket.how = "b Jones {index}" }
        if mark is :seen(n) { wicket.seen.push((Int(n) % 6, line)) }
      }
      :counted(counted, mark) => {
        total = (runs.sum() + extras) * 10 + wickets
        (label, figure) = match counted {
          :player(at) => (team[at], Figure("{team[at]}'s runs", runs[at], edit mark, n => "{n}"))
          :extras => ("extras", Figure("extras", extras, edit mark, n => "{n}"))
          :total => ("total", Figure("total", total, edit mark, spell_score))
        }

        text.add("= {label} {figure.typed()}\t")
        figures.push([figure])
      }
    }

    text.add("# remark {index}{row.layout.ending}")
  }

  var totals = ""
  for player, name in team { totals.add("{name} {runs[player]} + ") }
  totals.add("extras {extras} = {runs.sum() + extras}/{wickets}\n")
  bowled = if balls < 6 { "{overs.size}.{balls}" } else { "{overs.size + 1}.0" }
  Modeled { text, line_numbers, figures, dismissed, totals, overs: bowled, log }
}

// The report's lists of what was rewritten and of what's contradicted, with their headings.
fn model_report(before: Modeled, after: Modeled) -> (Text, Text) {
  var rewrites = "", contradictions = ""
  for index, on_row in after.figures {
    line = after.line_numbers[index]
    var changes = List<Text>()
    for at, Figure { column, scored, seen } in on_row {
      was = before.figures[index][at].scored
      if seen is none and was != scored { changes.push("{column} {was} -> {scored}") }
      if seen is some(saw) and saw != scored {
        contradictions.add("  line {line}: you saw {column} {saw}, but the replay has {scored}\n")
      }
    }

    if changes.size > 0 { rewrites.add("  line {line}: {changes.join(", ")}\n") }
  }

  if rewrites != "" { rewrites = "Rewritten:\n" + rewrites }
  if contradictions != "" { contradictions = "Contradictions:\n" + contradictions }
  (rewrites, contradictions)
}

fn model_moves(before: Modeled, after: Modeled) -> Text {
  var moves = ""
  for index, was in before.dismissed {
    if after.dismissed.get(index) is some(now) and now != was {
      moves.add("  line {after.line_numbers[index]}: {was} -> {now}\n")
    }
  }

  if moves == "" { "" } else { "Wickets moved:\n" + moves }
}

fn Logged.leaver(self) -> Int? { @ends[try @ball.leaves] }

fn Logged.dismisses(self, player: Int) -> Bool { @ball.is_out and @leaver() == player }

fn model_batting(log: [Logged], player: Int) -> Text {
  last = log.last_where(each => each.ends.has(player)) else return "did not bat"
  faced = log.filter(each => each.ends[0] == player).map(each => each.ball)
  balls = faced.count(ball => ball.counts or ball.typed.contains("nb"))
  ending = if last.dismisses(player) {
    last.how
  } else if last.leaver() == player {
    "retired"
  } else {
    "not out"
  }

  "{faced.sum(ball => ball.bat)} off {balls} ({faced.count(ball => ball.bat == 4)}x4, "
    + "{faced.count(ball => ball.bat == 6)}x6), {ending}"
}

// The card, or the line at which it's refused and why.
fn model_card(log: [Logged], overs: Str) -> Text {
  var total = 0, falls = List<Text>()
  for at, delivery in log {
    for (player, line) in delivery.seen {
      if log[..at].first_where(each => each.dismisses(player)) is some(wicket) {
        return "{line}: {team[player]} was already out on line {wicket.line}"
      }
    }

    total += delivery.ball.bat + delivery.ball.extras
    if delivery.ball.is_out and delivery.leaver() is some(player) {
      falls.push("Wicket {falls.size + 1}: {team[player]}, at {total} on {delivery.number}\n")
    }
  }

  var text = ""
  for player, name in team { text.add("{name}: {model_batting(log, player)}\n") }
  balls = log.map(each => each.ball)
  byes = balls.count(ball => ball is :bye | :no_ball_bye)
  leg_byes = 2 * balls.count(ball => ball is :leg_byes)
  wides = balls.filter(ball => ball.typed.contains("wd")).sum(ball => ball.extras)
  no_balls = balls.count(ball => ball.typed.contains("nb"))
  penalties = 5 * balls.count(ball => ball is :helmet | :penalty | :penalty_off | :backing_up)
  text
    + "Extras: {balls.sum(ball => ball.extras)} "
    + "(b {byes}, lb {leg_byes}, wd {wides}, nb {no_balls}, p {penalties})\n"
    + "Total: {total}/{falls.size} in {overs} overs\n"
    + falls.join("")
}

// Every book ends with these lines.
fn closing_totals() -> List<Row> {
  subjects = List.filled_by(6, at => Counted.player(at)) + [Counted.extras, :total]
  subjects.map(counted => Row { event: :counted(counted, :unmarked) })
}

fn check_correction(given: [Row], index: Int, ball: Ball) {
  var rows = given + closing_totals()
  before = model(edit rows) else return
  :bowled(delivery) = edit rows[index].event else panic("the row to correct is a delivery")
  heading = "Corrected line {index + 2}: {delivery.ball.typed} -> {ball.typed}\n"
  delivery.ball = ball

  correction = Correction("line:{index + 2}", ball.typed)
  check_change(before, :correct(correction), heading, model(edit rows))
}

fn check_removal(given: [Row], index: Int) {
  var rows = given + closing_totals()
  before = model(edit rows) else return
  :bowled(delivery) = rows[index].event else panic("the row to remove is a delivery")

  var gone: List<Int> = [index]
  for at in index + 1..rows.size {
    if rows[at].event is :bowled(_) { break }
    if rows[at].event is :out(_) { gone.push(at) }
  }

  ending = if gone.size > 1 { ", with its out line" } else { "" }
  typed = before.text.lines()
  heading = "Removed line {index + 2}: {delivery.ball.typed}{ending}\n"
    + gone.map(at => "  {typed[at + 1]}\n").join("")
  is_certain = gone.any(at => before.figures[at].any(figure => figure.seen is not none))
  after = if is_certain { none } else { model(edit rows, gone) }
  check_change(before, :remove(:line(index + 2)), heading, after)
}

// `expected` is none if the change has to be refused.
fn check_change(before: Modeled, request: Request, heading: Str, expected: Modeled?) {
  original = books.parse(before.text)
  after = expected else {
    expect Revision(original, request) fails books.Problem { .. }
    return
  }

  revised = Revision(original, request)
  (rewrites, contradictions) = model_report(before, after)
  expect revised.replayed.book.typed() == after.text
  expect books.parse(after.text) == revised.replayed.book
  expect report.describe(revised)
    == heading + rewrites + model_moves(before, after) + contradictions + after.totals
  expect report.has_contradictions(revised.replayed) == (contradictions != "")

  scorecard = report.describe_card(Card(revised.replayed)) catch problem { spell_refusal(problem) }
  expect scorecard == model_card(after.log, after.overs)
}

test "a change to any short book agrees with the model" (
  before: List<Row>,
  mistaken: Bowled,
  layout: Layout,
  after: List<Row>,
  ball: Ball,
) {
  var rows = before + [Row { event: :bowled(mistaken), layout }] + after

  // Most out lines that are generated have no wicket, and would leave no book to correct.
  var has_wicket = false
  for edit row in rows {
    match row.event {
      :bowled(delivery) => has_wicket = delivery.ball.is_out
      :out(_) => if has_wicket { has_wicket = false } else { row.event = :remark }
      :counted(_, _) | :remark => {}
    }
  }

  check_correction(rows, before.size, ball)
  check_removal(rows, before.size)
}

// Generated lists are short and full of observations, which would hide a wrong striker.
test "a change to a long innings with few observations agrees with the model" (
  seed: u64,
  ball: Ball,
) {
  var rng = random.new(seed), rows = List<Row>(), wickets = 0
  while rows.size < 60 and wickets < 5 {
    var next = Ball.all[rng.below(Ball.all.size)]
    if next.is_out { next = Ball.all[rng.below(Ball.all.size)] }
    if next.is_out { wickets += 1 }
    batter: Mark = if rng.below(15) == 0 { :seen(u16(rng.below(6))) } else { :unmarked }
    rows.push(Row { event: :bowled(Bowled { ball: next, batter }) })
  }

  check_correction(rows, rng.below(rows.size), ball)
  check_removal(rows, rng.below(rows.size))
}

test "a change to an innings with out lines agrees with the model" (seed: u64) {
  var rng = random.new(seed), rows = List<Row>(), deliveries = List<Int>(), wickets = 0
  while deliveries.size < 30 and wickets < 5 {
    ball = Ball.all[rng.below(Ball.all.size)]
    batter: Mark = if rng.below(15) == 0 { :seen(u16(rng.below(6))) } else { :unmarked }
    deliveries.push(rows.size)
    rows.push(Row { event: :bowled(Bowled { ball, batter }) })
    if not ball.is_out { continue }

    wickets += 1
    if rng.below(3) == 0 {
      rows.push(Row { event: :counted(:player(rng.below(6)), :unmarked) })
    }

    marks = [Mark.unmarked, :agreed, :seen(u16(rng.below(6)))]
    if rng.below(4) > 0 { rows.push(Row { event: :out(marks[rng.below(3)]) }) }
  }

  for index in deliveries {
    check_correction(rows, index, Ball.all[rng.below(Ball.all.size)])
    check_removal(rows, index)
  }
}

// The numbers are close to the true ones, so that many of them move the end of an over.
test "a change to an innings with certain numbers agrees with the model" (seed: u64) {
  var rng = random.new(seed), rows = List<Row>(), wickets = 0
  while rows.size < 24 and wickets < 5 {
    over = rows.size / 8 + rng.below(2)
    near = u16(over * 100 + if rng.below(3) == 0 { 0 } else { rng.below(8) })
    number: Mark = if rng.below(3) > 0 { :seen(near) } else { :unmarked }
    batter: Mark = if rng.below(6) == 0 { :seen(u16(rng.below(6))) } else { :unmarked }
    ball = Ball.all[rng.below(Ball.all.size)]
    if ball.is_out { wickets += 1 }
    rows.push(Row { event: :bowled(Bowled { ball, number, batter }) })
  }

  check_correction(rows, rng.below(rows.size), Ball.all[rng.below(Ball.all.size)])
  check_removal(rows, rng.below(rows.size))
}

// Players 0 and 1 are batting by then, 2 is out and 3 is waiting.
test "each mix of names on a wicket and its out line agrees with the model" {
  marks = [Mark.unmarked, :seen(0), :seen(1), :seen(2), :seen(3)]
  wicket = Bowled { ball: each(:bowled, :run_out), batter: each(marks) }
  events = [
    Event.bowled(Bowled { ball: :bowled }),
    :out(:seen(2)),
    :bowled(Bowled { ball: :two }),
    :bowled(wicket),
    :out(each(marks)),
    :bowled(Bowled { ball: :four }),
  ]
  rows = events.map(event => Row { event })
  check_correction(rows, 2, :single)
  for ball in [Ball.bowled, :run_out, :retires] { check_correction(rows, 3, ball) }
  for index in [0, 2, 3, 5] { check_removal(rows, index) }
}

// Between them, the two corrections change the next ball's number, its batter and its score.
test "each mix of marks on one delivery agrees with the model" {
  marks = [Mark.unmarked, :agreed, :seen(1)]
  marked = Bowled { ball: :four, number: each(marks), batter: each(marks), score: each(marks) }
  rows = [Row { event: :bowled(Bowled { ball: :two }) }, Row { event: :bowled(marked) }]
  check_correction(rows, 0, each(Ball.two_wides, :single))
  for index in 0..2 { check_removal(rows, index) }
}

test "each kind of total, as the only thing that's marked, agrees with the model" {
  counted = Event.counted(each(:player(0), :extras, :total), each(:agreed, :seen(10)))
  rows = [Row { event: :bowled(Bowled { ball: :two }) }, Row { event: counted }]
  check_correction(rows, 0, :bye)
  check_removal(rows, 0)
}

test "whatever a deleted line says, it's quoted as it was typed" (how: Text, remark: Text) {
  indent = each("", " \t", "\u{feff}")
  delivery = "{indent}?\t?  w ? " + each("", "\r", "#{remark.replace("\n", "")} ")
  out_line = "{indent}OUT: ?,{how.replace("\n", "")} " + each("", "\r")
  above = "batters: A, B\n"
  original = books.parse("{above}{delivery}\r\n{out_line}{each("", "\r\n")}") catch problem {
    expect problem.message.starts_with("has a line break")
    return
  }

  revised = Revision(original, :remove(:line(2)))
  expect revised.replayed.book.typed() == above
  expect report.describe(revised)
    == "Removed line 2: w, with its out line\n  {delivery}\n  {out_line}\nA 0 + B 0 + extras 0 = 0/0\n"
}
