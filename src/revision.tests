// Compares whole books, their reports and their cards with those of the model in model.tests.
import random
import ./book as books
import ./card { Card }
import ./helpers { spell_refusal }
import ./model { Ball, Bowled, Counted, Event, Layout, Mark, Modeled, Row }
import ./report

// Every book ends with these lines.
fn closing_totals() -> List<Row> {
  subjects = List.filled_by(6, at => Counted.player(at)) + [Counted.extras, :total]
  subjects.map(counted => Row { event: :counted(counted, :unmarked) })
}

fn check_correction(given: [Row], index: Int, ball: Ball) {
  var rows = given + closing_totals()
  before = model.score_book(edit rows) else return
  :bowled(delivery) = edit rows[index].event else panic("the row to correct is a delivery")
  heading = "Corrected line {index + 2}: {delivery.ball.typed} -> {ball.typed}\n"
  delivery.ball = ball

  correction = Correction("line:{index + 2}", ball.typed)
  check_change(before, :correct(correction), heading, model.score_book(edit rows))
}

fn check_removal(given: [Row], index: Int) {
  var rows = given + closing_totals()
  before = model.score_book(edit rows) else return
  :bowled(delivery) = rows[index].event else panic("the row to remove is a delivery")

  var gone: List<Int> = [index]
  for at in index + 1..rows.size {
    if rows[at].event is :bowled(_) { break }
    if rows[at].event is :out(_) { gone.push(at) }
  }

  ending = if gone.size > 1 { ", with its out line" } else { "" }
  typed = before.text.lines()
  heading = "Removed line {index + 2}: {delivery.ball.typed}{ending}\n"
    + gone.map(at => "  {typed[at + 1]}\n").join("")
  is_certain = gone.any(at => before.figures[at].any(figure => figure.seen is not none))
  after = if is_certain { none } else { model.score_book(edit rows, gone) }
  check_change(before, :remove(:line(index + 2)), heading, after)
}

// `expected` is none if the change has to be refused.
fn check_change(before: Modeled, request: Request, heading: Str, expected: Modeled?) {
  original = books.parse(before.text)
  after = expected else {
    expect Revision(original, request) fails books.Problem { .. }
    return
  }

  revised = Revision(original, request)
  (rewrites, contradictions) = model.report_lists(before, after)
  expect revised.replayed.book.typed() == after.text
  expect books.parse(after.text) == revised.replayed.book
  expect report.describe(revised)
    == heading + rewrites + model.moved_wickets(before, after) + contradictions + after.totals
  expect report.has_contradictions(revised.replayed) == (contradictions != "")

  scorecard = report.describe_card(Card(revised.replayed)) catch problem { spell_refusal(problem) }
  expect scorecard == model.card(after.log, after.overs)
}

test "a change to any short book agrees with the model" (
  before: List<Row>,
  mistaken: Bowled,
  layout: Layout,
  after: List<Row>,
  ball: Ball,
) {
  var rows = before + [Row { event: :bowled(mistaken), layout }] + after

  // Most out lines that are generated have no wicket, and would leave no book to correct.
  var has_wicket = false
  for edit row in rows {
    match row.event {
      :bowled(delivery) => has_wicket = delivery.ball.is_out
      :out(_) => if has_wicket { has_wicket = false } else { row.event = :remark }
      :counted(_, _) | :remark => {}
    }
  }

  check_correction(rows, before.size, ball)
  check_removal(rows, before.size)
}

// Generated lists are short and full of observations, which would hide a wrong striker.
test "a change to a long innings with few observations agrees with the model" (
  seed: u64,
  ball: Ball,
) {
  var rng = random.new(seed), rows = List<Row>(), wickets = 0
  while rows.size < 60 and wickets < 5 {
    var next = Ball.all[rng.below(Ball.all.size)]
    if next.is_out { next = Ball.all[rng.below(Ball.all.size)] }
    if next.is_out { wickets += 1 }
    batter: Mark = if rng.below(15) == 0 { :seen(u16(rng.below(6))) } else { :unmarked }
    rows.push(Row { event: :bowled(Bowled { ball: next, batter }) })
  }

  check_correction(rows, rng.below(rows.size), ball)
  check_removal(rows, rng.below(rows.size))
}

test "a change to an innings with out lines agrees with the model" (seed: u64) {
  var rng = random.new(seed), rows = List<Row>(), deliveries = List<Int>(), wickets = 0
  while deliveries.size < 30 and wickets < 5 {
    ball = Ball.all[rng.below(Ball.all.size)]
    batter: Mark = if rng.below(15) == 0 { :seen(u16(rng.below(6))) } else { :unmarked }
    deliveries.push(rows.size)
    rows.push(Row { event: :bowled(Bowled { ball, batter }) })
    if not ball.is_out { continue }

    wickets += 1
    if rng.below(3) == 0 {
      rows.push(Row { event: :counted(:player(rng.below(6)), :unmarked) })
    }

    marks = [Mark.unmarked, :agreed, :seen(u16(rng.below(6)))]
    if rng.below(4) > 0 { rows.push(Row { event: :out(marks[rng.below(3)]) }) }
  }

  for index in deliveries {
    check_correction(rows, index, Ball.all[rng.below(Ball.all.size)])
    check_removal(rows, index)
  }
}

// The numbers are close to the true ones, so that many of them move the end of an over.
test "a change to an innings with certain numbers agrees with the model" (seed: u64) {
  var rng = random.new(seed), rows = List<Row>(), wickets = 0
  while rows.size < 24 and wickets < 5 {
    over = rows.size / 8 + rng.below(2)
    near = u16(over * 100 + if rng.below(3) == 0 { 0 } else { rng.below(8) })
    number: Mark = if rng.below(3) > 0 { :seen(near) } else { :unmarked }
    batter: Mark = if rng.below(6) == 0 { :seen(u16(rng.below(6))) } else { :unmarked }
    ball = Ball.all[rng.below(Ball.all.size)]
    if ball.is_out { wickets += 1 }
    rows.push(Row { event: :bowled(Bowled { ball, number, batter }) })
  }

  check_correction(rows, rng.below(rows.size), Ball.all[rng.below(Ball.all.size)])
  check_removal(rows, rng.below(rows.size))
}

// Players 0 and 1 are batting by then, 2 is out and 3 is waiting.
test "each mix of names on a wicket and its out line agrees with the model" {
  marks = [Mark.unmarked, :seen(0), :seen(1), :seen(2), :seen(3)]
  wicket = Bowled { ball: each(:bowled, :run_out), batter: each(marks) }
  events = [
    Event.bowled(Bowled { ball: :bowled }),
    :out(:seen(2)),
    :bowled(Bowled { ball: :two }),
    :bowled(wicket),
    :out(each(marks)),
    :bowled(Bowled { ball: :four }),
  ]
  rows = events.map(event => Row { event })
  check_correction(rows, 2, :single)
  for ball in [Ball.bowled, :run_out, :retires] { check_correction(rows, 3, ball) }
  for index in [0, 2, 3, 5] { check_removal(rows, index) }
}

// Between them, the two corrections change the next ball's number, its batter and its score.
test "each mix of marks on one delivery agrees with the model" {
  marks = [Mark.unmarked, :agreed, :seen(1)]
  marked = Bowled { ball: :four, number: each(marks), batter: each(marks), score: each(marks) }
  rows = [Row { event: :bowled(Bowled { ball: :two }) }, Row { event: :bowled(marked) }]
  check_correction(rows, 0, each(Ball.two_wides, :single))
  for index in 0..2 { check_removal(rows, index) }
}

test "each kind of total, as the only thing that's marked, agrees with the model" {
  counted = Event.counted(each(:player(0), :extras, :total), each(:agreed, :seen(10)))
  rows = [Row { event: :bowled(Bowled { ball: :two }) }, Row { event: counted }]
  check_correction(rows, 0, :bye)
  check_removal(rows, 0)
}

test "whatever a deleted line says, it's quoted as it was typed" (how: Text, remark: Text) {
  indent = each("", " \t", "\u{feff}")
  delivery = "{indent}?\t?  w ? " + each("", "\r", "#{remark.replace("\n", "")} ")
  out_line = "{indent}OUT: ?,{how.replace("\n", "")} " + each("", "\r")
  above = "batters: A, B\n"
  original = books.parse("{above}{delivery}\r\n{out_line}{each("", "\r\n")}") catch problem {
    expect problem.message.starts_with("has a line break")
    return
  }

  revised = Revision(original, :remove(:line(2)))
  expect revised.replayed.book.typed() == above
  expect report.describe(revised)
    == "Removed line 2: w, with its out line\n  {delivery}\n  {out_line}\nA 0 + B 0 + extras 0 = 0/0\n"
}
