// Compares whole books, their reports and their cards with those of the model in model.tests.
import random
import ./book as books
import ./card { Card }
import ./helpers { spell_refusal }
import ./model { Ball, Bowled, Counted, Event, Layout, Mark, Modeled, Row }
import ./report

// Every book ends with these lines.
fn closing_totals() -> List<Row> {
  subjects = List.filled_by(6, at => Counted.player(at)) + [Counted.extras, :total]
  subjects.map(counted => Row { event: :counted(counted, :unmarked) })
}

fn check_correction(given: [Row], index: Int, ball: Ball) {
  var rows = given + closing_totals()
  before = model.score_book(edit rows) else return
  :bowled(delivery) = edit rows[index].event else panic("the row to correct is a delivery")
  heading = "Corrected line {index + 2}: {delivery.ball.typed} -> {ball.typed}\n"
  delivery.ball = ball

  correction = Correction("line:{index + 2}", ball.typed)
  check_change(before, :correct(correction), heading, model.score_book(edit rows))
}

fn check_removal(given: [Row], index: Int) {
  var rows = given + closing_totals()
  before = model.score_book(edit rows) else return
  :bowled(delivery) = rows[index].event else panic("the row to remove is a delivery")

  var gone: List<Int> = [index]
  for at in index + 1..rows.size {
    if rows[at].event is :bowled(_) { break }
    if rows[at].event is :out(_) { gone.push(at) }
  }

  ending = if gone.size > 1 { ", with its out line" } else { "" }
  typed = before.text.lines()
  heading = "Removed line {index + 2}: {delivery.ball.typed}{ending}\n"
    + gone.map(at => "  {typed[at + 1]}\n").join("")
  is_certain = gone.any(at => before.figures[at].any(figure => figure.seen is not none))
  after = if is_certain { none } else { model.score_book(edit rows, gone) }
  check_change(before, :remove(:line(index + 2)), heading, after)
}

// `expected` is none if the change has to be refused.
fn check_change(before: Modeled, request: Request, heading: Str, expected: Modeled?) {
  original = books.parse(before.text)
  after = expected else {
    expect Revision(original, request) fails books.Problem { .. }
    return
  }

  revised = Revision(original, request)
  (rewrites, contradictions) = model.report_lists(before, after)
  expect revised.replayed.book.typed() == after.text
  expect books.parse(after.text) == revised.replayed.book
  expect report.describe(revised)
    == heading + rewrites + model.moved_wickets(before, after) + contradictions + after.totals
  expect report.has_contradictions(revised.replayed) == (contradictions != "")

  scorecard = report.describe_card(Card(revised.replayed)) catch problem { spell_refusal(problem) }
  expect scorecard == model.card(after.log, after.overs)
}

test "a change to any short book agrees with the model" (
  before: List<Row>,
  mistaken: Bowled,
  layout: Layout,
  after: List<Row>,
  ball: Ball,
) {
  var rows = before + [Row { event: :bowled(mistaken), layout }] + after

  // Most out lines that are generated have no wicket, and would leave no book to correct.
  var has_wicket = false
  for edit row in rows {
    match row.event {
      :bowled(delivery) => has_wicket = delivery.ball.is_out
      :out(_) => if has_wicket { has_wicket = false } else { row.event = :remark }
      :counted(_, _) | :remark => {}
    }
  }

  check_correction(rows, before.size, ball)
  check_removal(rows, before.size)
}

// What an innings is drawn with. It ends after `deliveries`, or when the side is all out. The
// scorer saw who faced about one delivery in `seen_one_in`.
data Draw {
  deliveries: Int,
  seen_one_in: Int = 15,
  has_few_wickets: Bool = false,
  has_out_lines: Bool = false,
  has_certain_numbers: Bool = false,
}

fn draw_innings(edit rng: random.Rng, draw: Draw) -> List<Row> {
  var events = List<Event>(), wickets = 0
  for bowled in 0..draw.deliveries {
    var ball = draw_ball(edit rng)
    if ball.is_out and draw.has_few_wickets { ball = draw_ball(edit rng) }
    number: Mark = if draw.has_certain_numbers { draw_number(edit rng, bowled) } else { :unmarked }
    batter: Mark = if rng.below(draw.seen_one_in) == 0 { draw_seen(edit rng) } else { :unmarked }
    events.push(:bowled(Bowled { ball, number, batter }))
    if not ball.is_out { continue }

    if draw.has_out_lines { events.append(draw_after_wicket(edit rng)) }
    wickets += 1
    if wickets == 5 { break }
  }

  events.map(event => Row { event })
}

fn draw_ball(edit rng: random.Rng) -> Ball { Ball.all[rng.below(Ball.all.size)] }

fn draw_seen(edit rng: random.Rng) -> Mark { :seen(u16(rng.below(6))) }

// The numbers are close to the true ones, so that many of them move the end of an over.
fn draw_number(edit rng: random.Rng, bowled: Int) -> Mark {
  over = bowled / 8 + rng.below(2)
  near = u16(over * 100 + if rng.below(3) == 0 { 0 } else { rng.below(8) })
  if rng.below(3) > 0 { :seen(near) } else { :unmarked }
}

// Most wickets get an out line, and some get a batter's total before it.
fn draw_after_wicket(edit rng: random.Rng) -> List<Event> {
  var events = List<Event>()
  if rng.below(3) == 0 { events.push(:counted(:player(rng.below(6)), :unmarked)) }
  marks = [Mark.unmarked, :agreed, draw_seen(edit rng)]
  if rng.below(4) > 0 { events.push(:out(marks[rng.below(3)])) }
  events
}

// Generated lists are short and full of observations, which would hide a wrong striker.
test "a change to a long innings with few observations agrees with the model" (
  seed: u64,
  ball: Ball,
) {
  var rng = random.new(seed)
  rows = draw_innings(edit rng, Draw { deliveries: 60, has_few_wickets: true })
  check_correction(rows, rng.below(rows.size), ball)
  check_removal(rows, rng.below(rows.size))
}

test "a change to an innings with out lines agrees with the model" (seed: u64) {
  var rng = random.new(seed)
  rows = draw_innings(edit rng, Draw { deliveries: 30, has_out_lines: true })
  for index, row in rows {
    if row.event is not :bowled(_) { continue }
    check_correction(rows, index, draw_ball(edit rng))
    check_removal(rows, index)
  }
}

test "a change to an innings with certain numbers agrees with the model" (seed: u64) {
  var rng = random.new(seed)
  rows = draw_innings(edit rng, Draw { deliveries: 24, seen_one_in: 6, has_certain_numbers: true })
  check_correction(rows, rng.below(rows.size), draw_ball(edit rng))
  check_removal(rows, rng.below(rows.size))
}

// Players 0 and 1 are batting by then, 2 is out and 3 is waiting.
test "each mix of names on a wicket and its out line agrees with the model" {
  marks = [Mark.unmarked, :seen(0), :seen(1), :seen(2), :seen(3)]
  wicket = Bowled { ball: each(:bowled, :run_out), batter: each(marks) }
  events = [
    Event.bowled(Bowled { ball: :bowled }),
    :out(:seen(2)),
    :bowled(Bowled { ball: :two }),
    :bowled(wicket),
    :out(each(marks)),
    :bowled(Bowled { ball: :four }),
  ]
  rows = events.map(event => Row { event })
  check_correction(rows, 2, :single)
  for ball in [Ball.bowled, :run_out, :retires] { check_correction(rows, 3, ball) }
  for index in [0, 2, 3, 5] { check_removal(rows, index) }
}

// Between them, the two corrections change the next ball's number, its batter and its score.
test "each mix of marks on one delivery agrees with the model" {
  marks = [Mark.unmarked, :agreed, :seen(1)]
  marked = Bowled { ball: :four, number: each(marks), batter: each(marks), score: each(marks) }
  rows = [Row { event: :bowled(Bowled { ball: :two }) }, Row { event: :bowled(marked) }]
  check_correction(rows, 0, each(Ball.two_wides, :single))
  for index in 0..2 { check_removal(rows, index) }
}

test "each kind of total, as the only thing that's marked, agrees with the model" {
  counted = Event.counted(each(:player(0), :extras, :total), each(:agreed, :seen(10)))
  rows = [Row { event: :bowled(Bowled { ball: :two }) }, Row { event: counted }]
  check_correction(rows, 0, :bye)
  check_removal(rows, 0)
}

test "whatever a deleted line says, it's quoted as it was typed" (how: Text, remark: Text) {
  indent = each("", " \t", "\u{feff}")
  delivery = "{indent}?\t?  w ? " + each("", "\r", "#{remark.replace("\n", "")} ")
  out_line = "{indent}OUT: ?,{how.replace("\n", "")} " + each("", "\r")
  above = "batters: A, B\n"
  original = books.parse("{above}{delivery}\r\n{out_line}{each("", "\r\n")}") catch problem {
    expect problem.message.starts_with("has a line break")
    return
  }

  revised = Revision(original, :remove(:line(2)))
  expect revised.replayed.book.typed() == above
  expect report.describe(revised)
    == "Removed line 2: w, with its out line\n  {delivery}\n  {out_line}\nA 0 + B 0 + extras 0 = 0/0\n"
}
